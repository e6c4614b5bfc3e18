import ./model
import ./row_model
import ./sketches { LargeRoom, SmallRoom, grid_of, mats_of, rectangle, turned }

test "bricks are staggered" {
  expect bricks(grid_of("..../..../.H.."), :across, 0) == mats_of("<><>/o<>o/oH<>")
  expect bricks(grid_of("../../.."), :down, 1) == mats_of("o^/^v/vo")
}

test "a menu ends at the first layout that reaches the ideal" {
  six_mats = grid_of("..../..../....")
  expect menu_for(six_mats, 0, 1_000).by_halves.keys() == [0]
  expect menu_for(six_mats, 1, 1_000).by_halves.keys().sorted() == [0, 2]
}

test "with no steps, a menu has only bricks, and says that it isn't complete" {
  menu = menu_for(grid_of("..../..../...."), 0, 0)
  expect menu.by_halves.keys() == [2] and not menu.is_complete
}

test "any room has a valid layout, and respects its alcoves if it can, however few the steps" (
  room: SmallRoom,
  ideal: u8,
  steps: u8,
) {
  menu = menu_for(room.grid(), ideal, steps)
  expect not menu.by_halves.is_empty()
  expect menu.respects_alcoves == not model.half_counts(room.grid()).is_empty()
  for halves, mats in menu.by_halves {
    expect layout.is_valid(room.grid(), mats) and mats.count(mat => mat.shape == :half) == halves
  }
}

test "with a high ideal, a menu has all that the model finds" (room: SmallRoom) {
  grid = room.grid()
  menu = menu_for(grid, 100, 10_000_000)
  expect menu.is_complete
    and Set.of(menu.by_halves.keys()) == model.allowed_counts(grid, model.half_counts)
  expect menu.respects_alcoves == not model.half_counts(grid).is_empty()
  for _, mats in menu.by_halves {
    expect layout.respects_alcoves(grid, mats) == menu.respects_alcoves
  }
}

// The steps are the command's default.
fn expect_whole_menu(grid: Grid, possible: Set<Size>) {
  menu = menu_for(grid, grid.squares.size, 100_000_000)
  expect menu.is_complete and Set.of(menu.by_halves.keys()) == possible
}

test "rooms of up to 100 mats have all the layouts that the row model finds" (room: LargeRoom) {
  set_time_limit(120s)
  grid = room.grid()
  possible = model.allowed_counts(grid, row_model.half_counts)
  expect_whole_menu(grid, possible)
  expect_whole_menu(turned(grid), possible)
}

test "so does a square room of 98 mats" {
  set_time_limit(120s)
  expect_whole_menu(rectangle(14, 14), row_model.half_counts(rectangle(14, 14)))
}

test "an old layout that respects the alcoves replaces a hurried menu that doesn't" {
  grid = grid_of("..A/..A")
  hurried = Menu { ..menu_of(mats_of("<>/<>"), grid), is_complete: false }
  menu = with_layout_by_custom(hurried, grid, mats_of("^^/vv"))
  expect menu.by_halves.values() == [mats_of("^^/vv")] and not menu.is_complete
  expect with_layout_by_custom(hurried, grid, mats_of("oo/oo")) == hurried
}

test "a layout that respects the alcoves by chance replaces those that don't" {
  grid = grid_of("..A")
  pointing = Menu { ..menu_of(mats_of("<>"), grid), is_complete: false }
  expect by_custom(pointing, grid) == pointing

  menu = by_custom(with_layout(pointing, grid, mats_of("oo")), grid)
  expect menu.by_halves.values() == [mats_of("oo")]
  expect menu.respects_alcoves and not menu.is_complete
}
