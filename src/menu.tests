import ./model
import ./sketches { SmallRoom, grid_of, mats_of }

test "bricks are staggered" {
  expect bricks(grid_of("..../..../.H.."), :across, 0) == mats_of("<><>/o<>o/oH<>")
  expect bricks(grid_of("../../.."), :down, 1) == mats_of("o^/^v/vo")
}

test "a menu ends at the first layout that reaches the ideal" {
  six_mats = grid_of("..../..../....")
  expect menu_for(six_mats, 0, 1_000).by_halves.keys() == [0]
  expect menu_for(six_mats, 1, 1_000).by_halves.keys().sorted() == [0, 2]
}

test "with no steps, a menu has only bricks, and says that it isn't complete" {
  menu = menu_for(grid_of("..../..../...."), 0, 0)
  expect menu.by_halves.keys() == [2] and not menu.is_complete
}

test "any room has a valid layout, however few the steps" (room: SmallRoom, ideal: u8, steps: u8) {
  menu = menu_for(room.grid(), ideal, steps)
  expect not menu.by_halves.is_empty()
  for halves, mats in menu.by_halves {
    expect layout.is_valid(room.grid(), mats) and mats.count(mat => mat.shape == :half) == halves
  }
}

test "with a high ideal, a menu has all that the model finds" (room: SmallRoom) {
  menu = menu_for(room.grid(), 100, 10_000_000)
  expect menu.is_complete and Set.of(menu.by_halves.keys()) == model.half_counts(room.grid())
}
