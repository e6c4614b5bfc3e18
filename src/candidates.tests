import ./model
import ./row_model
import ./sketches { LargeRoom, SmallRoom, grid_of, mats_of, rectangle, turned }

test "bricks are staggered" {
  expect bricks(grid_of("..../..../.H.."), :across, 0) == mats_of("<><>/o<>o/oH<>")
  expect bricks(grid_of("../../.."), :down, 1) == mats_of("o^/^v/vo")
}

test "the search ends at the first layout that reaches the ideal" {
  six_mats = grid_of("..../..../....")
  expect find(six_mats, 0, 1_000).by_halves.keys() == [0]
  expect find(six_mats, 1, 1_000).by_halves.keys().sorted() == [0, 2]
}

test "with no steps, only bricks are found, and the search isn't complete" {
  found = find(grid_of("..../..../...."), 0, 0)
  expect found.by_halves.keys() == [2] and not found.is_complete
}

test "any room has a valid layout, and respects its alcoves if it can, however few the steps" (
  room: SmallRoom,
  ideal: u8,
  steps: u8,
) {
  grid = room.grid()
  found = find(grid, ideal, steps)
  expect not found.by_halves.is_empty()
  expect found.by_halves.any((_, mats) => layout.respects_alcoves(grid, mats))
    == not model.half_counts(grid).is_empty()
  for halves, mats in found.by_halves {
    expect layout.is_valid(grid, mats) and mats.count(mat => mat.shape == :half) == halves
  }
}

test "with a high ideal, the search finds all that the model does" (room: SmallRoom) {
  grid = room.grid()
  found = find(grid, 100, 10_000_000)
  expect found.is_complete
    and Set.of(found.by_halves.keys()) == model.allowed_counts(grid, model.half_counts)
  can_respect = not model.half_counts(grid).is_empty()
  for _, mats in found.by_halves { expect layout.respects_alcoves(grid, mats) == can_respect }
}

// The steps are the command's default.
fn expect_finds_all(grid: Grid, possible: Set<Size>) {
  found = find(grid, grid.squares.size, 100_000_000)
  expect found.is_complete and Set.of(found.by_halves.keys()) == possible
}

test "rooms of up to 100 mats have all the layouts that the row model finds" (room: LargeRoom) {
  set_time_limit(120s)
  grid = room.grid()
  possible = model.allowed_counts(grid, row_model.half_counts)
  expect_finds_all(grid, possible)
  expect_finds_all(turned(grid), possible)
}

test "a square room of 98 mats has all the layouts that the row model finds" {
  set_time_limit(120s)
  expect_finds_all(rectangle(14, 14), row_model.half_counts(rectangle(14, 14)))
}
