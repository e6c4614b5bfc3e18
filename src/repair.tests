import ./layout { Square }
import ./model
import ./row_model
import ./sketches { LargeRoom, SmallRoom, grid_of, turned }

fn expect_outcome(grid: Grid, is_possible: Bool) {
  outcome = find(grid, 0)
  if is_possible {
    expect outcome is :found(mats)
      and layout.is_valid(grid, mats)
      and layout.respects_alcoves(grid, mats)
  } else {
    expect outcome == :impossible
  }
}

test "a floor of 2 by 2 with alcove on two adjoining sides can't respect it" {
  expect_outcome(grid_of("..A/..A/AA_"), false)
  expect_outcome(grid_of("..A/..A/A__"), true)
}

test "every room within 4 by 3 gets a layout just if the model has one" {
  for holes in 0..1 << 12 {
    squares = List.filled_by(12, i => if ((holes >> i) & 1) == 1 { Square.alcove } else { :floor })
    grid = Grid { width: 4, depth: 3, squares }
    expect_outcome(grid, not model.half_counts(grid).is_empty())
  }
}

test "a generated room gets a layout just if the model has one" (room: SmallRoom) {
  expect_outcome(room.grid(), not model.half_counts(room.grid()).is_empty())
}

test "a room of up to 100 mats gets a layout just if the row model has one, either way round" (
  room: LargeRoom,
) {
  set_time_limit(120s)
  is_possible = not row_model.half_counts(room.grid()).is_empty()
  for grid in [room.grid(), turned(room.grid())] { expect_outcome(grid, is_possible) }
}
