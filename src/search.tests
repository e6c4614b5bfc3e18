import ./layout { Square }
import ./model
import ./row_model
import ./sketches { SmallRoom, grid_of, mats_of, rectangle, without_alcoves }

const plenty = 10_000_000

fn find_in(take grid: Grid, halves: Size) -> Outcome {
  var search = Search(grid, false)
  search.find(halves, plenty)
}

fn expect_same_as_model(grid: Grid, respects_alcoves: Bool) {
  as_seen = if respects_alcoves { grid } else { without_alcoves(grid) }
  possible = model.half_counts(as_seen)
  expect row_model.half_counts(as_seen) == possible
  var search = Search(grid, respects_alcoves)
  for halves in 0..=grid.squares.size {
    outcome = search.find(halves, plenty)
    if possible.has(halves) {
      expect outcome is :found(mats)
        and layout.is_valid(grid, mats)
        and layout.respects_alcoves(as_seen, mats)
        and mats.count(mat => mat.shape == :half) == halves
    } else {
      expect outcome == :impossible
    }
  }
}

test "mats wind around a hearth" {
  expect find_in(grid_of(".../.H./..."), 0) == :found(mats_of("<>^/^Hv/v<>"))
}

// Dean Hickerson showed that 7 by 10 is the smallest even room that full mats alone can't fill.
test "a room of 7 by 10 needs half mats, and its neighbors don't" {
  expect find_in(rectangle(7, 10), 0) == :impossible
  expect find_in(rectangle(7, 10), 2) is :found(_)
  expect find_in(rectangle(7, each(8, 12)), 0) is :found(_)
}

// He also showed just which rooms those are.
test "every even room of up to 200 mats needs halves just where Hickerson says" {
  short = each(2..=20)
  for long in short..=400 / short {
    if short * long % 2 == 1 { continue }
    var needs_halves = false
    for k in 1..long {
      if (short + 1) * k + 2 <= long <= (short - 1) * (k + 1) - 2 { needs_halves = true }
    }

    for grid in [rectangle(short, long), rectangle(long, short)] {
      outcome = find_in(grid, 0)
      expect if needs_halves { outcome == :impossible } else { outcome is :found(_) }
    }
  }
}

// Erickson, Ruskey, Schurch and Woodcock showed this in "Auspicious tatami mat arrangements".
test "a square room takes at most as many halves as its side is long" {
  side = each(2..10)
  expect find_in(rectangle(side, side), side) is :found(_)
  expect find_in(rectangle(side, side), side + 2) == :impossible
}

test "a search that respects the alcoves finds no mat that points at one" {
  expect find_in(grid_of("..A"), 0) == :found(mats_of("<>"))
  var search = Search(grid_of("..A"), true)
  expect search.find(0, plenty) == :impossible
  expect search.find(2, plenty) == :found(mats_of("oo"))
}

test "a room with no floor has the empty layout" { expect find_in(grid_of("HA"), 0) == :found([]) }

test "a search that ran out of steps can go on" {
  var search = Search(rectangle(8, 8), false)
  expect search.find(0, 10) == :out_of_steps
  expect search.steps_taken == 10
  expect search.find(0, plenty) is :found(_)
}

test "every room within 4 by 3 matches the model" {
  hole = each(Square.hearth, Square.alcove)
  for holes in 0..1 << 12 {
    squares = List.filled_by(12, i => if ((holes >> i) & 1) == 1 { hole } else { :floor })
    expect_same_as_model(Grid { width: 4, depth: 3, squares }, true)
  }
}

test "generated rooms match the model" (room: SmallRoom) {
  expect_same_as_model(room.grid(), each(true, false))
}
