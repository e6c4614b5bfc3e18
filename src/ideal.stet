// Bounds the search by solving an easier problem, in which the rooms' shapes are no obstacle and
// own mats may move to other rooms.
import ./layout { Grid, max_squares, squares_in }
import ./plan { BySize, Inventory, Prices, Stock }
import ./tally { Spare, sizes_of }

// What it costs to cover `area` squares, if `halves` of them are under half mats and the spare mats
// may go anywhere.
fn cost_with(halves: Int, area: Int, spare: Spare, prices: Prices) -> Int {
  tally.cost_of((area - halves) / 2, halves, spare, prices)
}

// The fewest halves that give the lowest cost, if the rooms' shapes were no obstacle. It stops
// early if it gets to `enough`.
fn ideal_halves(area: Size, enough: Size, spare: Spare, prices: Prices) -> Int {
  proved require enough <= area <= max_squares
  claim never panics
  claim 0 <= result <= area + 1

  var halves = area % 2
  while halves < enough
      and cost_with(halves + 2, area, spare, prices) < cost_with(halves, area, spare, prices) {
    halves += 2
  }

  halves
}

// The own mats that a room has space for, if its full ones are laid first.
fn usable(own: Stock, area: Size) -> Spare {
  claim never panics
  claim 2 * result.full + result.half <= area

  full = min(own.full.size, area / 2)
  BySize { full, half: min(own.half.size, area - 2 * full) }
}

// The most halves that are worth a search in each room, and a cost that no layout is below.
pub data Ideal { halves: List<Int>, cost: Int }

pub fn ideal_for(grids: [Grid], existing: Inventory, prices: Prices) -> Ideal {
  proved require squares_in(grids) <= max_squares and existing.own.size == grids.size
  claim never panics
  claim result.halves.size == grids.size

  areas = grids.map(grid => grid.floor_area())
  own = List.filled_by(areas.size, i => usable(existing.own[i], areas[i]))
  proof floor_fits(areas, grids)
  area = areas.sum()
  var pooled = sizes_of(existing.stock)
  for i, each in own {
    invariant pooled.full <= existing.stock.full.size + areas[..i].sum()
    invariant pooled.half <= existing.stock.half.size + areas[..i].sum()

    prove areas[..i + 1].sum() <= area
    pooled.full += each.full
    pooled.half += each.half
  }

  // Other rooms' halves are no reason to search further, and nor is a place for an own full mat.
  halves = List.filled_by(areas.size, i => {
    spare = BySize { ..pooled, half: existing.stock.half.size + own[i].half }
    open = areas[i] - 2 * own[i].full
    min(ideal_halves(area, open, spare, prices), open)
  })

  Ideal { halves, cost: cost_with(ideal_halves(area, area, pooled, prices), area, pooled, prices) }
}

proof fn floor_fits(areas: [Size], grids: [Grid]) {
  require areas.size == grids.size and every i, grid in grids { areas[i] <= grid.squares.size }
  claim areas.sum() <= squares_in(grids) and every area in areas { area <= areas.sum() }

  if grids.size > 0 { floor_fits(areas[..grids.size - 1], grids[..grids.size - 1]) }
}
