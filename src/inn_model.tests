// A slow and plain way to find the best that a whole inn can do, which shares nothing with the
// planner's choice. Each `half_counts` is that of model.tests or row_model.tests.
import ./layout { Grid, count_halves }
import ./old_module { OldModule }
import ./plan { Inventory, Prices }
import ./sketches

// The owner wants the least cost, then the fewest rooms that point, and then the fewest halves.
pub type Score = (Int, Int, Int)

// Lists (rooms that point, halves) for each layout that the room may get.
fn choices_of(grid: Grid, half_counts: fn(Grid) -> Set<Size>) -> List<(Int, Int)> {
  var choices: List<(Int, Int)> = half_counts(grid).map(n => (0, n))
  if choices.is_empty() {
    return half_counts(sketches.without_alcoves(grid)).map(n => (1, n))
  }

  by_rows = OldModule.fill_rows(grid)
  if layout.is_valid(grid, by_rows) and not layout.respects_alcoves(grid, by_rows) {
    choices.push((1, count_halves(by_rows)))
  }

  choices
}

// Tries every combination of the rooms' layouts. Each room first covers what it can with its own
// mats.
pub fn best_score(
  grids: [Grid],
  existing: Inventory,
  prices: Prices,
  half_counts: fn(Grid) -> Set<Size>,
) -> Score {
  // Maps the full and half places that are still to fill to the fewest (rooms that point, halves).
  var fewest: Map<(Int, Int), (Int, Int)> = Map.of_pairs([((0, 0), (0, 0))])
  for i, grid in grids {
    area = grid.squares.count(square => square == :floor)
    var next = Map<(Int, Int), (Int, Int)>()
    for (points, n) in choices_of(grid, half_counts) {
      more_fulls = max((area - n) / 2 - existing.own[i].full.size, 0)
      more_halves = max(n - existing.own[i].half.size, 0)
      for (fulls, halves), (pointing, total) in fewest {
        sum = (pointing + points, total + n)
        edit least = next.get_or_insert((fulls + more_fulls, halves + more_halves), sum)
        if sum < least { least = sum }
      }
    }

    fewest = next
  }

  fewest
      .map(((fulls, halves), (pointing, total)) => {
        for_fulls = max(fulls - existing.stock.full.size, 0) * prices.full
        (for_fulls + max(halves - existing.stock.half.size, 0) * prices.half, pointing, total)
      })
      .min()
    else panic("every room has a layout")
}
