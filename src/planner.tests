import ./model
import ./old_module { OldModule }
import ./plan { BySize }
import ./sketches { SmallRoom, grid_of, mats_of }

const plenty = 10_000_000
const usual: Prices = BySize { full: 100, half: 70 }

fn stock_of(fulls: Size, halves: Size) -> Stock {
  BySize { full: List.filled_by(fulls, i => "F{i}"), half: List.filled_by(halves, i => "h{i}") }
}

fn compare_with_c(grids: [Grid], stock: Stock, prices: Prices, max_steps: Size) -> Comparison {
  compare(grids, grids.map(grid => OldModule.fill_rows(grid)), stock, prices, max_steps)
}

test "full mats replace the old module's extra halves" {
  result = compare_with_c([grid_of(".../.H./...")], stock_of(0, 0), usual, plenty)
  expect result.by_rows.order.cost == 480 and result.is_old_valid
  expect result.accepted.order.cost == 400 and result.is_cheapest
}

test "existing halves are worked in, across several rooms" {
  six_mats = grid_of("..../..../....")
  result = compare_with_c([six_mats, six_mats], stock_of(9, 6), usual, plenty)
  expect result.accepted.order.cost == 0
}

test "of two layouts that cost the same, the one with fewer halves wins" {
  result = compare_with_c([grid_of("..../..../....")], stock_of(9, 9), usual, plenty)
  expect result.accepted.layouts[0].size == 6
}

test "a cheaper old layout stands if the search is cut short, but only if it's valid" {
  pinwheel = mats_of("<>^/^Hv/v<>")
  kept = compare([grid_of(".../.H./...")], [pinwheel], stock_of(0, 0), usual, 0)
  expect kept.accepted.layouts == [pinwheel] and not kept.is_cheapest

  crossed = compare([grid_of("../..")], [mats_of("oo/oo")], stock_of(0, 4), usual, plenty)
  expect crossed.by_rows.order.cost == 0 and not crossed.is_old_valid
  expect crossed.accepted.order.cost == 100 and crossed.is_cheapest
}

type Few = Int where 0 <= it <= 15
data Market { fulls: Few, halves: Few, full_price: Few, half_price: Few }

// Tries every combination of the rooms' layouts, and returns the least (cost, halves).
fn best_by_model(grids: [Grid], market: Market) -> (Int, Int) {
  var totals: List<(Int, Int)> = [(0, 0)]
  for grid in grids {
    area = grid.squares.count(square => square == :floor)
    counts = model.half_counts(grid).keys()
    totals =
      totals.flat_map(((fulls, halves)) => counts.map(n => (fulls + (area - n) / 2, halves + n)))
  }

  totals
      .map(((fulls, halves)) => {
        for_fulls = max(fulls - market.fulls, 0) * market.full_price
        (for_fulls + max(halves - market.halves, 0) * market.half_price, halves)
      })
      .min()
    else panic("every room has a layout")
}

test "the accepted layout is the model's cheapest, unless it says that it may not be" (
  rooms: List<SmallRoom>,
  market: Market,
  few_steps: u8?,
) {
  grids = rooms.first_items(3).map(room => room.grid())
  prices: Prices = BySize { full: u32(market.full_price), half: u32(market.half_price) }
  steps = if few_steps is some(few) { Int(few) } else { plenty }
  result = compare_with_c(grids, stock_of(market.fulls, market.halves), prices, steps)
  (cost, halves) = best_by_model(grids, market)
  if result.is_cheapest { expect result.accepted.order.cost == cost }
  if few_steps is none {
    expect result.is_cheapest
    expect result.accepted.order.mats.count(each => each.mat.shape == :half) == halves
  }
}
