import random
import ./inn_model { Score }
import ./model
import ./old_module { OldModule }
import ./plan { BySize, Stock }
import ./row_model
import ./sketches { LargeRoom, SmallRoom, grid_of, mats_of, rectangle, turned }

const plenty = 10_000_000
const default_steps = 100_000_000
const usual: Prices = BySize { full: 100, half: 70 }

fn stock_of(fulls: Size, halves: Size) -> Stock {
  BySize { full: List.filled_by(fulls, i => "F{i}"), half: List.filled_by(halves, i => "h{i}") }
}

// The rooms have no mats of their own.
fn only_stock(rooms: Size, fulls: Size, halves: Size) -> Inventory {
  Inventory { stock: stock_of(fulls, halves), own: List.filled(rooms, stock_of(0, 0)) }
}

// The old layouts come from the C module.
fn compare_with_c(grids: [Grid], existing: Inventory, prices: Prices, steps: Size) -> Comparison {
  compare(grids, grids.map(grid => OldModule.fill_rows(grid)), existing, prices, steps)
}

// The cheapest layout

test "full mats replace the old module's extra halves" {
  result = compare_with_c([grid_of(".../.H./...")], only_stock(1, 0, 0), usual, plenty)
  expect result.by_rows.order.cost == 480 and result.is_old_valid
  expect result.accepted.order.cost == 400 and result.is_cheapest
}

test "existing halves are worked in, across several rooms" {
  six_mats = grid_of("..../..../....")
  result = compare_with_c([six_mats, six_mats], only_stock(2, 9, 6), usual, plenty)
  expect result.accepted.order.cost == 0
}

test "of two layouts that cost the same, the one with fewer halves wins" {
  result = compare_with_c([grid_of("..../..../....")], only_stock(1, 9, 9), usual, plenty)
  expect result.accepted.layouts[0].size == 6
}

test "a room lays its own halves to free a stock mat for another" {
  existing = Inventory { stock: stock_of(1, 0), own: [stock_of(0, 2), stock_of(0, 0)] }
  result = compare_with_c([grid_of(".."), grid_of("..")], existing, usual, plenty)
  expect result.accepted.layouts == [mats_of("oo"), mats_of("<>")]
  expect result.accepted.order.cost == 0 and result.by_rows.order.cost == 100
}

// Rooms that point at an alcove

test "a dearer layout is chosen over one that points, if the old one is no cheaper" {
  result = compare_with_c([grid_of("A/././A")], only_stock(1, 1, 0), usual, plenty)
  expect result.accepted.layouts == [mats_of("A/o/o")] and result.accepted.order.cost == 140
}

test "a valid old layout that points is kept just when that saves money" {
  half = each(49, 50, 51)
  result = compare_with_c(
    [grid_of("..A")],
    only_stock(1, 0, 0),
    BySize { full: 100, half: u32(half) },
    plenty,
  )
  expect result.accepted.layouts == [mats_of(if half > 50 { "<>" } else { "oo" })]
}

test "a room in which every valid layout points gets the cheapest of them" {
  result = compare_with_c([grid_of("..A/..A/AA_")], only_stock(1, 1, 2), usual, plenty)
  expect result.accepted.order.cost == 0 and result.is_cheapest
}

test "a room that saves nothing by pointing doesn't point along with one that does" {
  // The stock's halves are enough for one of the first two rooms, and the third has its own.
  grids = List.filled(3, grid_of("..A"))
  existing = Inventory {
    stock: stock_of(0, 2),
    own: [stock_of(1, 0), stock_of(1, 0), stock_of(1, 2)],
  }

  result = compare_with_c(grids, existing, usual, plenty)
  expect result.accepted.layouts == ["oo", "<>", "oo"].map(sketch => mats_of(sketch))
  expect result.accepted.order.cost == 0
}

test "an old layout that points is kept if that frees the halves that another room can use" {
  existing = Inventory { stock: stock_of(0, 2), own: [stock_of(1, 0), stock_of(0, 0)] }
  result = compare_with_c([grid_of("..A"), grid_of("..")], existing, usual, plenty)
  expect result.accepted.layouts == [mats_of("<>"), mats_of("oo")]
  expect result.accepted.order.cost == 0 and result.by_rows.order.cost == 100
}

test "the stock that a kept old layout sets free is laid in another room" {
  existing = Inventory { stock: stock_of(0, 1), own: [stock_of(1, 0), stock_of(0, 0)] }
  result = compare_with_c([grid_of("..A"), grid_of("..")], existing, usual, plenty)
  expect result.accepted.layouts == [mats_of("<>"), mats_of("oo")]
  expect result.accepted.order.cost == 70
}

// A search that's cut short

test "a cheaper old layout stands if the search is cut short, but only if it's valid" {
  pinwheel = mats_of("<>^/^Hv/v<>")
  kept = compare([grid_of(".../.H./...")], [pinwheel], only_stock(1, 0, 0), usual, 0)
  expect kept.accepted.layouts == [pinwheel] and kept.is_cheapest  // It has no halves to save.

  // With a half in stock, a layout that the search hasn't seen might be cheaper.
  unsure = compare([grid_of(".../.H./...")], [pinwheel], only_stock(1, 0, 1), usual, 0)
  expect unsure.accepted.layouts == [pinwheel] and not unsure.is_cheapest

  crossed = compare([grid_of("../..")], [mats_of("oo/oo")], only_stock(1, 0, 4), usual, plenty)
  expect crossed.by_rows.order.cost == 0 and not crossed.is_old_valid
  expect crossed.accepted.order.cost == 100 and crossed.is_cheapest
}

test "own mats that a room has no space for don't make a hurried search seem cut short" {
  existing = Inventory { stock: stock_of(0, 0), own: [stock_of(5, 5), stock_of(0, 0)] }
  hurried = compare_with_c([grid_of(".."), grid_of("....")], existing, usual, 0)
  expect hurried.accepted.order.cost == 200 and hurried.is_cheapest
}

test "a hurried search that leaves a mat pointing says that it was cut short" {
  (grids, existing) = ([grid_of("...A/.H._/..._")], only_stock(1, 0, 0))
  old_layouts = [mats_of("^<>/vH^/<>v")]
  hurried = compare(grids, old_layouts, existing, usual, 0)
  expect hurried.accepted.layouts == old_layouts and not hurried.is_cheapest

  patient = compare(grids, old_layouts, existing, usual, plenty)
  expect patient.accepted.layouts == [mats_of("<>^/^Hv/v<>")] and patient.is_cheapest
}

// Comparing with the model

type Few = Int where 0 <= it <= 15

data Market { fulls: Few, halves: Few, full_price: Few, half_price: Few }

fn Market.prices(self) -> Prices { BySize { full: u32(@full_price), half: u32(@half_price) } }

fn halves_of(result: Comparison) -> Int {
  result.accepted.layouts.sum(mats => mats.count(mat => mat.shape == :half))
}

fn score_of(result: Comparison, grids: [Grid]) -> Score {
  pointing = List
    .filled_by(grids.size, i => layout.respects_alcoves(grids[i], result.accepted.layouts[i]))
    .count(respects => not respects)
  (result.accepted.order.cost, pointing, halves_of(result))
}

// The rooms whose new layout points at an alcove, though they have one that doesn't.
fn pointing_by_choice(result: Comparison, grids: [Grid]) -> List<Int> {
  List
    .filled_by(grids.size, i => i)
    .filter(
      i => not layout.respects_alcoves(grids[i], result.accepted.layouts[i])
        and not row_model.half_counts(grids[i]).is_empty()
    )
}

fn expect_cheapest(result: Comparison, grids: [Grid], best: Score) {
  expect result.is_cheapest and score_of(result, grids) == best
  if result.is_old_valid {
    expect result.accepted.order.cost <= result.by_rows.order.cost
  }

  kept = pointing_by_choice(result, grids)
  expect kept.all(i => result.accepted.layouts[i] == result.by_rows.layouts[i])
}

// A hurried search may say that nothing is cheaper, but only if that's true.
fn expect_honest(result: Comparison, grids: [Grid], best: Score) {
  (cost, pointing, _) = score_of(result, grids)
  if result.is_cheapest { expect (cost, pointing) == (best.0, best.1) }
}

test "the accepted layout is the model's cheapest, unless it says that it may not be" (
  rooms: List<SmallRoom>,
  market: Market,
  few_steps: u8?,
) {
  grids = rooms.first_items(3).map(room => room.grid())
  prices = market.prices()
  steps = if few_steps is some(few) { Int(few) } else { plenty }
  existing = only_stock(grids.size, market.fulls, market.halves)
  result = compare_with_c(grids, existing, prices, steps)
  best = inn_model.best_score(grids, existing, prices, grid => model.half_counts(grid))
  if few_steps is none {
    expect_cheapest(result, grids, best)
  } else {
    expect_honest(result, grids, best)
  }
}

// The stock only sways the choice if it nearly covers the floor, so `market.fulls` is how many full
// mats it's short by.
fn expect_same_as_row_model(grids: [Grid], market: Market) {
  area = grids.sum(grid => grid.floor_area())
  existing = only_stock(grids.size, max(area / 2 - market.fulls, 0), 2 * market.halves)
  prices = market.prices()
  best = inn_model.best_score(grids, existing, prices, grid => row_model.half_counts(grid))
  expect_cheapest(compare_with_c(grids, existing, prices, default_steps), grids, best)
  expect_honest(compare_with_c(grids, existing, prices, 5_000), grids, best)
}

test "rooms of up to 100 mats get the row model's cheapest" (
  first: LargeRoom,
  second: LargeRoom?,
  market: Market,
) {
  set_time_limit(120s)
  var grids: List<Grid> = [first.grid()]
  if second is some(room) { grids.push(room.grid()) }
  expect_same_as_row_model(grids, market)
}

test "an inn of several small rooms gets the row model's cheapest" (
  rooms: List<SmallRoom>,
  market: Market,
) {
  expect_same_as_row_model(rooms.first_items(30).map(room => room.grid()), market)
}

// Generated inns seldom want this many.
test "30 rooms that want dozens of halves, or all that they can take, get the row model's cheapest" {
  grids = List.filled_by(30, i => rectangle(2 + i % 5, 3 + i % 7))
  existing = only_stock(grids.size, each(0, 250), each(0, 47, 100, 1_000))
  prices: Prices = BySize { full: 100, half: each(10, 50, 70) }
  best = inn_model.best_score(grids, existing, prices, grid => row_model.half_counts(grid))
  expect_cheapest(compare_with_c(grids, existing, prices, default_steps), grids, best)
}

test "a hall of 200 mats that wants few halves gets the row model's cheapest, either way round" {
  set_time_limit(120s)
  hall = each(rectangle(10, 40), rectangle(13, 31), rectangle(16, 25))
  possible = row_model.half_counts(hall)
  for halves in [0, 3, 8] {
    existing = only_stock(1, 150, halves)
    best = inn_model.best_score([hall], existing, usual, _ => possible)
    for grid in [hall, turned(hall)] {
      expect_cheapest(compare_with_c([grid], existing, usual, default_steps), [grid], best)
    }
  }
}

// Comparing with the model, when rooms have their own mats

// Own mats only sway the choice if they nearly cover the floor, so `short_by` counts down from one
// full mat too many.
data Furnished { room: SmallRoom, short_by: Few, halves: Few }

fn Furnished.own(self) -> Stock {
  stock_of(max(@room.grid().floor_area() / 2 + 1 - @short_by, 0), @halves)
}

test "with own mats, the layout is the model's cheapest, unless it says that it may not be" (
  drawn: List<Furnished>,
  market: Market,
  few_steps: u8,
) {
  rooms = drawn.first_items(8)
  grids = rooms.map(each => each.room.grid())
  prices = market.prices()
  existing = Inventory {
    stock: stock_of(market.fulls, market.halves),
    own: rooms.map(each => each.own()),
  }

  best = inn_model.best_score(grids, existing, prices, grid => row_model.half_counts(grid))
  expect_cheapest(compare_with_c(grids, existing, prices, plenty), grids, best)

  hurried = compare_with_c(grids, existing, prices, few_steps)
  expect_honest(hurried, grids, best)
  if hurried.is_old_valid {
    expect hurried.accepted.order.cost <= hurried.by_rows.order.cost
  }
}

test "100 rooms of up to 12 mats with own mats get the row model's cheapest, whatever the prices" {
  set_time_limit(120s)
  grids = List.filled_by(100, i => rectangle(1 + i % 4, 2 + i % 5))
  own = List.filled_by(100, i => stock_of(i * 7 % 9 / 2, i * 5 % 11 / 3))
  existing = Inventory { stock: stock_of(each(0, 150), 31), own }
  prices: Prices = BySize { full: 100, half: each(0, 10, 50, 70, 130) }
  best = inn_model.best_score(grids, existing, prices, grid => row_model.half_counts(grid))
  expect_cheapest(compare_with_c(grids, existing, prices, default_steps), grids, best)
}

// Comparing with the model, when rooms could save by pointing

// Most of these have a valid old layout that points, with fewer halves or more than the others.
const awkward: List<Text> = [
  "..A",
  "....A",
  "A...",
  "..",
  "....",
  ".../...",
  "A_/..",
  "..A/..A",
  "..A/..A/AA_",
  "...A/...A",
  "....A/....A/...._/...._",
  "A...._/A....A/A....A/A...._",
  "_..../_.HH./A....",
  "..A/___/..A",
  "..A___/______/......",
]

// Each room has nearly enough own full mats or none, and the stock is about what they lack.
fn awkward_inn(rooms: Size, edit rng: random.Rng) -> (List<Grid>, Inventory) {
  grids = List.filled_by(rooms, _ => grid_of(awkward[rng.below(awkward.size)]))
  own = grids.map(grid => {
    fulls = max(grid.floor_area() / 2 - rng.below(3), 0)
    stock_of(fulls * rng.below(2), rng.below(4) * rng.below(2))
  })

  stock = stock_of(rng.below(2 * rooms + 1), rng.below(2 * rooms + 1))
  (grids, Inventory { stock, own })
}

const half_prices: List<u32> = [0, 30, 50, 70, 70, 70, 100, 130]

test "rooms that could save by pointing get the model's best, in any order" (seed: u64) {
  var rng = random.new(seed)
  (grids, existing) = awkward_inn(each(2, 3, 5, 12), edit rng)
  prices: Prices = BySize { full: 100, half: half_prices[rng.below(half_prices.size)] }
  best = inn_model.best_score(grids, existing, prices, grid => model.half_counts(grid))
  expect_cheapest(compare_with_c(grids, existing, prices, plenty), grids, best)

  // The order mustn't matter even if the search is cut short.
  var order = List.filled_by(grids.size, i => i)
  rng.shuffle(edit order)
  moved = order.map(i => grids[i])
  moved_mats = Inventory { stock: existing.stock, own: order.map(i => existing.own[i]) }
  for steps in [0, 40, plenty] {
    expect score_of(compare_with_c(moved, moved_mats, prices, steps), moved)
      == score_of(compare_with_c(grids, existing, prices, steps), grids)
  }
}

test "100 rooms that could save by pointing get the row model's best, with much stock or little" {
  set_time_limit(120s)
  var rng = random.new(each(1, 2))
  (grids, drawn) = awkward_inn(100, edit rng)
  existing = Inventory { ..drawn, stock: stock_of(each(0, 110, 400), each(9, 70, 400)) }
  prices: Prices = BySize { full: 100, half: each(30, 70) }
  best = inn_model.best_score(grids, existing, prices, grid => row_model.half_counts(grid))
  expect_cheapest(compare_with_c(grids, existing, prices, plenty), grids, best)
}
