// Chooses a layout for every room, so that the inn as a whole buys as little as it can.
part proofs/planner

import ./layout { Grid, Mat, MatSize, follows_rules, halves_in, max_squares }
import ./menu { Menu, is_menu_for }
import ./plan { Inventory, Prices, Stock }
import ./purchases { Order, is_order_for, price_of }

// A layout for each room, and one order that has all of their mats.
pub data Proposal { layouts: List<List<Mat>>, order: Order }

pub data Comparison {
  by_rows: Proposal,  // What the old module would lay.
  is_old_valid: Bool,
  accepted: Proposal,
  is_cheapest: Bool,  // False if the search was cut short, and a cheaper layout may exist.
}

fn propose(take layouts: List<List<Mat>>, existing: Inventory, prices: Prices) -> Proposal {
  order = purchases.order(layouts, existing, prices)
  Proposal { layouts, order }
}

spec fn all_follow_rules(grids: [Grid], layouts: [List<Mat>]) -> Bool {
  layouts.size == grids.size and every i in 0..grids.size { follows_rules(grids[i], layouts[i]) }
}

fn are_all_valid(grids: [Grid], layouts: [List<Mat>]) -> Bool {
  claim result == all_follow_rules(grids, layouts)

  if layouts.size != grids.size { return false }
  for i, grid in grids {
    if not layout.is_valid(grid, layouts[i]) { return false }
  }

  true
}

// What it costs to cover `area` squares, if `halves` of them are under half mats.
fn cost_with(halves: Int, area: Int, stock: Stock, prices: Prices) -> Int {
  claim result == exact_cost(halves, area, stock, prices)

  fulls = (area - halves) / 2
  max(fulls - stock.full.size, 0) * prices.full + max(halves - stock.half.size, 0) * prices.half
}

// The fewest halves that give the lowest cost, if the rooms' shapes were no obstacle.
fn ideal_halves(area: Size, stock: Stock, prices: Prices) -> Int {
  proved require area <= max_squares
  claim never panics
  claim 0 <= result <= area + 1
  claim is_turning_point(result, area, stock, prices)

  var halves = area % 2
  while halves < area
      and cost_with(halves + 2, area, stock, prices) < cost_with(halves, area, stock, prices) {
    halves += 2
  }

  halves
}

spec fn squares_in(grids: [Grid]) -> Int { grids.sum(grid => grid.squares.size) }

spec fn are_menus_for(menus: [Menu], grids: [Grid]) -> Bool {
  menus.size == grids.size and every i in 0..grids.size { is_menu_for(menus[i], grids[i]) }
}

// Each total is an earlier one plus a choice from the menu.
spec fn extends(totals: Map<Int, Size>, earlier: Map<Int, Size>, menu: Menu) -> Bool {
  every total, halves in totals {
    total >= halves and earlier.has(total - halves) and menu.by_halves.has(halves)
  }
}

fn add_room(earlier: Map<Int, Size>, menu: Menu, ideal: Int) -> Map<Int, Size> {
  proved require not earlier.is_empty() and not menu.by_halves.is_empty()
  proved require every total, _ in earlier { 0 <= total <= max_squares }
  claim never panics
  claim not result.is_empty() and extends(result, earlier, menu)
  claim misses_nothing(result, earlier, menu, ideal)

  var totals = Map<Int, Size>()
  for before, _ in earlier {
    for halves, _ in menu.by_halves { totals[before + halves] = halves }
  }

  prove every before, _ in earlier {
    every halves, _ in menu.by_halves { totals.has(before + halves) }
  }

  if totals.keys().filter(total => total >= ideal).min() is some(last) {
    totals.retain((total, _) => total <= last)
    prove totals.has(last) and last >= ideal
  }

  totals
}

spec fn are_totals_for(reachable: [Map<Int, Size>], menus: [Menu]) -> Bool {
  reachable.size == menus.size + 1
    and reachable[0].has(0)
    and (every total, _ in reachable[0] { total == 0 })
    and every i in 0..menus.size { extends(reachable[i + 1], reachable[i], menus[i]) }
}

// For each number of rooms, maps the totals of halves that those first rooms can reach to the last
// room's share. As in a menu, only the first total at or past the ideal is worth keeping.
fn reachable_totals(
  menus: [Menu],
  ideal: Int,
  grids: ProofOnly<List<Grid>>,
) -> List<Map<Int, Size>> {
  proved require are_menus_for(menus, grids) and squares_in(grids) <= max_squares
  claim never panics
  claim are_totals_for(result, menus) and not result[menus.size].is_empty()
  claim every total, _ in result[menus.size] { 0 <= total <= max_squares }
  claim every i in 0..menus.size { misses_nothing(result[i + 1], result[i], menus[i], ideal) }

  var reachable: List<Map<Int, Size>> = [Map.of_pairs([(0, 0)])]
  for i, menu in menus {
    // The rooms so far can always reach some total, so there is always a best one.
    invariant reachable.size == i + 1 and not reachable[i].is_empty()
    invariant every total, _ in reachable[i] { 0 <= total <= squares_in(grids[..i]) }

    prove squares_in(grids[..i]) <= squares_in(grids)
    reachable.push(add_room(reachable[i], menu, ideal))
  }

  reachable
}

// Returns a layout from each menu, so that they have this total of halves.
fn layouts_with(
  total: Int,
  reachable: [Map<Int, Size>],
  menus: [Menu],
  grids: ProofOnly<List<Grid>>,
) -> List<List<Mat>> {
  proved require are_menus_for(menus, grids) and are_totals_for(reachable, menus)
  proved require reachable[menus.size].has(total)
  claim never panics
  claim is_on_menus(result, menus, grids) and total_halves(result) == total
  claim result.sum(mats => mats.size) <= squares_in(grids)

  var layouts = List<List<Mat>>(), halves_left = total
  for i in reverse 0..menus.size {
    invariant reachable[i].has(halves_left) and layouts.size == menus.size - i
    invariant every k, mats in layouts { follows_rules(grids[menus.size - 1 - k], mats) }
    invariant every k, mats in layouts { menus[menus.size - 1 - k].by_halves.has(halves_in(mats)) }
    invariant layouts.sum(mats => mats.size) <= squares_in(grids[i..])
    invariant total_halves(layouts) + halves_left == total

    halves = reachable[i + 1][halves_left]
    layouts.push(menus[i].by_halves[halves])
    halves_left -= halves
  }

  layouts.reverse()
  layouts
}

data Found { layouts: List<List<Mat>>, is_cheapest: Bool }

// The rooms share the stock, so one room's best layout depends on the others'.
fn search_inn(
  grids: [Grid],
  old_layouts: [List<Mat>],
  stock: Stock,
  prices: Prices,
  max_steps: Size,
) -> Found {
  proved require squares_in(grids) <= max_squares and old_layouts.size == grids.size
  claim never panics
  claim all_follow_rules(grids, result.layouts)
  claim result.layouts.sum(mats => mats.size) <= max_squares
  claim every mix: List<List<Mat>> {
    if is_mix(mix, grids, result.layouts, old_layouts) {
      bill(result.layouts, stock, prices) <= bill(mix, stock, prices)
    }
  }

  area = grids.sum(grid => grid.floor_area())
  ideal = ideal_halves(area, stock, prices)
  menus = List.filled_by(
    grids.size,
    i => menu.with_old_layout(menu.menu_for(grids[i], ideal, max_steps), grids[i], old_layouts[i]),
  )
  reachable = reachable_totals(menus, ideal, proof_only(copy grids))
  best = reachable[menus.size].keys()
      .min_by(total => (cost_with(total, area, stock, prices), total))
    else panic("every menu has a layout")

  layouts = layouts_with(best, reachable, menus, proof_only(copy grids))
  prove every total, _ in reachable[menus.size] {
    exact_cost(best, area, stock, prices) <= exact_cost(total, area, stock, prices)
  }

  proof halves_settle_bill(grids, layouts, stock, prices)
  prove every mix: List<List<Mat>> {
    if is_mix(mix, grids, layouts, old_layouts) {
      exact_cost(best, area, stock, prices) <= bill(mix, stock, prices)
    }
  } by {
    prove is_on_menus(mix, menus, grids)
    no_choice_is_cheaper(mix, best, reachable, menus, grids, ideal, stock, prices)
  }

  is_ideal = cost_with(best, area, stock, prices) == cost_with(ideal, area, stock, prices)
  Found { layouts, is_cheapest: is_ideal or menus.all(each => each.is_complete) }
}

// Each room has its accepted layout, or has gone back to its old one, which is valid.
spec fn is_mix(
  layouts: [List<Mat>],
  grids: [Grid],
  accepted: [List<Mat>],
  old_layouts: [List<Mat>],
) -> Bool {
  layouts.size == grids.size and every i, mats in layouts {
    mats == accepted[i] or (old_layouts.get(i) == mats and follows_rules(grids[i], mats))
  }
}

// `max_steps` limits the search in each room.
pub fn compare(
  grids: [Grid],
  old_layouts: [List<Mat>],
  existing: Inventory,
  prices: Prices,
  max_steps: Size,
) -> Comparison {
  require grids.sum(grid => grid.squares.size) <= max_squares
  require existing.own.size == grids.size
  require old_layouts.size == grids.size and old_layouts.sum(mats => mats.size) <= max_squares

  // Every room gets a layout.
  claim never panics
  claim terminates
  claim all_follow_rules(grids, result.accepted.layouts)
  claim result.accepted.order.cost == price_of(result.accepted.layouts, existing, prices)
  claim is_order_for(result.accepted.order, result.accepted.layouts, existing)
  claim is_order_for(result.by_rows.order, old_layouts, existing)
  claim purchases.wastes_nothing(result.accepted.order, existing)
  claim result.by_rows.layouts == old_layouts
  claim result.by_rows.order.cost == price_of(old_layouts, existing, prices)
  claim result.is_old_valid == all_follow_rules(grids, old_layouts)
  claim if result.is_old_valid { result.accepted.order.cost <= result.by_rows.order.cost }

  // Keeping the valid old layouts of some of the rooms wouldn't save anything either.
  claim every mix: List<List<Mat>> {
    if is_mix(mix, grids, result.accepted.layouts, old_layouts) {
      result.accepted.order.cost <= price_of(mix, existing, prices)
    }
  }

  by_rows = propose(copy old_layouts, existing, prices)
  is_old_valid = are_all_valid(grids, old_layouts)
  found = search_inn(grids, old_layouts, existing.stock, prices, max_steps)
  if not are_all_valid(grids, found.layouts) { panic("the search only finds valid layouts") }
  prove if is_old_valid { is_mix(old_layouts, grids, found.layouts, old_layouts) }
  accepted = propose(found.layouts, existing, prices)
  Comparison { by_rows, is_old_valid, accepted, is_cheapest: found.is_cheapest }
}
