// Chooses a layout for every room, so that the inn as a whole buys as little as it can.
part proofs/planner

import ./candidates { ByHalves, Candidates, are_choices }
import ./ideal { ideal_for }
import ./layout {
  Grid, Mat, count_halves, follows_custom, follows_rules, halves_in, max_squares, squares_in,
}
import ./menu { Menu, has_match, has_to_point, is_menu_for, may_get }
import ./plan { Inventory, Prices, Stock }
import ./purchases { Order, is_order_for, need, price_of, total_need }
import ./tally { Offer, Tally, sizes_of }

// A layout for each room, and one order that has all of their mats.
pub data Proposal { layouts: List<List<Mat>>, order: Order }

pub data Comparison {
  by_rows: Proposal,  // What the old module would lay.
  is_old_valid: Bool,
  accepted: Proposal,
  is_cheapest: Bool,  // False if the search was cut short, and a better layout may exist.
}

fn propose(take layouts: List<List<Mat>>, existing: Inventory, prices: Prices) -> Proposal {
  order = purchases.order(layouts, existing, prices)
  Proposal { layouts, order }
}

spec fn all_follow_rules(grids: [Grid], layouts: [List<Mat>]) -> Bool {
  layouts.size == grids.size and every i in 0..grids.size { follows_rules(grids[i], layouts[i]) }
}

fn are_all_valid(grids: [Grid], layouts: [List<Mat>]) -> Bool {
  claim result == all_follow_rules(grids, layouts)

  if layouts.size != grids.size { return false }
  for i, grid in grids {
    if not layout.is_valid(grid, layouts[i]) { return false }
  }

  true
}

fn all_respect_alcoves(grids: [Grid], layouts: [List<Mat>]) -> Bool {
  proved require layouts.size == grids.size
  claim result == every i in 0..grids.size { follows_custom(grids[i], layouts[i]) }

  for i, grid in grids {
    if not layout.respects_alcoves(grid, layouts[i]) { return false }
  }

  true
}

fn tally_of(mats: [Mat], grid: Grid, own: Stock) -> Tally {
  proved require mats.size <= max_squares
  claim never panics
  claim is_tally_of(result, mats, grid, own)

  halves = count_halves(mats)
  Tally {
    rooms_pointing: if layout.respects_alcoves(grid, mats) { 0 } else { 1 },
    halves: i32(halves),
    full_need: i32(max(mats.size - halves - own.full.size, 0)),
    half_need: i32(max(halves - own.half.size, 0)),
  }
}

fn offer_of(menu: Menu, grid: Grid, own: Stock) -> Offer {
  proved require are_choices(menu, grid) and grid.squares.size <= max_squares
  claim never panics
  claim is_offer_of(result, menu, grid, own) and result.area == grid.squares.size
  claim not result.tallies.is_empty() and tally.are_within(result.tallies, result.area)

  tallies = menu.map((_, mats) => tally_of(mats, grid, own))
  Offer { area: grid.squares.size, tallies }
}

// Returns a layout from each menu. The rooms share the stock, so one's best depends on the others'.
fn choose(menus: [Menu], grids: [Grid], existing: Inventory, prices: Prices) -> List<List<Mat>> {
  proved require have_choices(menus, grids) and existing.own.size == grids.size
  proved require squares_in(grids) <= max_squares
  claim never panics
  claim is_on_menus(result, menus) and every other: List<List<Mat>> {
    if is_on_menus(other, menus) { is_as_good(result, other, grids, existing, prices) }
  }

  prove every grid in grids { grid.squares.size <= squares_in(grids) }
  offers = List.filled_by(menus.size, i => offer_of(menus[i], grids[i], existing.own[i]))
  picks = tally.cheapest(offers, sizes_of(existing.stock), prices)
  layouts = List.filled_by(menus.size, i => menus[i][picks[i].halves])
  proof tallies_settle_choice(picks, layouts, grids, existing, prices)
  prove every other: List<List<Mat>> {
    if is_on_menus(other, menus) { is_as_good(layouts, other, grids, existing, prices) }
  } by {
    others = List.filled_by(other.size, i => tally_of(other[i], grids[i], existing.own[i]))
    prove tally.is_choice(others, offers)
    tallies_settle_choice(others, other, grids, existing, prices)
  }

  layouts
}

// Each room has its accepted layout, or has gone back to its old one, which is valid.
spec fn is_mix(
  layouts: [List<Mat>],
  grids: [Grid],
  accepted: [List<Mat>],
  old_layouts: [List<Mat>],
) -> Bool {
  layouts.size == grids.size and every i, mats in layouts {
    mats == accepted[i] or (old_layouts.get(i) == mats and follows_rules(grids[i], mats))
  }
}

// Each room has a layout that it may get.
spec fn is_allowed(
  layouts: [List<Mat>],
  grids: [Grid],
  found: [Candidates],
  old_layouts: [List<Mat>],
) -> Bool {
  layouts.size == grids.size == found.size == old_layouts.size
    and every i, mats in layouts { may_get(mats, grids[i], found[i].by_halves, old_layouts[i]) }
}

// The layouts are allowed, and only the rooms that have to point at an alcove do.
spec fn is_by_custom(
  layouts: [List<Mat>],
  grids: [Grid],
  found: [Candidates],
  old_layouts: [List<Mat>],
) -> Bool {
  is_allowed(layouts, grids, found, old_layouts) and every i, mats in layouts {
    follows_custom(grids[i], mats) or has_to_point(grids[i], found[i].by_halves, old_layouts[i])
  }
}

// How many of the first so many rooms have a mat that points at an alcove.
spec fn rooms_pointing(layouts: [List<Mat>], grids: [Grid], rooms: Int) -> Int {
  if not (0 < rooms <= min(layouts.size, grids.size)) { return 0 }
  rooms_pointing(layouts, grids, rooms - 1)
    + Int(not follows_custom(grids[rooms - 1], layouts[rooms - 1]))
}

spec fn all_halves(layouts: [List<Mat>]) -> Int { layouts.sum(mats => halves_in(mats)) }

// The owner wants the least cost, then the fewest rooms that point, and then the fewest halves.
spec fn is_as_good(
  ours: [List<Mat>],
  other: [List<Mat>],
  grids: [Grid],
  existing: Inventory,
  prices: Prices,
) -> Bool {
  (price_of(ours, existing, prices), rooms_pointing(ours, grids, grids.size), all_halves(ours))
    <= (
      price_of(other, existing, prices),
      rooms_pointing(other, grids, grids.size),
      all_halves(other),
    )
}

// Keeping the valid old layouts of some of the rooms wouldn't be any better.
spec fn beats_mixes(
  layouts: [List<Mat>],
  grids: [Grid],
  old_layouts: [List<Mat>],
  existing: Inventory,
  prices: Prices,
) -> Bool {
  every mix: List<List<Mat>> {
    if is_mix(mix, grids, layouts, old_layouts) {
      is_as_good(layouts, mix, grids, existing, prices)
    }
  }
}

fn menus_for(grids: [Grid], take found: List<Candidates>, old_layouts: [List<Mat>]) -> List<Menu> {
  proved require are_found_in(found, grids) and old_layouts.size == grids.size
  claim never panics
  claim are_menus_for(result, grids, found, old_layouts)

  var menus = List<Menu>()
  for i, each in take found {
    invariant menus.size == i and every k, listed in menus {
      is_menu_for(listed, grids[k], (old found)[k].by_halves, old_layouts[k])
    }

    menus.push(menu.menu_for(grids[i], each.by_halves, old_layouts[i]))
  }

  menus
}

fn accept(
  grids: [Grid],
  take found: List<Candidates>,
  old_layouts: [List<Mat>],
  existing: Inventory,
  prices: Prices,
) -> List<List<Mat>> {
  proved require are_found_in(found, grids) and squares_in(grids) <= max_squares
  proved require old_layouts.size == grids.size and existing.own.size == grids.size
  claim never panics
  claim all_follow_rules(grids, result)
    and beats_mixes(result, grids, old_layouts, existing, prices)

  // No other choice is cheaper, or as cheap with fewer rooms that point, or then with fewer halves.
  claim is_allowed(result, grids, found, old_layouts) and every other: List<List<Mat>> {
    if is_allowed(other, grids, found, old_layouts) {
      is_as_good(result, other, grids, existing, prices)
    }
  }

  // If a room needn't point but does, it has its old layout, and no choice by the custom is as
  // cheap.
  claim every i, mats in result {
    if not follows_custom(grids[i], mats)
        and not has_to_point(grids[i], found[i].by_halves, old_layouts[i]) {
      mats == old_layouts[i] and every other: List<List<Mat>> {
        if is_by_custom(other, grids, found, old_layouts) {
          price_of(result, existing, prices) < price_of(other, existing, prices)
        }
      }
    }
  }

  spec known = found
  menus = menus_for(grids, found, old_layouts)
  layouts = choose(menus, grids, existing, prices)
  prove is_allowed(layouts, grids, known, old_layouts) and all_follow_rules(grids, layouts)
  prove every other: List<List<Mat>> {
    if is_allowed(other, grids, known, old_layouts) {
      is_as_good(layouts, other, grids, existing, prices)
    }
  } by {
    prove all_follow_rules(grids, other)
    prove every i, mats in other { has_match(menus[i], mats, grids[i]) }
    alike = List.filled_by(other.size, i => menus[i][halves_in(other[i])])
    match_is_as_good(alike, other, menus, grids, existing, prices)
  }

  prove every mix: List<List<Mat>> {
    if is_mix(mix, grids, layouts, old_layouts) { is_allowed(mix, grids, known, old_layouts) }
  }

  prove every other: List<List<Mat>> {
    if is_by_custom(other, grids, known, old_layouts) {
      every i, mats in layouts {
        if not follows_custom(grids[i], mats)
            and not has_to_point(grids[i], known[i].by_halves, old_layouts[i]) {
          price_of(layouts, existing, prices) < price_of(other, existing, prices)
        }
      }
    }
  } by {
    custom_points_least(other, layouts, grids, known, old_layouts)
  }

  layouts
}

// `max_steps` limits the search in each room.
pub fn compare(
  grids: [Grid],
  old_layouts: [List<Mat>],
  existing: Inventory,
  prices: Prices,
  max_steps: Size,
) -> Comparison {
  require grids.sum(grid => grid.squares.size) <= max_squares
  require existing.own.size == grids.size
  require old_layouts.size == grids.size and old_layouts.sum(mats => mats.size) <= max_squares

  // Every room gets a layout.
  claim never panics
  claim terminates
  claim all_follow_rules(grids, result.accepted.layouts)
  claim result.accepted.order.cost == price_of(result.accepted.layouts, existing, prices)
  claim is_order_for(result.accepted.order, result.accepted.layouts, existing)
  claim is_order_for(result.by_rows.order, old_layouts, existing)
  claim purchases.wastes_nothing(result.accepted.order, existing)
  claim result.by_rows.layouts == old_layouts
  claim result.by_rows.order.cost == price_of(old_layouts, existing, prices)
  claim result.is_old_valid == all_follow_rules(grids, old_layouts)
  claim if result.is_old_valid { result.accepted.order.cost <= result.by_rows.order.cost }

  // Keeping the valid old layouts of some of the rooms wouldn't be any better either.
  claim every mix: List<List<Mat>> {
    if is_mix(mix, grids, result.accepted.layouts, old_layouts) {
      result.accepted.order.cost <= price_of(mix, existing, prices)
        and is_as_good(result.accepted.layouts, mix, grids, existing, prices)
    }
  }

  // No room that respected its alcoves is made to point at one.
  claim every i, grid in grids {
    if follows_rules(grid, old_layouts[i]) and follows_custom(grid, old_layouts[i]) {
      follows_custom(grid, result.accepted.layouts[i])
    }
  }

  by_rows = propose(copy old_layouts, existing, prices)
  is_old_valid = are_all_valid(grids, old_layouts)
  ideal = ideal_for(grids, existing, prices)
  found = List.filled_by(grids.size, i => candidates.find(grids[i], ideal.halves[i], max_steps))
  is_complete = found.all(each => each.is_complete)
  layouts = accept(grids, found, old_layouts, existing, prices)
  if not are_all_valid(grids, layouts) { panic("the search only finds valid layouts") }
  proof layouts_fit(layouts, grids)
  accepted = propose(layouts, existing, prices)

  // A layout that points could be bettered at the same cost, so more steps would still be of use.
  is_ideal = accepted.order.cost == ideal.cost and all_respect_alcoves(grids, accepted.layouts)
  is_cheapest = is_ideal or is_complete
  Comparison { by_rows, is_old_valid, accepted, is_cheapest }
}
