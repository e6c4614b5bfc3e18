// Chooses one layout for each room, by the rule in owners_rule.stet.
part proofs/choice

import ./candidates { Candidates, are_choices }
import ./layout {
  Grid, Mat, all_follow_rules, count_halves, follows_custom, halves_in, max_squares, squares_in,
}
import ./menu { Menu, has_match, has_to_point, is_menu_for }
import ./owners_rule {
  all_halves, beats_mixes, is_allowed, is_as_good, is_best, is_by_custom, is_mix,
  points_only_to_save, rooms_pointing,
}
import ./plan { Inventory, Prices, Stock }
import ./purchases { need, price_of, total_need }
import ./tally { Offer, Tally, sizes_of }

pub spec fn are_found_in(found: [Candidates], grids: [Grid]) -> Bool {
  found.size == grids.size and every i, grid in grids { are_choices(found[i].by_halves, grid) }
}

pub fn accept(
  grids: [Grid],
  take found: List<Candidates>,
  old_layouts: [List<Mat>],
  existing: Inventory,
  prices: Prices,
) -> List<List<Mat>> {
  proved require are_found_in(found, grids) and squares_in(grids) <= max_squares
  proved require old_layouts.size == grids.size and existing.own.size == grids.size
  claim never panics
  claim all_follow_rules(grids, result)
  claim is_best(result, grids, found, old_layouts, existing, prices)
  claim beats_mixes(result, grids, old_layouts, existing, prices)
  claim points_only_to_save(result, grids, found, old_layouts, existing, prices)

  menus = menus_for(grids, found, old_layouts)
  layouts = choose(menus, grids, existing, prices)
  proof best_on_menus_is_best(layouts, menus, grids, old found, old_layouts, existing, prices)
  layouts
}

// This takes what was found, since a long room's layouts are too large to copy.
fn menus_for(grids: [Grid], take found: List<Candidates>, old_layouts: [List<Mat>]) -> List<Menu> {
  proved require are_found_in(found, grids) and old_layouts.size == grids.size
  claim never panics
  claim are_menus_for(result, grids, found, old_layouts)

  var menus = List<Menu>()
  for i, each in take found {
    invariant menus.size == i and every k, listed in menus {
      is_menu_for(listed, grids[k], (old found)[k].by_halves, old_layouts[k])
    }

    menus.push(menu.menu_for(grids[i], each.by_halves, old_layouts[i]))
  }

  menus
}

fn tally_of(mats: [Mat], grid: Grid, own: Stock) -> Tally {
  proved require mats.size <= max_squares
  claim never panics
  claim is_tally_of(result, mats, grid, own)

  halves = count_halves(mats)
  Tally {
    rooms_pointing: if layout.respects_alcoves(grid, mats) { 0 } else { 1 },
    halves: i32(halves),
    full_need: i32(max(mats.size - halves - own.full.size, 0)),
    half_need: i32(max(halves - own.half.size, 0)),
  }
}

fn offer_of(menu: Menu, grid: Grid, own: Stock) -> Offer {
  proved require are_choices(menu, grid) and grid.squares.size <= max_squares
  claim never panics
  claim is_offer_of(result, menu, grid, own) and result.area == grid.squares.size
  claim not result.tallies.is_empty() and tally.are_within(result.tallies, result.area)

  tallies = menu.map((_, mats) => tally_of(mats, grid, own))
  Offer { area: grid.squares.size, tallies }
}

// Returns a layout from each menu. The rooms share the stock, so one's best depends on the others'.
fn choose(menus: [Menu], grids: [Grid], existing: Inventory, prices: Prices) -> List<List<Mat>> {
  proved require have_choices(menus, grids) and existing.own.size == grids.size
  proved require squares_in(grids) <= max_squares
  claim never panics
  claim is_best_on_menus(result, menus, grids, existing, prices)

  prove every grid in grids { grid.squares.size <= squares_in(grids) }
  offers = List.filled_by(menus.size, i => offer_of(menus[i], grids[i], existing.own[i]))
  picks = tally.cheapest(offers, sizes_of(existing.stock), prices)
  layouts = List.filled_by(menus.size, i => menus[i][picks[i].halves])
  proof tallies_settle_choice(picks, layouts, grids, existing, prices)
  prove every other: List<List<Mat>> {
    if is_on_menus(other, menus) { is_as_good(layouts, other, grids, existing, prices) }
  } by {
    others = List.filled_by(other.size, i => tally_of(other[i], grids[i], existing.own[i]))
    prove tally.is_choice(others, offers)
    tallies_settle_choice(others, other, grids, existing, prices)
  }

  layouts
}
