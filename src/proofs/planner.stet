// Why the cheapest choice of tallies is the cheapest choice of layouts.
part of planner

spec fn squares_in(grids: [Grid]) -> Int { grids.sum(grid => grid.squares.size) }

spec fn are_menus_for(menus: [Menu], grids: [Grid]) -> Bool {
  menus.size == grids.size and every i in 0..grids.size { is_menu_for(menus[i], grids[i]) }
}

// Each room's layout is valid, and has as many halves as one on its menu.
spec fn is_on_menus(layouts: [List<Mat>], menus: [Menu], grids: [Grid]) -> Bool {
  all_follow_rules(grids, layouts)
    and menus.size == grids.size
    and every i, menu in menus { menu.by_halves.has(halves_in(layouts[i])) }
}

spec fn is_tally_of(each: Tally, mats: [Mat], grid: Grid, own: Stock) -> Bool {
  each.penalty == halves_in(mats) + (if follows_custom(grid, mats) { 0 } else { pointing_penalty })
    and each.full_need == need(mats, own, :full)
    and each.half_need == need(mats, own, :half)
}

spec fn is_offer_of(offer: Offer, menu: Menu, grid: Grid, own: Stock) -> Bool {
  (every each in offer.tallies {
    each.penalty >= 0
      and menu.by_halves.get(each.penalty % pointing_penalty) is some(mats)
      and is_tally_of(each, mats, grid, own)
  }) and every _, mats in menu.by_halves { offer.tallies.has(tally_of(mats, grid, own)) }
}

proof fn floor_fits(areas: [Size], grids: [Grid]) {
  require areas.size == grids.size and every i, grid in grids { areas[i] <= grid.squares.size }
  claim areas.sum() <= squares_in(grids) and every area in areas { area <= areas.sum() }

  if grids.size > 0 { floor_fits(areas[..grids.size - 1], grids[..grids.size - 1]) }
}

proof fn layouts_fit(layouts: [List<Mat>], grids: [Grid]) {
  require all_follow_rules(grids, layouts)
  claim every i, grid in grids { layouts[i].size <= grid.squares.size }
  claim layouts.sum(mats => mats.size) <= squares_in(grids)

  prove every i, grid in grids { layouts[i].size <= grid.squares.size } by {
    layout.mats_fill_area(grid, layouts[i])
  }
}
