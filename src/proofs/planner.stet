// Why the cheapest choice of tallies is the cheapest choice of layouts.
part of planner

spec fn squares_in(grids: [Grid]) -> Int { grids.sum(grid => grid.squares.size) }

spec fn are_menus_for(menus: [Menu], grids: [Grid]) -> Bool {
  menus.size == grids.size and every i in 0..grids.size { is_menu_for(menus[i], grids[i]) }
}

// Each room's layout is valid, and has as many halves as one on its menu.
spec fn is_on_menus(layouts: [List<Mat>], menus: [Menu], grids: [Grid]) -> Bool {
  all_follow_rules(grids, layouts)
    and menus.size == grids.size
    and every i, menu in menus { menu.by_halves.has(halves_in(layouts[i])) }
}

spec fn has_needs_of(each: Tally, mats: [Mat], own: Stock) -> Bool {
  each.full_need == need(mats, own, :full) and each.half_need == need(mats, own, :half)
}

spec fn is_tally_of(each: Tally, mats: [Mat], own: Stock) -> Bool {
  each.halves == halves_in(mats) and has_needs_of(each, mats, own)
}

spec fn are_tallies_of(picks: [Tally], layouts: [List<Mat>], own: [Stock]) -> Bool {
  picks.size == layouts.size == own.size
    and every i, pick in picks { has_needs_of(pick, layouts[i], own[i]) }
}

spec fn is_offer_of(offer: Offer, menu: Menu, own: Stock) -> Bool {
  (every each in offer.tallies {
    each.halves >= 0
      and menu.by_halves.get(each.halves) is some(mats)
      and is_tally_of(each, mats, own)
  }) and every _, mats in menu.by_halves { offer.tallies.has(tally_of(mats, own)) }
}

proof fn floor_fits(areas: [Size], grids: [Grid]) {
  require areas.size == grids.size and every i, grid in grids { areas[i] <= grid.squares.size }
  claim areas.sum() <= squares_in(grids) and every area in areas { area <= areas.sum() }

  if grids.size > 0 { floor_fits(areas[..grids.size - 1], grids[..grids.size - 1]) }
}

proof fn mats_fit(layouts: [List<Mat>], grids: [Grid]) {
  require layouts.size == grids.size
    and every i, grid in grids { layouts[i].size <= grid.squares.size }
  claim layouts.sum(mats => mats.size) <= squares_in(grids)

  if grids.size > 0 { mats_fit(layouts[..grids.size - 1], grids[..grids.size - 1]) }
}

proof fn layouts_fit(layouts: [List<Mat>], grids: [Grid]) {
  require all_follow_rules(grids, layouts)
  claim every i, grid in grids { layouts[i].size <= grid.squares.size }
  claim layouts.sum(mats => mats.size) <= squares_in(grids)

  prove every i, grid in grids { layouts[i].size <= grid.squares.size } by {
    layout.mats_fill_area(grid, layouts[i])
  }
}

proof fn needs_add_up(picks: [Tally], layouts: [List<Mat>], own: [Stock], rooms: Int) {
  require are_tallies_of(picks, layouts, own) and 0 <= rooms <= picks.size
  claim tally.full_need_of(picks[..rooms]) == total_need(layouts, own, :full, rooms)
  claim tally.half_need_of(picks[..rooms]) == total_need(layouts, own, :half, rooms)

  if rooms > 0 { needs_add_up(picks, layouts, own, rooms - 1) }
}

proof fn tallies_settle_bill(
  picks: [Tally],
  layouts: [List<Mat>],
  existing: Inventory,
  prices: Prices,
) {
  require are_tallies_of(picks, layouts, existing.own)
  claim tally.bill(picks, sizes_of(existing.stock), prices) == price_of(layouts, existing, prices)

  needs_add_up(picks, layouts, existing.own, picks.size)
}

// Two valid layouts of a room that have as many halves also have as many full mats.
proof fn is_offered(mats: [Mat], offer: Offer, menu: Menu, grid: Grid, own: Stock) {
  require is_menu_for(menu, grid) and is_offer_of(offer, menu, own)
  require follows_rules(grid, mats) and menu.by_halves.has(halves_in(mats))
  claim offer.tallies.has(tally_of(mats, own))

  layout.mats_fill_area(grid, mats)
  layout.mats_fill_area(grid, menu.by_halves[halves_in(mats)])
}
