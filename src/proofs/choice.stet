// Why the cheapest choice of tallies is the best choice of layouts, by the owner's rule.
part of choice

spec fn have_choices(menus: [Menu], grids: [Grid]) -> Bool {
  menus.size == grids.size and every i in 0..grids.size { are_choices(menus[i], grids[i]) }
}

spec fn are_menus_for(
  menus: [Menu],
  grids: [Grid],
  found: [Candidates],
  old_layouts: [List<Mat>],
) -> Bool {
  menus.size == grids.size == found.size == old_layouts.size and every i, grid in grids {
    is_menu_for(menus[i], grid, found[i].by_halves, old_layouts[i])
  }
}

spec fn is_on_menus(layouts: [List<Mat>], menus: [Menu]) -> Bool {
  layouts.size == menus.size and every i, mats in layouts { menus[i].get(halves_in(mats)) == mats }
}

spec fn is_best_on_menus(
  layouts: [List<Mat>],
  menus: [Menu],
  grids: [Grid],
  existing: Inventory,
  prices: Prices,
) -> Bool {
  is_on_menus(layouts, menus) and every other: List<List<Mat>> {
    if is_on_menus(other, menus) { is_as_good(layouts, other, grids, existing, prices) }
  }
}

spec fn is_tally_of(each: Tally, mats: [Mat], grid: Grid, own: Stock) -> Bool {
  each.rooms_pointing == Int(not follows_custom(grid, mats))
    and each.halves == halves_in(mats)
    and each.full_need == need(mats, own, :full)
    and each.half_need == need(mats, own, :half)
}

spec fn are_tallies_of(picks: [Tally], layouts: [List<Mat>], grids: [Grid], own: [Stock]) -> Bool {
  picks.size == layouts.size == grids.size == own.size
    and every i, pick in picks { is_tally_of(pick, layouts[i], grids[i], own[i]) }
}

spec fn is_offer_of(offer: Offer, menu: Menu, grid: Grid, own: Stock) -> Bool {
  (every each in offer.tallies {
    each.halves >= 0 and menu.get(each.halves) is some(mats) and is_tally_of(each, mats, grid, own)
  }) and every _, mats in menu { offer.tallies.has(tally_of(mats, grid, own)) }
}

proof fn tallies_add_up(
  picks: [Tally],
  layouts: [List<Mat>],
  grids: [Grid],
  own: [Stock],
  rooms: Int,
) {
  require are_tallies_of(picks, layouts, grids, own) and 0 <= rooms <= picks.size
  claim tally.full_need_of(picks[..rooms]) == total_need(layouts, own, :full, rooms)
  claim tally.half_need_of(picks[..rooms]) == total_need(layouts, own, :half, rooms)
  claim tally.pointing_of(picks[..rooms]) == rooms_pointing(layouts, grids, rooms)
  claim tally.halves_of(picks[..rooms]) == all_halves(layouts[..rooms])

  if rooms > 0 { tallies_add_up(picks, layouts, grids, own, rooms - 1) }
}

proof fn tallies_settle_choice(
  picks: [Tally],
  layouts: [List<Mat>],
  grids: [Grid],
  existing: Inventory,
  prices: Prices,
) {
  require are_tallies_of(picks, layouts, grids, existing.own)
  claim tally.score_of(picks, sizes_of(existing.stock), prices)
    == (
      price_of(layouts, existing, prices),
      rooms_pointing(layouts, grids, grids.size),
      all_halves(layouts),
    )

  tallies_add_up(picks, layouts, grids, existing.own, picks.size)
}

// Each room of `ours` points only if it does in `other` too.
spec fn points_no_more(ours: [List<Mat>], other: [List<Mat>], grids: [Grid]) -> Bool {
  ours.size == other.size == grids.size and every i, grid in grids {
    if follows_custom(grid, other[i]) { follows_custom(grid, ours[i]) }
  }
}

proof fn fewer_point(ours: [List<Mat>], other: [List<Mat>], grids: [Grid], rooms: Int) {
  require points_no_more(ours, other, grids) and 0 <= rooms <= grids.size
  claim rooms_pointing(ours, grids, rooms) <= rooms_pointing(other, grids, rooms)
  claim every i in 0..rooms {
    if follows_custom(grids[i], ours[i]) and not follows_custom(grids[i], other[i]) {
      rooms_pointing(ours, grids, rooms) < rooms_pointing(other, grids, rooms)
    }
  }

  if rooms > 0 { fewer_point(ours, other, grids, rooms - 1) }
}

// Two valid layouts of a room that have as many halves also have as many full mats.
proof fn halves_settle_needs(
  ours: [List<Mat>],
  other: [List<Mat>],
  grids: [Grid],
  own: [Stock],
  rooms: Int,
) {
  require all_follow_rules(grids, ours)
    and all_follow_rules(grids, other)
    and own.size == grids.size
  require 0 <= rooms <= grids.size
    and every i, mats in ours { halves_in(mats) == halves_in(other[i]) }
  claim total_need(ours, own, :full, rooms) == total_need(other, own, :full, rooms)
  claim total_need(ours, own, :half, rooms) == total_need(other, own, :half, rooms)
  claim all_halves(ours[..rooms]) == all_halves(other[..rooms])

  if rooms > 0 {
    halves_settle_needs(ours, other, grids, own, rooms - 1)
    layout.mats_fill_area(grids[rooms - 1], ours[rooms - 1])
    layout.mats_fill_area(grids[rooms - 1], other[rooms - 1])
  }
}

proof fn match_is_as_good(
  alike: [List<Mat>],
  other: [List<Mat>],
  menus: [Menu],
  grids: [Grid],
  existing: Inventory,
  prices: Prices,
) {
  require have_choices(menus, grids) and all_follow_rules(grids, other)
  require alike.size == existing.own.size == grids.size
  require every i, mats in other {
    has_match(menus[i], mats, grids[i]) and menus[i].get(halves_in(mats)) == alike[i]
  }

  claim is_on_menus(alike, menus) and is_as_good(alike, other, grids, existing, prices)

  halves_settle_needs(alike, other, grids, existing.own, grids.size)
  fewer_point(alike, other, grids, grids.size)
}

// A choice by the custom has fewer rooms that point than any in which a room needn't but does.
proof fn custom_points_least(
  ours: [List<Mat>],
  other: [List<Mat>],
  grids: [Grid],
  found: [Candidates],
  old_layouts: [List<Mat>],
) {
  require is_by_custom(ours, grids, found, old_layouts)
  require is_allowed(other, grids, found, old_layouts)
  claim every i, mats in other {
    if not follows_custom(grids[i], mats)
        and not has_to_point(grids[i], found[i].by_halves, old_layouts[i]) {
      rooms_pointing(ours, grids, grids.size) < rooms_pointing(other, grids, grids.size)
    }
  }

  fewer_point(ours, other, grids, grids.size)
}

// Whatever is best on the menus meets the owner's rule.
proof fn best_on_menus_is_best(
  layouts: [List<Mat>],
  menus: [Menu],
  grids: [Grid],
  found: [Candidates],
  old_layouts: [List<Mat>],
  existing: Inventory,
  prices: Prices,
) {
  require are_found_in(found, grids)
  require are_menus_for(menus, grids, found, old_layouts) and existing.own.size == grids.size
  require is_best_on_menus(layouts, menus, grids, existing, prices)
  claim all_follow_rules(grids, layouts)
  claim is_best(layouts, grids, found, old_layouts, existing, prices)
  claim beats_mixes(layouts, grids, old_layouts, existing, prices)
  claim points_only_to_save(layouts, grids, found, old_layouts, existing, prices)

  prove is_allowed(layouts, grids, found, old_layouts) and all_follow_rules(grids, layouts)

  // Any other choice that's allowed has its match on the menus, which is no worse.
  prove every other: List<List<Mat>> {
    if is_allowed(other, grids, found, old_layouts) {
      is_as_good(layouts, other, grids, existing, prices)
    }
  } by {
    prove all_follow_rules(grids, other)
    prove every i, mats in other { has_match(menus[i], mats, grids[i]) }
    alike = List.filled_by(other.size, i => menus[i][halves_in(other[i])])
    match_is_as_good(alike, other, menus, grids, existing, prices)
  }

  // A room may always go back to its valid old layout, so a mix is one of those other choices.
  prove every mix: List<List<Mat>> {
    if is_mix(mix, grids, layouts, old_layouts) { is_allowed(mix, grids, found, old_layouts) }
  }

  // A choice by the custom has fewer rooms that point, so it would have won at the same cost.
  prove every other: List<List<Mat>> {
    if is_by_custom(other, grids, found, old_layouts) {
      every i, mats in layouts {
        if not follows_custom(grids[i], mats)
            and not has_to_point(grids[i], found[i].by_halves, old_layouts[i]) {
          price_of(layouts, existing, prices) < price_of(other, existing, prices)
        }
      }
    }
  } by {
    custom_points_least(other, layouts, grids, found, old_layouts)
  }
}
