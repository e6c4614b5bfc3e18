// Says which layouts a room may get. `may_get` is the rule, and `menu_for` lists them.
import ./candidates { ByHalves, are_choices }
import ./layout { Grid, Mat, follows_custom, follows_rules, halves_in, respects_alcoves }

// The layouts that a room may get, with one for each number of halves.
pub type Menu = ByHalves

// A room may keep its old layout if that's valid. It may also get one that the search found, but
// that one may point at an alcove only if the room has no other way.
pub spec fn may_get(mats: [Mat], grid: Grid, found: ByHalves, old_mats: [Mat]) -> Bool {
  (mats == old_mats and follows_rules(grid, mats))
    or (found.get(halves_in(mats)) == mats
      and (follows_custom(grid, mats) or has_to_point(grid, found, old_mats)))
}

// No valid layout is known that respects the room's alcoves, not even its old one.
pub spec fn has_to_point(grid: Grid, found: ByHalves, old_mats: [Mat]) -> Bool {
  not (follows_rules(grid, old_mats) and follows_custom(grid, old_mats))
    and every _, mats in found { not follows_custom(grid, mats) }
}

// The menu has a layout with as many halves, which points only if this one does.
pub spec fn has_match(menu: Menu, mats: [Mat], grid: Grid) -> Bool {
  menu.get(halves_in(mats)) is some(listed)
    and if follows_custom(grid, mats) { follows_custom(grid, listed) }
}

// The room may get each layout on the menu, and any other that it may get has its match there.
pub spec fn is_menu_for(menu: Menu, grid: Grid, found: ByHalves, old_mats: [Mat]) -> Bool {
  are_choices(menu, grid)
    and (every _, mats in menu { may_get(mats, grid, found, old_mats) })
    and every mats: List<Mat> {
      if may_get(mats, grid, found, old_mats) { has_match(menu, mats, grid) }
    }
}

pub fn menu_for(grid: Grid, take found: ByHalves, old_mats: [Mat]) -> Menu {
  proved require are_choices(found, grid)
  claim never panics
  claim is_menu_for(result, grid, found, old_mats)

  var menu = found
  can_respect = menu.any((_, mats) => respects_alcoves(grid, mats))
    or (respects_alcoves(grid, old_mats) and layout.is_valid(grid, old_mats))
  if can_respect { menu.retain((_, mats) => respects_alcoves(grid, mats)) }

  // A found layout with as many halves costs the same as the old one, and keeps its place.
  candidates.add_if_valid(edit menu, grid, old_mats)
  menu
}
