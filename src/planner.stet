// Searches each room, has the inn's layouts chosen, and prices them beside the old ones.
import ./candidates
import ./choice
import ./ideal { ideal_for }
import ./layout { Grid, Mat, all_follow_rules, follows_custom, follows_rules, max_squares }
import ./owners_rule { beats_mixes }
import ./plan { Inventory, Prices }
import ./purchases { Order, is_order_for, price_of }

// A layout for each room, and one order that has all of their mats.
pub data Proposal { layouts: List<List<Mat>>, order: Order }

pub data Comparison {
  by_rows: Proposal,  // What the old module would lay.
  is_old_valid: Bool,
  accepted: Proposal,
  is_cheapest: Bool,  // False if the search was cut short, and a better layout may exist.
}

fn propose(take layouts: List<List<Mat>>, existing: Inventory, prices: Prices) -> Proposal {
  order = purchases.order(layouts, existing, prices)
  Proposal { layouts, order }
}

fn are_all_valid(grids: [Grid], layouts: [List<Mat>]) -> Bool {
  claim result == all_follow_rules(grids, layouts)

  if layouts.size != grids.size { return false }
  for i, grid in grids {
    if not layout.is_valid(grid, layouts[i]) { return false }
  }

  true
}

fn all_respect_alcoves(grids: [Grid], layouts: [List<Mat>]) -> Bool {
  proved require layouts.size == grids.size
  claim result == every i in 0..grids.size { follows_custom(grids[i], layouts[i]) }

  for i, grid in grids {
    if not layout.respects_alcoves(grid, layouts[i]) { return false }
  }

  true
}

// `max_steps` limits the search in each room.
pub fn compare(
  grids: [Grid],
  old_layouts: [List<Mat>],
  existing: Inventory,
  prices: Prices,
  max_steps: Size,
) -> Comparison {
  require grids.sum(grid => grid.squares.size) <= max_squares
  require existing.own.size == grids.size
  require old_layouts.size == grids.size and old_layouts.sum(mats => mats.size) <= max_squares

  // Every room gets a layout.
  claim never panics
  claim terminates
  claim all_follow_rules(grids, result.accepted.layouts)
  claim result.accepted.order.cost == price_of(result.accepted.layouts, existing, prices)
  claim is_order_for(result.accepted.order, result.accepted.layouts, existing)
  claim is_order_for(result.by_rows.order, old_layouts, existing)
  claim purchases.wastes_nothing(result.accepted.order, existing)
  claim result.by_rows.layouts == old_layouts
  claim result.by_rows.order.cost == price_of(old_layouts, existing, prices)
  claim result.is_old_valid == all_follow_rules(grids, old_layouts)
  claim if result.is_old_valid { result.accepted.order.cost <= result.by_rows.order.cost }

  // Keeping the valid old layouts of some of the rooms wouldn't be any better either.
  claim beats_mixes(result.accepted.layouts, grids, old_layouts, existing, prices)

  // No room that respected its alcoves is made to point at one.
  claim every i, grid in grids {
    if follows_rules(grid, old_layouts[i]) and follows_custom(grid, old_layouts[i]) {
      follows_custom(grid, result.accepted.layouts[i])
    }
  }

  by_rows = propose(copy old_layouts, existing, prices)
  is_old_valid = are_all_valid(grids, old_layouts)
  ideal = ideal_for(grids, existing, prices)
  found = List.filled_by(grids.size, i => candidates.find(grids[i], ideal.halves[i], max_steps))
  is_complete = found.all(each => each.is_complete)
  layouts = choice.accept(grids, found, old_layouts, existing, prices)
  proof layout.layouts_fit(layouts, grids)
  accepted = propose(layouts, existing, prices)

  // A layout that points could be bettered at the same cost, so more steps would still be of use.
  is_ideal = accepted.order.cost == ideal.cost and all_respect_alcoves(grids, accepted.layouts)
  is_cheapest = is_ideal or is_complete
  Comparison { by_rows, is_old_valid, accepted, is_cheapest }
}
