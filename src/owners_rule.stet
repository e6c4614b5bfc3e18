// The owner's rule on which layouts the inn gets. Of those that the rooms may get, it's the ones
// with the least cost, then the fewest rooms that point at an alcove, and then the fewest halves.
//
// These are the terms that claims state it in. choice.stet has the code that's proved to meet it.
import ./candidates { Candidates }
import ./layout { Grid, Mat, follows_custom, follows_rules, halves_in }
import ./menu { has_to_point, may_get }
import ./plan { Inventory, Prices }
import ./purchases { price_of }

// The rule itself. The layouts are allowed, and no others that are allowed are better.
pub spec fn is_best(
  layouts: [List<Mat>],
  grids: [Grid],
  found: [Candidates],
  old_layouts: [List<Mat>],
  existing: Inventory,
  prices: Prices,
) -> Bool {
  is_allowed(layouts, grids, found, old_layouts) and every other: List<List<Mat>> {
    if is_allowed(other, grids, found, old_layouts) {
      is_as_good(layouts, other, grids, existing, prices)
    }
  }
}

// Each room has a layout that it may get.
pub spec fn is_allowed(
  layouts: [List<Mat>],
  grids: [Grid],
  found: [Candidates],
  old_layouts: [List<Mat>],
) -> Bool {
  layouts.size == grids.size == found.size == old_layouts.size
    and every i, mats in layouts { may_get(mats, grids[i], found[i].by_halves, old_layouts[i]) }
}

pub spec fn is_as_good(
  ours: [List<Mat>],
  other: [List<Mat>],
  grids: [Grid],
  existing: Inventory,
  prices: Prices,
) -> Bool {
  (price_of(ours, existing, prices), rooms_pointing(ours, grids, grids.size), all_halves(ours))
    <= (
      price_of(other, existing, prices),
      rooms_pointing(other, grids, grids.size),
      all_halves(other),
    )
}

// How many of the first so many rooms have a mat that points at an alcove.
pub spec fn rooms_pointing(layouts: [List<Mat>], grids: [Grid], rooms: Int) -> Int {
  if not (0 < rooms <= min(layouts.size, grids.size)) { return 0 }
  rooms_pointing(layouts, grids, rooms - 1)
    + Int(not follows_custom(grids[rooms - 1], layouts[rooms - 1]))
}

pub spec fn all_halves(layouts: [List<Mat>]) -> Int { layouts.sum(mats => halves_in(mats)) }

// It follows that keeping the valid old layouts of some of the rooms wouldn't be any better.
pub spec fn beats_mixes(
  layouts: [List<Mat>],
  grids: [Grid],
  old_layouts: [List<Mat>],
  existing: Inventory,
  prices: Prices,
) -> Bool {
  every mix: List<List<Mat>> {
    if is_mix(mix, grids, layouts, old_layouts) {
      is_as_good(layouts, mix, grids, existing, prices)
    }
  }
}

// Each room has its accepted layout, or has gone back to its old one, which is valid.
pub spec fn is_mix(
  layouts: [List<Mat>],
  grids: [Grid],
  accepted: [List<Mat>],
  old_layouts: [List<Mat>],
) -> Bool {
  layouts.size == grids.size and every i, mats in layouts {
    mats == accepted[i] or (old_layouts.get(i) == mats and follows_rules(grids[i], mats))
  }
}

// It also follows that if a room needn't point but does, it has its old layout, and no choice by
// the custom is as cheap.
pub spec fn points_only_to_save(
  layouts: [List<Mat>],
  grids: [Grid],
  found: [Candidates],
  old_layouts: [List<Mat>],
  existing: Inventory,
  prices: Prices,
) -> Bool {
  layouts.size == grids.size == found.size == old_layouts.size and every i, mats in layouts {
    if not follows_custom(grids[i], mats)
        and not has_to_point(grids[i], found[i].by_halves, old_layouts[i]) {
      mats == old_layouts[i] and every other: List<List<Mat>> {
        if is_by_custom(other, grids, found, old_layouts) {
          price_of(layouts, existing, prices) < price_of(other, existing, prices)
        }
      }
    }
  }
}

// The layouts are allowed, and only the rooms that have to point at an alcove do.
pub spec fn is_by_custom(
  layouts: [List<Mat>],
  grids: [Grid],
  found: [Candidates],
  old_layouts: [List<Mat>],
) -> Bool {
  is_allowed(layouts, grids, found, old_layouts) and every i, mats in layouts {
    follows_custom(grids[i], mats) or has_to_point(grids[i], found[i].by_halves, old_layouts[i])
  }
}
