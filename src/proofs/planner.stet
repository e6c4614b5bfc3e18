// Why the best total of halves is the cheapest choice from the menus.
part of planner

// Like cost_with, but for the lemmas, whose numbers have no limit.
spec fn exact_cost(halves: Int, area: Int, stock: Stock, prices: Prices) -> Int {
  max((area - halves) / 2 - stock.full.size, 0) * prices.full
    + max(halves - stock.half.size, 0) * prices.half
}

spec fn area_of(grids: [Grid]) -> Int { grids.sum(grid => grid.floor_area()) }

spec fn total_halves(layouts: [List<Mat>]) -> Int { layouts.sum(mats => halves_in(mats)) }

spec fn bill(layouts: [List<Mat>], stock: Stock, prices: Prices) -> Int {
  price_of(layouts, Inventory { stock, own: layouts.map(_ => Inventory {}.stock) }, prices)
}

// Two more halves wouldn't be any cheaper.
spec fn is_turning_point(ideal: Int, area: Int, stock: Stock, prices: Prices) -> Bool {
  (area - ideal) % 2 == 0
    and (ideal >= area
      or exact_cost(ideal + 2, area, stock, prices) >= exact_cost(ideal, area, stock, prices))
}

// Whether the wanted total is there, or was only left out for a lower one that reaches the ideal.
spec fn stands_for(totals: Map<Int, Size>, wanted: Int, ideal: Int) -> Bool {
  totals.has(wanted) or any total, _ in totals { ideal <= total <= wanted }
}

spec fn misses_nothing(
  totals: Map<Int, Size>,
  earlier: Map<Int, Size>,
  menu: Menu,
  ideal: Int,
) -> Bool {
  every before, _ in earlier {
    every halves, _ in menu.by_halves { stands_for(totals, before + halves, ideal) }
  }
}

// Each room's layout is valid, and has as many halves as one on its menu.
spec fn is_on_menus(layouts: [List<Mat>], menus: [Menu], grids: [Grid]) -> Bool {
  all_follow_rules(grids, layouts)
    and every i, menu in menus { menu.by_halves.has(halves_in(layouts[i])) }
}

proof fn inn_fills_area(grids: [Grid], layouts: [List<Mat>]) {
  require all_follow_rules(grids, layouts)
  claim 2 * layouts.sum(mats => mats.count(mat => mat.shape.size == :full)) + total_halves(layouts)
    == area_of(grids)

  if grids.size > 0 {
    last = grids.size - 1
    inn_fills_area(grids[..last], layouts[..last])
    layout.mats_fill_area(grids[last], layouts[last])
  }
}

proof fn count_by_room(layouts: [List<Mat>], size: MatSize) {
  claim layouts.flat_map(mats => mats).count(mat => mat.shape.size == size)
    == layouts.sum(mats => mats.count(mat => mat.shape.size == size))
}

proof fn halves_settle_bill(grids: [Grid], layouts: [List<Mat>], stock: Stock, prices: Prices) {
  require all_follow_rules(grids, layouts)
  claim bill(layouts, stock, prices)
    == exact_cost(total_halves(layouts), area_of(grids), stock, prices)
  claim 0 <= total_halves(layouts) <= area_of(grids)
    and (area_of(grids) - total_halves(layouts)) % 2 == 0

  inn_fills_area(grids, layouts)
  count_by_room(layouts, :full)
  count_by_room(layouts, :half)
}

// Each further pair of halves saves no more than the one before it did.
proof fn dearer_past_ideal(
  low: Int,
  high: Int,
  ideal: Int,
  area: Int,
  stock: Stock,
  prices: Prices,
) {
  require is_turning_point(ideal, area, stock, prices) and 0 <= ideal <= low <= high <= area
  require (area - low) % 2 == 0 and (area - high) % 2 == 0
  claim exact_cost(low, area, stock, prices) <= exact_cost(high, area, stock, prices)

  if low < high { dearer_past_ideal(low, high - 2, ideal, area, stock, prices) }
}

proof fn totals_keep_parity(
  reachable: [Map<Int, Size>],
  menus: [Menu],
  grids: [Grid],
  rooms: Int,
  total: Int,
) {
  require are_menus_for(menus, grids) and are_totals_for(reachable, menus)
  require 0 <= rooms <= menus.size and reachable[rooms].has(total)
  claim (area_of(grids[..rooms]) - total) % 2 == 0

  if rooms > 0 {
    halves = reachable[rooms][total]
    totals_keep_parity(reachable, menus, grids, rooms - 1, total - halves)
    layout.mats_fill_area(grids[rooms - 1], menus[rooms - 1].by_halves[halves])
  }
}

proof fn choice_is_reached(
  layouts: [List<Mat>],
  reachable: [Map<Int, Size>],
  menus: [Menu],
  ideal: Int,
  rooms: Int,
) {
  require are_totals_for(reachable, menus)
    and 0 <= rooms <= menus.size
    and layouts.size == menus.size
  require every i in 0..menus.size {
    misses_nothing(reachable[i + 1], reachable[i], menus[i], ideal)
  }

  require every i, menu in menus { menu.by_halves.has(halves_in(layouts[i])) }
  claim stands_for(reachable[rooms], total_halves(layouts[..rooms]), ideal)

  if rooms > 0 {
    last = rooms - 1
    choice_is_reached(layouts, reachable, menus, ideal, last)
    prove misses_nothing(reachable[rooms], reachable[last], menus[last], ideal)
  }
}

proof fn no_choice_is_cheaper(
  layouts: [List<Mat>],
  best: Int,
  reachable: [Map<Int, Size>],
  menus: [Menu],
  grids: [Grid],
  ideal: Int,
  stock: Stock,
  prices: Prices,
) {
  require are_menus_for(menus, grids)
    and are_totals_for(reachable, menus)
    and is_on_menus(layouts, menus, grids)
  require every i in 0..menus.size {
    misses_nothing(reachable[i + 1], reachable[i], menus[i], ideal)
  }

  require ideal >= 0 and is_turning_point(ideal, area_of(grids), stock, prices)
  require every total, _ in reachable[menus.size] {
    exact_cost(best, area_of(grids), stock, prices)
      <= exact_cost(total, area_of(grids), stock, prices)
  }

  claim exact_cost(best, area_of(grids), stock, prices) <= bill(layouts, stock, prices)

  (area, wanted) = (area_of(grids), total_halves(layouts))
  halves_settle_bill(grids, layouts, stock, prices)
  choice_is_reached(layouts, reachable, menus, ideal, menus.size)
  prove every total, _ in reachable[menus.size] {
    if ideal <= total <= wanted {
      exact_cost(total, area, stock, prices) <= exact_cost(wanted, area, stock, prices)
    }
  } by {
    totals_keep_parity(reachable, menus, grids, menus.size, total)
    dearer_past_ideal(total, wanted, ideal, area, stock, prices)
  }
}
