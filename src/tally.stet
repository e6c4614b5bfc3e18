// Chooses one of each room's layouts, from their numbers of mats alone.
//
// The rooms are added up one at a time, and only the totals that could still win are kept.
// pruning.stet says how the others are dropped.
part pruning, proofs/tally

import ./layout { MatSize, max_squares }
import ./plan { BySize, Prices, Stock }

// All that matters about the layouts of one room or of several. Millions of these may be kept, so
// the numbers are no wider than they need to be.
pub data Tally {
  rooms_pointing: i32 = 0,
  halves: i32 = 0,     // Every half mat counts, wherever it comes from.
  full_need: i32 = 0,  // The places that the rooms' own mats can't fill.
  half_need: i32 = 0,
}

// Of two choices that cost the same, the one with the lower penalty wins. That's the one in which
// fewer rooms point at an alcove, or else the one with fewer halves.
type Penalty = (i32, i32)

fn Tally.penalty(self) -> Penalty { (@rooms_pointing, @halves) }

// The tallies of a room's layouts.
pub data Offer { area: Size, tallies: List<Tally> }

// How many mats of each size the stock has.
pub type Spare = BySize<Size>

pub fn sizes_of(stock: Stock) -> Spare { BySize { full: stock.full.size, half: stock.half.size } }

pub spec fn are_within(tallies: [Tally], area: Int) -> Bool {
  every each in tallies {
    0 <= each.rooms_pointing <= area
      and 0 <= each.halves <= area
      and 0 <= each.full_need <= area
      and 0 <= each.half_need <= area
  }
}

pub spec fn are_offers(offers: [Offer]) -> Bool {
  offers.sum(offer => offer.area) <= max_squares and every offer in offers {
    not offer.tallies.is_empty() and are_within(offer.tallies, offer.area)
  }
}

pub spec fn is_choice(picks: [Tally], offers: [Offer]) -> Bool {
  picks.size == offers.size and every i, offer in offers { offer.tallies.has(picks[i]) }
}

pub spec fn pointing_of(picks: [Tally]) -> Int { picks.sum(each => each.rooms_pointing) }
pub spec fn halves_of(picks: [Tally]) -> Int { picks.sum(each => each.halves) }
pub spec fn full_need_of(picks: [Tally]) -> Int { picks.sum(each => each.full_need) }
pub spec fn half_need_of(picks: [Tally]) -> Int { picks.sum(each => each.half_need) }

// Like cost_of, but for claims, whose numbers have no limit.
pub spec fn exact_cost(full_need: Int, half_need: Int, spare: Spare, prices: Prices) -> Int {
  max(full_need - spare.full, 0) * prices.full + max(half_need - spare.half, 0) * prices.half
}

// Choices are ranked by their cost, then by the rooms that point, and then by their halves.
pub spec fn score_of(picks: [Tally], spare: Spare, prices: Prices) -> (Int, Int, Int) {
  cost = exact_cost(full_need_of(picks), half_need_of(picks), spare, prices)
  (cost, pointing_of(picks), halves_of(picks))
}

fn Tally.plus(self, other: Tally) -> Tally {
  Tally {
    rooms_pointing: @rooms_pointing + other.rooms_pointing,
    halves: @halves + other.halves,
    full_need: @full_need + other.full_need,
    half_need: @half_need + other.half_need,
  }
}

fn Tally.minus(self, other: Tally) -> Tally {
  Tally {
    rooms_pointing: @rooms_pointing - other.rooms_pointing,
    halves: @halves - other.halves,
    full_need: @full_need - other.full_need,
    half_need: @half_need - other.half_need,
  }
}

fn Tally.needs_no_more_than(self, other: Tally) -> Bool {
  @full_need <= other.full_need and @half_need <= other.half_need
}

pub fn cost_of(full_need: Int, half_need: Int, spare: Spare, prices: Prices) -> Int {
  claim result == exact_cost(full_need, half_need, spare, prices)

  max(full_need - spare.full, 0) * prices.full + max(half_need - spare.half, 0) * prices.half
}

// The least and the most that some rooms may need, of each size.
data Needs { least: BySize<Int>, most: BySize<Int> }

fn Offer.needs(self) -> Needs {
  claim never panics
  claim every each in @tallies { allows(result, each.full_need, each.half_need) }
  claim if not @tallies.is_empty() and are_within(@tallies, @area) { are_needs(result, @area) }

  var least = BySize<Int> { full: @area, half: @area }, most = BySize<Int> { full: 0, half: 0 }
  for each in @tallies {
    least = BySize { full: min(least.full, each.full_need), half: min(least.half, each.half_need) }
    most = BySize { full: max(most.full, each.full_need), half: max(most.half, each.half_need) }
  }

  Needs { least, most }
}

fn needs_of(offers: [Offer]) -> Needs {
  proved require are_offers(offers)
  claim never panics
  claim are_needs_of(result, offers) and are_needs(result, max_squares)

  proof needs_fit(offers)
  Needs {
    least: BySize {
      full: offers.sum(offer => offer.needs().least.full),
      half: offers.sum(offer => offer.needs().least.half),
    },
    most: BySize {
      full: offers.sum(offer => offer.needs().most.full),
      half: offers.sum(offer => offer.needs().most.half),
    },
  }
}

fn Needs.minus(self, other: Needs) -> Needs {
  Needs {
    least: BySize { full: @least.full - other.least.full, half: @least.half - other.least.half },
    most: BySize { full: @most.full - other.most.full, half: @most.half - other.most.half },
  }
}

// Returns the cheapest total, and of those the one with the lowest penalty, if the later rooms need
// this many full mats and no halves.
fn best_of(totals: [Tally], later_need: Int, spare: Spare, prices: Prices) -> Tally {
  proved require not totals.is_empty() and are_within(totals, max_squares)
  proved require 0 <= later_need <= max_squares
  claim never panics
  claim totals.has(result)
  claim every each in totals {
    (exact_cost(result.full_need + later_need, result.half_need, spare, prices), result.penalty())
      <= (exact_cost(each.full_need + later_need, each.half_need, spare, prices), each.penalty())
  }

  totals.min_by(
    each => (cost_of(each.full_need + later_need, each.half_need, spare, prices), each.penalty())
  ) else panic("every room has a layout")
}

const recent_sums = 64  // A power of two, so that a mask finds a sum's slot.

// Returns the sums of an earlier total and one of the room's tallies, less those that `enter`
// drops.
fn add_room(earlier: [Tally], tallies: [Tally]) -> List<Tally> {
  proved require are_within(earlier, max_squares) and are_within(tallies, max_squares)
  claim never panics
  claim every total in result { comes_from(total, earlier, tallies) }
  claim every before in earlier {
    every tally in tallies { has_at_most(result, before.plus(tally)) }
  }

  var by_penalty = Map<Penalty, List<Tally>>()
  by_penalty.reserve(earlier.size + tallies.size)

  // Most sums come again soon, and this finds them more quickly than the map does.
  var recent = List<Tally?>.filled(recent_sums, none)
  for i, before in earlier {
    invariant recent.size == recent_sums and are_filed(recent, by_penalty)
    invariant every penalty, rivals in by_penalty {
      every total in rivals {
        total.penalty() == penalty and comes_from(total, earlier, tallies)
      }
    }

    invariant every k in 0..i {
      every tally in tallies { is_filed(by_penalty, earlier[k].plus(tally)) }
    }

    for j, tally in tallies {
      invariant recent.size == recent_sums and are_filed(recent, by_penalty)
      invariant every penalty, rivals in by_penalty {
        every total in rivals {
          total.penalty() == penalty and comes_from(total, earlier, tallies)
        }
      }

      invariant every k in 0..i {
        every each in tallies { is_filed(by_penalty, earlier[k].plus(each)) }
      }

      invariant every k in 0..j { is_filed(by_penalty, before.plus(tallies[k])) }

      total = before.plus(tally)
      prove is_sum(total, before, tally) and comes_from(total, earlier, tallies)
      edit seen = recent[(Int(total.rooms_pointing) + total.halves) & (recent_sums - 1)]
      if seen == total { continue }
      seen = total
      enter(edit by_penalty.get_or_insert(total.penalty(), []), total)
    }
  }

  var totals = List<Tally>()
  totals.reserve(by_penalty.size)
  for _, rivals in by_penalty {
    invariant every total in totals { comes_from(total, earlier, tallies) }
    invariant every penalty, filed in by_penalty {
      if not _rest.has(penalty) {
        every total in filed { totals.has(total) }
      }
    }

    totals.extend(rivals)
  }

  prove every before in earlier {
    every tally in tallies { has_at_most(totals, before.plus(tally)) }
  } by {
    prove is_filed(by_penalty, before.plus(tally))
  }

  totals
}

// Returns the totals that could still win, once this room is added to the earlier ones.
fn next_totals(
  earlier: [Tally],
  offer: Offer,
  later: Needs,
  spare: Spare,
  prices: Prices,
  earlier_area: ProofOnly<Int>,
) -> List<Tally> {
  proved require not earlier.is_empty() and are_within(earlier, earlier_area)
  proved require not offer.tallies.is_empty() and are_within(offer.tallies, offer.area)
  proved require earlier_area + offer.area <= max_squares and are_needs(later, max_squares)
  claim never panics
  claim not result.is_empty() and are_within(result, earlier_area + offer.area)
  claim every total in result { comes_from(total, earlier, offer.tallies) }
  claim misses_nothing(result, earlier, offer.tallies, later, spare, prices)

  totals = add_room(earlier, offer.worth_trying())
  var kept = able_to_beat_best(totals, later, spare, prices)

  // If as many rooms point in every total, there are few enough already. They mustn't be sorted
  // then, as `unbeaten` would do, since their order decides which of two equal choices is laid.
  if kept.any(each => each.rooms_pointing != kept[0].rooms_pointing) {
    kept = unbeaten(kept, later, spare, prices)
  }

  proof as_good_as_any(kept, totals, earlier, offer.tallies, later, spare, prices)
  kept
}

// For each number of rooms, lists the totals of those first rooms that could still win.
fn reachable_totals(offers: [Offer], spare: Spare, prices: Prices) -> List<List<Tally>> {
  proved require are_offers(offers)
  claim never panics
  claim are_totals_for(result, offers) and keeps_best(result, offers, offers.size, spare, prices)

  var reachable: List<List<Tally>> = [[Tally {}]]
  var later = needs_of(offers)
  for i, offer in offers {
    invariant are_needs_of(later, offers[i..]) and are_needs(later, max_squares)
    invariant are_totals_for(reachable, offers[..i])
      and are_within(reachable[i], area_of(offers[..i]))
    invariant keeps_best(reachable, offers, i, spare, prices)

    later = later.minus(offer.needs())
    proof needs_fit(offers[i + 1..])
    prove are_needs_of(later, offers[i + 1..]) and area_of(offers[i + 1..]) <= area_of(offers)
    prove area_of(offers[..i]) + offer.area == area_of(offers[..i + 1]) <= area_of(offers)
    reachable.push(
      next_totals(reachable[i], offer, later, spare, prices, proof_only(area_of(offers[..i])))
    )
  }

  reachable
}

// Returns a tally from each offer, so that they add up to this total.
fn shares_of(total: Tally, reachable: [List<Tally>], offers: [Offer]) -> List<Tally> {
  proved require are_totals_for(reachable, offers) and reachable[offers.size].has(total)
  claim never panics
  claim is_choice(result, offers)
  claim pointing_of(result) == total.rooms_pointing and halves_of(result) == total.halves
  claim full_need_of(result) == total.full_need and half_need_of(result) == total.half_need

  var shares = List<Tally>(), left = total
  for i in reverse 0..offers.size {
    invariant reachable[i].has(left) and shares.size == offers.size - i
    invariant pointing_of(shares) + left.rooms_pointing == total.rooms_pointing
    invariant halves_of(shares) + left.halves == total.halves
    invariant full_need_of(shares) + left.full_need == total.full_need
    invariant half_need_of(shares) + left.half_need == total.half_need

    before = reachable[i].last_where(each => offers[i].tallies.has(left.minus(each)))
      else panic("each total came from an earlier one")
    shares.push(left.minus(before))
    left = before
  }

  shares.reverse()
  shares
}

// Returns a tally from each offer.
pub fn cheapest(offers: [Offer], spare: Spare, prices: Prices) -> List<Tally> {
  proved require are_offers(offers)
  claim never panics
  claim is_choice(result, offers)

  // No other choice is cheaper, or as cheap with a lower penalty.
  claim every picks: List<Tally> {
    if is_choice(picks, offers) {
      score_of(result, spare, prices) <= score_of(picks, spare, prices)
    }
  }

  reachable = reachable_totals(offers, spare, prices)
  best = best_of(reachable[offers.size], 0, spare, prices)
  prove every picks: List<Tally> {
    if is_choice(picks, offers) {
      (exact_cost(best.full_need, best.half_need, spare, prices), best.rooms_pointing, best.halves)
        <= score_of(picks, spare, prices)
    }
  } by {
    choice_is_matched(picks, reachable, offers, offers.size, spare, prices)
  }

  shares_of(best, reachable, offers)
}
