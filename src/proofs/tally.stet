// Why the totals that are left out can never win.
part of tally

spec fn area_of(offers: [Offer]) -> Int { offers.sum(offer => offer.area) }

spec fn allows(needs: Needs, full: Int, half: Int) -> Bool {
  needs.least.full <= full <= needs.most.full and needs.least.half <= half <= needs.most.half
}

spec fn are_needs(needs: Needs, area: Int) -> Bool {
  0 <= needs.least.full <= needs.most.full <= area
    and 0 <= needs.least.half <= needs.most.half <= area
}

spec fn are_needs_of(needs: Needs, offers: [Offer]) -> Bool {
  needs.least.full == offers.sum(offer => offer.needs().least.full)
    and needs.least.half == offers.sum(offer => offer.needs().least.half)
    and needs.most.full == offers.sum(offer => offer.needs().most.full)
    and needs.most.half == offers.sum(offer => offer.needs().most.half)
}

spec fn is_sum(total: Tally, before: Tally, tally: Tally) -> Bool {
  total.rooms_pointing == before.rooms_pointing + tally.rooms_pointing
    and total.halves == before.halves + tally.halves
    and total.full_need == before.full_need + tally.full_need
    and total.half_need == before.half_need + tally.half_need
}

spec fn comes_from(total: Tally, earlier: [Tally], tallies: [Tally]) -> Bool {
  any before in earlier {
    any tally in tallies { is_sum(total, before, tally) }
  }
}

spec fn is_at_most(a: Tally, b: Tally) -> Bool {
  a.penalty() <= b.penalty() and a.needs_no_more_than(b)
}

spec fn has_at_most(tallies: [Tally], limit: Tally) -> Bool {
  any each in tallies { is_at_most(each, limit) }
}

spec fn has_need_within(totals: [Tally], limit: Tally) -> Bool {
  any each in totals { each.needs_no_more_than(limit) }
}

spec fn is_filed(by_penalty: Map<Penalty, List<Tally>>, total: Tally) -> Bool {
  by_penalty.get(total.penalty()) is some(rivals) and has_need_within(rivals, total)
}

spec fn are_filed(recent: [Tally?], by_penalty: Map<Penalty, List<Tally>>) -> Bool {
  every seen in recent {
    if seen is some(total) { is_filed(by_penalty, total) }
  }
}

// `a` does as well as `b`, whatever the later rooms need.
spec fn stands_in(a: Tally, b: Tally, later: Needs, spare: Spare, prices: Prices) -> Bool {
  opaque
  every full: Int {
    every half: Int {
      if allows(later, full, half) {
        (exact_cost(a.full_need + full, a.half_need + half, spare, prices), a.penalty())
          <= (exact_cost(b.full_need + full, b.half_need + half, spare, prices), b.penalty())
      }
    }
  }
}

spec fn loses_nothing(
  kept: [Tally],
  totals: [Tally],
  later: Needs,
  spare: Spare,
  prices: Prices,
) -> Bool {
  every each in totals {
    any total in kept { stands_in(total, each, later, spare, prices) }
  }
}

spec fn is_thinning_of(kept: [Outlook], outlooks: [Outlook]) -> Bool {
  (every each in kept { outlooks.has(each) }) and every other in outlooks {
    any each in kept { each.beats(other) }
  }
}

spec fn misses_nothing(
  totals: [Tally],
  earlier: [Tally],
  tallies: [Tally],
  later: Needs,
  spare: Spare,
  prices: Prices,
) -> Bool {
  every before in earlier {
    every tally in tallies {
      any total in totals { stands_in(total, before.plus(tally), later, spare, prices) }
    }
  }
}

spec fn are_totals_for(reachable: [List<Tally>], offers: [Offer]) -> Bool {
  reachable.size == offers.size + 1
    and reachable[0] == [Tally {}]
    and (every totals in reachable { not totals.is_empty() and are_within(totals, max_squares) })
    and every i, offer in offers {
      every total in reachable[i + 1] { comes_from(total, reachable[i], offer.tallies) }
    }
}

spec fn keeps_best(
  reachable: [List<Tally>],
  offers: [Offer],
  rooms: Int,
  spare: Spare,
  prices: Prices,
) -> Bool {
  0 <= rooms <= offers.size and rooms < reachable.size and every i in 0..rooms {
    any later: Needs {
      are_needs_of(later, offers[i + 1..])
        and misses_nothing(reachable[i + 1], reachable[i], offers[i].tallies, later, spare, prices)
    }
  }
}

// With these other rooms, the total does as well as the choice.
spec fn matches(total: Tally, rest: [Tally], picks: [Tally], spare: Spare, prices: Prices) -> Bool {
  (
    exact_cost(
      total.full_need + full_need_of(rest),
      total.half_need + half_need_of(rest),
      spare,
      prices,
    ),
    total.rooms_pointing + pointing_of(rest),
    total.halves + halves_of(rest),
  ) <= score_of(picks, spare, prices)
}

spec fn is_outlook(each: Outlook, later: Needs, spare: Spare, prices: Prices) -> Bool {
  (full, half) = (each.total.full_need, each.total.half_need)
  each.cost == exact_cost(full + later.least.full, half + later.least.half, spare, prices)
    and each.at_risk.full
      == max(full + later.most.full - spare.full, 0) - max(full + later.least.full - spare.full, 0)
    and each.at_risk.half
      == max(half + later.most.half - spare.half, 0) - max(half + later.least.half - spare.half, 0)
}

// Of two totals, the one with less at risk never pays more for what the later rooms add.
proof fn winner_stands_in(a: Outlook, b: Outlook, later: Needs, spare: Spare, prices: Prices) {
  require is_outlook(a, later, spare, prices) and is_outlook(b, later, spare, prices) and a.beats(b)
  claim stands_in(a.total, b.total, later, spare, prices)
}

proof fn stands_in_for_more(
  a: Tally,
  b: Tally,
  more: Tally,
  later: Needs,
  spare: Spare,
  prices: Prices,
) {
  require stands_in(a, b, later, spare, prices) and is_at_most(b, more)
  claim stands_in(a, more, later, spare, prices)
}

proof fn as_good_as_any(
  kept: [Tally],
  totals: [Tally],
  earlier: [Tally],
  tallies: [Tally],
  later: Needs,
  spare: Spare,
  prices: Prices,
) {
  require are_within(earlier, max_squares) and are_within(tallies, max_squares)
  require loses_nothing(kept, totals, later, spare, prices)
  require every before in earlier {
    every tally in tallies { has_at_most(totals, before.plus(tally)) }
  }

  claim misses_nothing(kept, earlier, tallies, later, spare, prices)

  prove every before in earlier {
    every tally in tallies {
      any total in kept { stands_in(total, before.plus(tally), later, spare, prices) }
    }
  } by {
    sum = before.plus(tally)
    if totals.first_where(b => is_at_most(b, sum)) is some(b)
        and kept.first_where(a => stands_in(a, b, later, spare, prices)) is some(a) {
      stands_in_for_more(a, b, sum, later, spare, prices)
    }
  }
}

proof fn needs_fit(offers: [Offer]) {
  require every offer in offers {
    not offer.tallies.is_empty() and are_within(offer.tallies, offer.area)
  }

  claim 0
    <= offers.sum(offer => offer.needs().least.full)
    <= offers.sum(offer => offer.needs().most.full)
    <= area_of(offers)
  claim 0
    <= offers.sum(offer => offer.needs().least.half)
    <= offers.sum(offer => offer.needs().most.half)
    <= area_of(offers)

  if offers.size > 0 { needs_fit(offers[..offers.size - 1]) }
}

proof fn later_needs_allow(picks: [Tally], offers: [Offer], from: Int) {
  require is_choice(picks, offers) and 0 <= from <= offers.size
  claim offers[from..].sum(offer => offer.needs().least.full)
    <= full_need_of(picks[from..])
    <= offers[from..].sum(offer => offer.needs().most.full)
  claim offers[from..].sum(offer => offer.needs().least.half)
    <= half_need_of(picks[from..])
    <= offers[from..].sum(offer => offer.needs().most.half)
  decreases offers.size - from

  if from < offers.size { later_needs_allow(picks, offers, from + 1) }
}

proof fn choice_is_matched(
  picks: [Tally],
  reachable: [List<Tally>],
  offers: [Offer],
  rooms: Int,
  spare: Spare,
  prices: Prices,
) {
  require are_offers(offers) and is_choice(picks, offers) and 0 <= rooms <= offers.size
  require are_totals_for(reachable, offers)
  require keeps_best(reachable, offers, offers.size, spare, prices)
  claim any total in reachable[rooms] { matches(total, picks[rooms..], picks, spare, prices) }

  if rooms > 0 {
    last = rooms - 1
    rest = picks[rooms..]
    choice_is_matched(picks, reachable, offers, last, spare, prices)
    later_needs_allow(picks, offers, rooms)
    if reachable[last].first_where(total => matches(total, picks[last..], picks, spare, prices))
        is some(before) {
      prove offers[last].area <= area_of(offers)
      prove are_within([before, picks[last]], max_squares)
      sum = before.plus(picks[last])
      prove any later: Needs {
        allows(later, full_need_of(rest), half_need_of(rest))
          and any kept in reachable[rooms] { stands_in(kept, sum, later, spare, prices) }
      }

      prove matches(sum, rest, picks, spare, prices)
      prove every later: Needs {
        every kept in reachable[rooms] {
          if allows(later, full_need_of(rest), half_need_of(rest))
              and stands_in(kept, sum, later, spare, prices) {
            matches(kept, rest, picks, spare, prices)
          }
        }
      } by {
        unfold stands_in(kept, sum, later, spare, prices)
      }
    }
  }
}
