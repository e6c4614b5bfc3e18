// Why the totals that are left out can never win.
part of tally

spec fn area_of(offers: [Offer]) -> Int { offers.sum(offer => offer.area) }

spec fn allows(needs: Needs, full: Int, half: Int) -> Bool {
  needs.least.full <= full <= needs.most.full and needs.least.half <= half <= needs.most.half
}

spec fn are_needs(needs: Needs, area: Int) -> Bool {
  0 <= needs.least.full <= needs.most.full <= area
    and 0 <= needs.least.half <= needs.most.half <= area
}

spec fn are_needs_of(needs: Needs, offers: [Offer]) -> Bool {
  needs.least.full == offers.sum(offer => offer.needs().least.full)
    and needs.least.half == offers.sum(offer => offer.needs().least.half)
    and needs.most.full == offers.sum(offer => offer.needs().most.full)
    and needs.most.half == offers.sum(offer => offer.needs().most.half)
}

spec fn is_sum(total: Tally, before: Tally, tally: Tally) -> Bool {
  total.penalty == before.penalty + tally.penalty
    and total.full_need == before.full_need + tally.full_need
    and total.half_need == before.half_need + tally.half_need
}

spec fn comes_from(total: Tally, earlier: [Tally], tallies: [Tally]) -> Bool {
  any before in earlier {
    any tally in tallies { is_sum(total, before, tally) }
  }
}

// Some tally is at most these three numbers.
spec fn has_at_most(tallies: [Tally], penalty: Int, full_need: Int, half_need: Int) -> Bool {
  any each in tallies {
    each.penalty <= penalty and each.full_need <= full_need and each.half_need <= half_need
  }
}

spec fn has_at_most_sum(totals: [Tally], before: Tally, tally: Tally) -> Bool {
  has_at_most(
    totals,
    before.penalty + tally.penalty,
    before.full_need + tally.full_need,
    before.half_need + tally.half_need,
  )
}

spec fn has_need_within(totals: [Tally], full_need: Int, half_need: Int) -> Bool {
  any each in totals { each.full_need <= full_need and each.half_need <= half_need }
}

spec fn is_filed(by_penalty: Map<Int, List<Tally>>, before: Tally, tally: Tally) -> Bool {
  by_penalty.get(before.penalty + tally.penalty) is some(totals)
    and has_need_within(
      totals,
      before.full_need + tally.full_need,
      before.half_need + tally.half_need,
    )
}

spec fn are_filed(recent: [Tally?], by_penalty: Map<Int, List<Tally>>) -> Bool {
  every seen in recent {
    if seen is some(total) { is_filed(by_penalty, total, Tally {}) }
  }
}

// The total does as well as these three numbers, if the later rooms need this many more mats.
spec fn does_as_well(
  total: Tally,
  penalty: Int,
  full: Int,
  half: Int,
  more_full: Int,
  more_half: Int,
  spare: Spare,
  prices: Prices,
) -> Bool {
  (
    exact_cost(total.full_need + more_full, total.half_need + more_half, spare, prices),
    total.penalty,
  ) <= (exact_cost(full + more_full, half + more_half, spare, prices), penalty)
}

// Whatever the later rooms need, some total that's kept does as well as any of the others.
spec fn loses_nothing(
  kept: [Tally],
  totals: [Tally],
  later: Needs,
  spare: Spare,
  prices: Prices,
) -> Bool {
  every each in totals {
    any total in kept {
      stands_in(total, each.penalty, each.full_need, each.half_need, later, spare, prices)
    }
  }
}

spec fn stands_in(
  total: Tally,
  penalty: Int,
  full: Int,
  half: Int,
  later: Needs,
  spare: Spare,
  prices: Prices,
) -> Bool {
  every more_full: Int {
    every more_half: Int {
      if allows(later, more_full, more_half) {
        does_as_well(total, penalty, full, half, more_full, more_half, spare, prices)
      }
    }
  }
}

spec fn is_thinning_of(kept: [Outlook], outlooks: [Outlook]) -> Bool {
  (every each in kept { outlooks.has(each) }) and every other in outlooks {
    any each in kept { each.beats(other) }
  }
}

spec fn misses_nothing(
  totals: [Tally],
  earlier: [Tally],
  tallies: [Tally],
  later: Needs,
  spare: Spare,
  prices: Prices,
) -> Bool {
  every before in earlier {
    every tally in tallies {
      any total in totals {
        stands_in(
          total,
          before.penalty + tally.penalty,
          before.full_need + tally.full_need,
          before.half_need + tally.half_need,
          later,
          spare,
          prices,
        )
      }
    }
  }
}

spec fn are_totals_for(reachable: [List<Tally>], offers: [Offer]) -> Bool {
  reachable.size == offers.size + 1
    and reachable[0] == [Tally {}]
    and (every totals in reachable { not totals.is_empty() and are_within(totals, max_squares) })
    and every i, offer in offers {
      every total in reachable[i + 1] { comes_from(total, reachable[i], offer.tallies) }
    }
}

spec fn keeps_best(
  reachable: [List<Tally>],
  offers: [Offer],
  rooms: Int,
  spare: Spare,
  prices: Prices,
) -> Bool {
  0 <= rooms <= offers.size and rooms < reachable.size and every i in 0..rooms {
    any later: Needs {
      are_needs_of(later, offers[i + 1..])
        and misses_nothing(reachable[i + 1], reachable[i], offers[i].tallies, later, spare, prices)
    }
  }
}

// With these other rooms, the total does as well as the choice.
spec fn matches(total: Tally, rest: [Tally], picks: [Tally], spare: Spare, prices: Prices) -> Bool {
  (
    exact_cost(
      total.full_need + full_need_of(rest),
      total.half_need + half_need_of(rest),
      spare,
      prices,
    ),
    total.penalty + penalty_of(rest),
  ) <= (bill(picks, spare, prices), penalty_of(picks))
}

proof fn needs_fit(offers: [Offer]) {
  require are_offers(offers)
  claim every needs: Needs {
    if are_needs_of(needs, offers) { are_needs(needs, max_squares) }
  }
}

proof fn choice_is_matched(
  picks: [Tally],
  reachable: [List<Tally>],
  offers: [Offer],
  rooms: Int,
  spare: Spare,
  prices: Prices,
) {
  require are_offers(offers) and is_choice(picks, offers) and 0 <= rooms <= offers.size
  require keeps_best(reachable, offers, offers.size, spare, prices) and reachable[0] == [Tally {}]
  claim any total in reachable[rooms] { matches(total, picks[rooms..], picks, spare, prices) }

  if rooms > 0 {
    choice_is_matched(picks, reachable, offers, rooms - 1, spare, prices)
  }
}
