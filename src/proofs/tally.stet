// Why the totals that are left out can never win.
part of tally

spec fn area_of(offers: [Offer]) -> Int { offers.sum(offer => offer.area) }

spec fn later_need_of(offers: [Offer]) -> Int { offers.sum(offer => offer.most_full_need()) }

spec fn is_sum(total: Tally, before: Tally, tally: Tally) -> Bool {
  total.penalty == before.penalty + tally.penalty
    and total.full_need == before.full_need + tally.full_need
    and total.half_need == before.half_need + tally.half_need
}

spec fn comes_from(total: Tally, earlier: [Tally], tallies: [Tally]) -> Bool {
  any before in earlier {
    any tally in tallies { is_sum(total, before, tally) }
  }
}

// Some tally is at most these three numbers.
spec fn has_at_most(tallies: [Tally], penalty: Int, full_need: Int, half_need: Int) -> Bool {
  any each in tallies {
    each.penalty <= penalty and each.full_need <= full_need and each.half_need <= half_need
  }
}

spec fn has_at_most_sum(totals: [Tally], before: Tally, tally: Tally) -> Bool {
  has_at_most(
    totals,
    before.penalty + tally.penalty,
    before.full_need + tally.full_need,
    before.half_need + tally.half_need,
  )
}

spec fn has_need_within(totals: [Tally], full_need: Int, half_need: Int) -> Bool {
  any each in totals { each.full_need <= full_need and each.half_need <= half_need }
}

spec fn is_filed(by_penalty: Map<Int, List<Tally>>, before: Tally, tally: Tally) -> Bool {
  by_penalty.get(before.penalty + tally.penalty) is some(totals)
    and has_need_within(
      totals,
      before.full_need + tally.full_need,
      before.half_need + tally.half_need,
    )
}

spec fn are_filed(recent: [Tally?], by_penalty: Map<Int, List<Tally>>) -> Bool {
  every seen in recent {
    if seen is some(total) { is_filed(by_penalty, total, Tally {}) }
  }
}

// Some total is as good as these three numbers, if the later rooms need this many full mats.
spec fn has_as_good(
  totals: [Tally],
  penalty: Int,
  full_need: Int,
  half_need: Int,
  later_need: Int,
  spare: Spare,
  prices: Prices,
) -> Bool {
  any each in totals {
    each.penalty <= penalty
      and each.half_need <= half_need
      and exact_cost(each.full_need + later_need, each.half_need, spare, prices)
        <= exact_cost(full_need + later_need, half_need, spare, prices)
  }
}

spec fn misses_nothing(
  totals: [Tally],
  earlier: [Tally],
  tallies: [Tally],
  later_need: Int,
  spare: Spare,
  prices: Prices,
) -> Bool {
  every before in earlier {
    every tally in tallies {
      has_as_good(
        totals,
        before.penalty + tally.penalty,
        before.full_need + tally.full_need,
        before.half_need + tally.half_need,
        later_need,
        spare,
        prices,
      )
    }
  }
}

spec fn are_totals_for(reachable: [List<Tally>], offers: [Offer]) -> Bool {
  reachable.size == offers.size + 1
    and reachable[0] == [Tally {}]
    and (every totals in reachable { not totals.is_empty() and are_within(totals, max_squares) })
    and every i, offer in offers {
      every total in reachable[i + 1] { comes_from(total, reachable[i], offer.tallies) }
    }
}

spec fn keeps_best(
  reachable: [List<Tally>],
  offers: [Offer],
  rooms: Int,
  spare: Spare,
  prices: Prices,
) -> Bool {
  0 <= rooms <= offers.size and rooms < reachable.size and every i in 0..rooms {
    misses_nothing(
      reachable[i + 1],
      reachable[i],
      offers[i].tallies,
      later_need_of(offers[i + 1..]),
      spare,
      prices,
    )
  }
}

// With these other rooms, the total is no dearer than the choice, and its penalty is no higher.
spec fn matches(total: Tally, rest: [Tally], picks: [Tally], spare: Spare, prices: Prices) -> Bool {
  total.penalty + penalty_of(rest) <= penalty_of(picks)
    and exact_cost(
      total.full_need + full_need_of(rest),
      total.half_need + half_need_of(rest),
      spare,
      prices,
    ) <= bill(picks, spare, prices)
}

// A total with fewer halves only gains if the later rooms need fewer full mats, or more halves.
proof fn stays_cheaper(
  kept: Tally,
  full: Int,
  half: Int,
  later_need: Int,
  rest_full: Int,
  rest_half: Int,
  spare: Spare,
  prices: Prices,
) {
  require kept.half_need <= half and rest_full <= later_need and rest_half >= 0
  require exact_cost(kept.full_need + later_need, kept.half_need, spare, prices)
    <= exact_cost(full + later_need, half, spare, prices)
  claim exact_cost(kept.full_need + rest_full, kept.half_need + rest_half, spare, prices)
    <= exact_cost(full + rest_full, half + rest_half, spare, prices)
}

proof fn as_good_as_any(
  kept: [Tally],
  totals: [Tally],
  later_need: Int,
  spare: Spare,
  prices: Prices,
) {
  require every each in totals {
    has_as_good(kept, each.penalty, each.full_need, each.half_need, later_need, spare, prices)
  }

  claim every before: Tally {
    every tally: Tally {
      if has_at_most_sum(totals, before, tally) {
        has_as_good(
          kept,
          before.penalty + tally.penalty,
          before.full_need + tally.full_need,
          before.half_need + tally.half_need,
          later_need,
          spare,
          prices,
        )
      }
    }
  }
}

proof fn later_need_fits(offers: [Offer]) {
  require are_offers(offers)
  claim 0 <= later_need_of(offers) <= max_squares
}

proof fn later_need_is_most(picks: [Tally], offers: [Offer], from: Int) {
  require are_offers(offers) and is_choice(picks, offers) and 0 <= from <= offers.size
  claim full_need_of(picks[from..]) <= later_need_of(offers[from..])
    and half_need_of(picks[from..]) >= 0
  decreases offers.size - from

  if from < offers.size { later_need_is_most(picks, offers, from + 1) }
}

proof fn choice_is_matched(
  picks: [Tally],
  reachable: [List<Tally>],
  offers: [Offer],
  rooms: Int,
  spare: Spare,
  prices: Prices,
) {
  require are_offers(offers) and is_choice(picks, offers) and 0 <= rooms <= offers.size
  require keeps_best(reachable, offers, offers.size, spare, prices) and reachable[0] == [Tally {}]
  claim any total in reachable[rooms] { matches(total, picks[rooms..], picks, spare, prices) }

  if rooms > 0 {
    last = rooms - 1
    (rest, later_need) = (picks[rooms..], later_need_of(offers[rooms..]))
    choice_is_matched(picks, reachable, offers, last, spare, prices)
    later_need_is_most(picks, offers, rooms)
    if reachable[last].first_where(total => matches(total, picks[last..], picks, spare, prices))
        is some(before) {
      penalty = before.penalty + picks[last].penalty
      (full, half) =
        (before.full_need + picks[last].full_need, before.half_need + picks[last].half_need)
      prove has_as_good(reachable[rooms], penalty, full, half, later_need, spare, prices)
      prove every kept in reachable[rooms] {
        if kept.penalty <= penalty
            and kept.half_need <= half
            and exact_cost(kept.full_need + later_need, kept.half_need, spare, prices)
              <= exact_cost(full + later_need, half, spare, prices) {
          matches(kept, rest, picks, spare, prices)
        }
      } by {
        stays_cheaper(
          kept,
          full,
          half,
          later_need,
          full_need_of(rest),
          half_need_of(rest),
          spare,
          prices,
        )
      }
    }
  }
}
