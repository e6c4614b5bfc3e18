type Few = Int where 0 <= it <= 9

// The numbers are unrelated, which is harder than any real room.
data Drawn { halves: Few, full_need: Few, half_need: Few }
data DrawnOffer { first: Drawn, others: List<Drawn> }

fn DrawnOffer.offer(self) -> Offer {
  tallies = ([@first] + @others.first_items(3)).map(each => Tally {
    halves: each.halves,
    full_need: each.full_need,
    half_need: each.half_need,
  })

  Offer { area: 9, tallies }
}

// Returns the (cost, halves) of a choice.
fn score(picks: [Tally], spare: Spare, prices: Prices) -> (Int, Int) {
  fulls_to_buy = max(picks.sum(each => each.full_need) - spare.full, 0)
  halves_to_buy = max(picks.sum(each => each.half_need) - spare.half, 0)
  (fulls_to_buy * prices.full + halves_to_buy * prices.half, picks.sum(each => each.halves))
}

test "no choice is cheaper, or as cheap with fewer halves" (
  drawn: List<DrawnOffer>,
  stock: BySize<Few>,
  market: BySize<Few>,
) {
  offers = drawn.first_items(5).map(each => each.offer())
  spare: Spare = BySize { full: 2 * stock.full, half: stock.half }
  prices: Prices = BySize { full: u32(market.full), half: u32(market.half) }
  var choices: List<List<Tally>> = [[]]
  for offer in offers {
    choices = choices.flat_map(picks => offer.tallies.map(each => picks + [each]))
  }

  picks = cheapest(offers, spare, prices)
  expect choices.has(picks)
  expect score(picks, spare, prices) == choices.map(each => score(each, spare, prices)).min()
}

test "of two totals with as many halves, the one that suits the stock wins" {
  (own_fulls, own_halves) = (
    [Tally { full_need: 1 }, Tally { halves: 4, half_need: 4 }],
    [Tally { full_need: 3 }, Tally { halves: 4, full_need: 1, half_need: 5 }],
  )
  offers = [Offer { area: 9, tallies: own_fulls }, Offer { area: 9, tallies: own_halves }]
  prices: Prices = BySize { full: 100, half: 70 }
  expect cheapest(offers, BySize { full: 3, half: 4 }, prices).map(each => each.halves) == [4, 0]
  expect cheapest(offers, BySize { full: 2, half: 5 }, prices).map(each => each.halves) == [0, 4]
}

test "a change stays only if undoing it would cost more" (
  pairs: List<(Drawn, Drawn)>,
  stock: BySize<Few>,
  market: BySize<Few>,
) {
  wanted = pairs.map(((a, _)) => Tally { full_need: a.full_need, half_need: a.half_need })
  picks = pairs.map(((_, b)) => Tally { full_need: b.full_need, half_need: b.half_need })
  spare: Spare = BySize { full: 4 * stock.full, half: 4 * stock.half }
  prices: Prices = BySize { full: u32(market.full), half: u32(market.half) }
  offers = List.filled_by(pairs.size, i => Offer { area: 9, tallies: [wanted[i], picks[i]] })
  kept = cheapest_near(wanted, offers, spare, prices)
  cost = score(kept, spare, prices).0
  expect cost == score(cheapest(offers, spare, prices), spare, prices).0
  expect kept == wanted or cost < score(wanted, spare, prices).0
  for i, first in wanted {
    if kept[i] == first { continue }
    undone = List.filled_by(kept.size, k => if k == i { first } else { kept[k] })
    expect kept[i] == picks[i] and cost < score(undone, spare, prices).0
  }
}
