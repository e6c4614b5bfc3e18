type Few = Int where 0 <= it <= 9

// The numbers are unrelated, which is harder than any real room.
data Drawn { points: Bool, halves: Few, full_need: Few, half_need: Few }
data DrawnOffer { first: Drawn, others: List<Drawn> }

fn DrawnOffer.offer(self) -> Offer {
  tallies = ([@first] + @others.first_items(3)).map(each => Tally {
    rooms_pointing: if each.points { 1 } else { 0 },
    halves: i32(each.halves),
    full_need: i32(each.full_need),
    half_need: i32(each.half_need),
  })

  Offer { area: 9, tallies }
}

// Returns the (cost, rooms that point, halves) of a choice.
fn score(picks: [Tally], spare: Spare, prices: Prices) -> (Int, Int, Int) {
  fulls_to_buy = max(picks.sum(each => each.full_need) - spare.full, 0)
  halves_to_buy = max(picks.sum(each => each.half_need) - spare.half, 0)
  cost = fulls_to_buy * prices.full + halves_to_buy * prices.half
  (cost, picks.sum(each => each.rooms_pointing), picks.sum(each => each.halves))
}

test "no choice is cheaper, or as cheap with fewer rooms that point, or then fewer halves" (
  drawn: List<DrawnOffer>,
  stock: BySize<Few>,
  market: BySize<Few>,
) {
  offers = drawn.first_items(5).map(each => each.offer())
  spare: Spare = BySize { full: 2 * stock.full, half: stock.half }
  prices: Prices = BySize { full: u32(market.full), half: u32(market.half) }
  var choices: List<List<Tally>> = [[]]
  for offer in offers {
    choices = choices.flat_map(picks => offer.tallies.map(each => picks + [each]))
  }

  picks = cheapest(offers, spare, prices)
  expect choices.has(picks)
  expect score(picks, spare, prices) == choices.map(each => score(each, spare, prices)).min()
}

test "of two totals with the same penalty, the one that suits the stock wins" {
  (own_fulls, own_halves) = (
    [Tally { full_need: 1 }, Tally { halves: 4, half_need: 4 }],
    [Tally { full_need: 3 }, Tally { halves: 4, full_need: 1, half_need: 5 }],
  )
  offers = [Offer { area: 9, tallies: own_fulls }, Offer { area: 9, tallies: own_halves }]
  prices: Prices = BySize { full: 100, half: 70 }
  expect cheapest(offers, BySize { full: 3, half: 4 }, prices).map(each => each.halves) == [4, 0]
  expect cheapest(offers, BySize { full: 2, half: 5 }, prices).map(each => each.halves) == [0, 4]
}
