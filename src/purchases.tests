import ./sketches { mats_of }

const prices: Prices = BySize { full: 100, half: 70 }

test "existing mats are used up before any is bought" {
  result = order(mats_of("<>o<>o<>"), BySize { full: ["A", "B"], half: ["h"] }, prices)
  expect result.mats.map(each => each.reused) == [some(0), some(0), some(1), none, none]
  expect result.bought == BySize { full: 1, half: 1 }
  expect result.cost == 170
}

test "a spare mat doesn't stand in for one of the other size" {
  expect order(mats_of("o"), BySize { full: ["A"], half: [] }, prices).cost == 70
  expect order(mats_of("^/v"), BySize { full: [], half: ["g", "h"] }, prices).cost == 100
}

test "no mats cost nothing" {
  expect order([], BySize { full: ["A"], half: [] }, prices).cost == 0
}
