import ./sketches { mats_of }

const prices: Prices = BySize { full: 100, half: 70 }

const nothing: Stock = BySize { full: [], half: [] }

fn order_from_stock(mats: Str, stock: Stock) -> Order {
  order([mats_of(mats)], Inventory { stock, own: [nothing] }, prices)
}

fn sources(room: RoomOrder) -> List<Source> { room.mats.map(each => each.source) }

test "existing mats are used up before any is bought" {
  result = order_from_stock("<>o<>o<>", BySize { full: ["A", "B"], half: ["h"] })
  expect sources(result.rooms[0]) == [:stock(0), :stock(0), :stock(1), :new, :new]
  expect result.bought == BySize { full: 1, half: 1 }
  expect result.cost == 170
}

test "a spare mat doesn't stand in for one of the other size" {
  expect order_from_stock("o", BySize { full: ["A"], half: [] }).cost == 70
  expect order_from_stock("^/v", BySize { full: [], half: ["g", "h"] }).cost == 100
}

test "no mats cost nothing" {
  expect order_from_stock("", BySize { full: ["A"], half: [] }).cost == 0
}

test "a room takes its own mats first, then what's left of the stock, and never another's" {
  existing = Inventory {
    stock: BySize { full: ["S1", "S2"], half: [] },
    own: [
      BySize { full: ["P1"], half: ["p1", "p2"] },
      nothing,
      BySize { full: ["U1", "U2"], half: [] },
    ],
  }

  result = order([mats_of("<>o<>"), mats_of("<>o<>"), mats_of("<>")], existing, prices)
  expect result.rooms.map(room => sources(room))
    == [[:own(0), :own(0), :stock(0)], [:stock(1), :new, :new], [:own(0)]]
  expect result.rooms.map(room => room.cost) == [0, 170, 0] and result.cost == 170
}
