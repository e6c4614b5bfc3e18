// Works out which existing mats a job reuses, and what has to be bought.
import ./layout { Mat, MatSize }
import ./plan { BySize, Inventory, Prices, Stock }

// An existing mat is given by its position among those of its size, in its room's own or the stock.
pub type Source = own(Size) | stock(Size) | new

pub data Supplied { mat: Mat, source: Source }

pub data RoomOrder { mats: List<Supplied>, bought: BySize<Size>, cost: Int }

pub type Order {
  pub readonly rooms: List<RoomOrder>,
  pub readonly bought: BySize<Size>,
  pub readonly cost: Int,
}
  // No existing mat is reused twice.
  claim every size: MatSize {
    every at: Size {
      uses_in(@rooms, size, :stock(at)) <= 1
        and every room in @rooms { uses(room.mats, size, :own(at)) <= 1 }
    }
  }

  claim every size: MatSize {
    @bought.of(size) == uses_in(@rooms, size, :new)
      and every room in @rooms { room.bought.of(size) == uses(room.mats, size, :new) }
  }

  claim @cost == @rooms.sum(room => room.cost)

pub spec fn uses(mats: [Supplied], size: MatSize, source: Source) -> Int {
  mats.count(each => each.mat.shape.size == size and each.source == source)
}

pub spec fn uses_in(rooms: [RoomOrder], size: MatSize, source: Source) -> Int {
  rooms.sum(room => uses(room.mats, size, source))
}

// If the mat is reused, it's one that the room or the stock has.
spec fn is_at_hand(each: Supplied, own: Stock, stock: Stock) -> Bool {
  match each.source {
    :own(at) => at < own.of(each.mat.shape.size).size
    :stock(at) => at < stock.of(each.mat.shape.size).size
    :new => true
  }
}

pub spec fn is_from(room: RoomOrder, own: Stock, stock: Stock) -> Bool {
  every each in room.mats { is_at_hand(each, own, stock) }
}

// The order has just these mats, room by room, and reuses only what each room may have.
pub spec fn is_order_for(order: Order, layouts: [List<Mat>], existing: Inventory) -> Bool {
  order.rooms.size == layouts.size == existing.own.size and every i, room in order.rooms {
    room.mats.map(each => each.mat) == layouts[i] and is_from(room, existing.own[i], existing.stock)
  }
}

// A room buys a mat only if all of its own of that size are laid, and all of the stock's.
pub spec fn wastes_nothing(order: Order, existing: Inventory) -> Bool {
  order.rooms.size == existing.own.size and every i, room in order.rooms {
    every size: MatSize {
      if room.bought.of(size) > 0 {
        (every at in 0..existing.own[i].of(size).size { uses(room.mats, size, :own(at)) == 1 })
          and every at in 0..existing.stock.of(size).size {
            uses_in(order.rooms, size, :stock(at)) == 1
          }
      }
    }
  }
}

// The places of this size that a room's own mats can't fill.
pub spec fn need(mats: [Mat], own: Stock, size: MatSize) -> Int {
  max(mats.count(mat => mat.shape.size == size) - own.of(size).size, 0)
}

// The same, added up over the first so many rooms.
pub spec fn total_need(layouts: [List<Mat>], own: [Stock], size: MatSize, rooms: Int) -> Int {
  claim result >= 0

  if not (0 < rooms <= min(layouts.size, own.size)) { return 0 }
  total_need(layouts, own, size, rooms - 1) + need(layouts[rooms - 1], own[rooms - 1], size)
}

spec fn shortfall(layouts: [List<Mat>], existing: Inventory, size: MatSize) -> Int {
  max(total_need(layouts, existing.own, size, layouts.size) - existing.stock.of(size).size, 0)
}

// What it costs to buy just the mats that neither their rooms nor the stock can supply.
pub spec fn price_of(layouts: [List<Mat>], existing: Inventory, prices: Prices) -> Int {
  shortfall(layouts, existing, :full) * prices.full
    + shortfall(layouts, existing, :half) * prices.half
}

spec fn kept_of(mats: [Mat], own: Stock, size: MatSize) -> Int {
  min(mats.count(mat => mat.shape.size == size), own.of(size).size)
}

// Of this size, the room has its first `kept` own mats and the stock's `from..to`, once each.
spec fn is_shared_out(
  mats: [Supplied],
  size: MatSize,
  kept: Int,
  from: Int,
  to: Int,
  bought: Int,
) -> Bool {
  uses(mats, size, :new) == bought and every at: Size {
    uses(mats, size, :own(at)) == Int(at < kept)
      and uses(mats, size, :stock(at)) == Int(from <= at < to)
  }
}

// `taken` counts the stock mats that have been handed out, to this room and those before it.
fn order_room(
  mats: [Mat],
  own: Stock,
  stock: Stock,
  prices: Prices,
  edit taken: BySize<Size>,
) -> RoomOrder {
  proved require mats.size <= layout.max_squares
  proved require every size: MatSize { taken.of(size) <= stock.of(size).size }
  claim never panics
  claim result.mats.map(each => each.mat) == mats and is_from(result, own, stock)
  claim every size: MatSize {
    is_shared_out(
      result.mats,
      size,
      kept_of(mats, own, size),
      (old taken).of(size),
      taken.of(size),
      result.bought.of(size),
    )
  }

  claim every size: MatSize {
    taken.of(size) == min((old taken).of(size) + need(mats, own, size), stock.of(size).size)
      and taken.of(size) + result.bought.of(size) == (old taken).of(size) + need(mats, own, size)
  }

  claim result.bought.full + result.bought.half <= mats.size
  claim result.cost == result.bought.full * prices.full + result.bought.half * prices.half

  var supplied = List<Supplied>()
  var kept = BySize<Size> { full: 0, half: 0 }, bought = BySize<Size> { full: 0, half: 0 }
  for at, mat in mats {
    invariant every size: MatSize {
      is_shared_out(
        supplied,
        size,
        kept.of(size),
        (old taken).of(size),
        taken.of(size),
        bought.of(size),
      )
    }

    invariant every size: MatSize {
      kept.of(size) == kept_of(mats[..at], own, size)
        and taken.of(size)
          == min((old taken).of(size) + need(mats[..at], own, size), stock.of(size).size)
        and taken.of(size) + bought.of(size) == (old taken).of(size) + need(mats[..at], own, size)
    }

    invariant bought.full + bought.half <= at

    size = mat.shape.size
    if kept.of(size) < own.of(size).size {
      supplied.push(Supplied { mat, source: :own(kept.of(size)) })
      kept.of(size) += 1
    } else if taken.of(size) < stock.of(size).size {
      supplied.push(Supplied { mat, source: :stock(taken.of(size)) })
      taken.of(size) += 1
    } else {
      supplied.push(Supplied { mat, source: :new })
      bought.of(size) += 1
    }
  }

  RoomOrder { mats: supplied, bought, cost: bought.full * prices.full + bought.half * prices.half }
}

// Hands out each room's own mats and then the stock, in the order they're listed, and buys the
// rest.
pub fn order(layouts: [List<Mat>], existing: Inventory, prices: Prices) -> Order {
  require layouts.size == existing.own.size
  require layouts.sum(mats => mats.size) <= layout.max_squares
  claim never panics
  claim is_order_for(result, layouts, existing) and wastes_nothing(result, existing)
  claim every size: MatSize { result.bought.of(size) == shortfall(layouts, existing, size) }
  claim every room in result.rooms {
    room.cost == room.bought.full * prices.full + room.bought.half * prices.half
  }

  claim result.cost == result.bought.full * prices.full + result.bought.half * prices.half
  claim result.cost == price_of(layouts, existing, prices)

  var rooms = List<RoomOrder>()
  var taken = BySize<Size> { full: 0, half: 0 }, bought = BySize<Size> { full: 0, half: 0 }
  for i, mats in layouts {
    invariant rooms.size == i and every k, room in rooms {
      room.mats.map(each => each.mat) == layouts[k]
        and is_from(room, existing.own[k], existing.stock)
        and room.cost == room.bought.full * prices.full + room.bought.half * prices.half
    }

    invariant every size: MatSize {
      taken.of(size)
          == min(total_need(layouts, existing.own, size, i), existing.stock.of(size).size)
        and taken.of(size) + bought.of(size) == total_need(layouts, existing.own, size, i)
        and bought.of(size) == uses_in(rooms, size, :new)
    }

    invariant every size: MatSize {
      every at: Size { uses_in(rooms, size, :stock(at)) == Int(at < taken.of(size)) }
    }

    invariant every k, room in rooms {
      every size: MatSize {
        room.bought.of(size) == uses(room.mats, size, :new) <= bought.of(size)
          and (room.bought.of(size) == 0
            or kept_of(layouts[k], existing.own[k], size) == existing.own[k].of(size).size)
          and every at: Size {
            uses(room.mats, size, :own(at)) == Int(at < kept_of(layouts[k], existing.own[k], size))
          }
      }
    }

    invariant bought.full + bought.half <= layouts[..i].sum(each => each.size)

    prove layouts[..i + 1].sum(each => each.size) <= layouts.sum(each => each.size)
    room = order_room(mats, existing.own[i], existing.stock, prices, edit taken)
    bought.full += room.bought.full
    bought.half += room.bought.half
    rooms.push(room)
  }

  Order { rooms, bought, cost: bought.full * prices.full + bought.half * prices.half }
}
