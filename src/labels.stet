// Puts a label on each mat that's to be drawn: an existing mat's name, or the word for a new one.
import ./drawing { Labeled }
import ./layout { MatSize }
import ./plan { Stock, has_distinct_names, new_mat }
import ./planner { Proposal, orders_its_mats }
import ./purchases { Order, Supplied }

// What the owner relies on, who fetches each mat by its label.
pub spec fn can_be_fetched(mats: [Labeled], stock: Stock) -> Bool {
  (every each in mats {
    each.label == new_mat or stock.of(each.mat.shape.size).has(each.label)
  })
    and every j in 0..mats.size {
      every i in 0..j { mats[i].label != mats[j].label or mats[j].label == new_mat }
    }
}

// The mats that are marked as new are those that the bill is for.
pub spec fn matches_bill(mats: [Labeled], order: Order) -> Bool {
  every size: MatSize {
    mats.count(each => each.mat.shape.size == size and each.label == new_mat)
      == order.bought.of(size)
  }
}

fn label(supplied: Supplied, stock: Stock) -> Labeled {
  names = stock.of(supplied.mat.shape.size)
  Labeled {
    mat: supplied.mat,
    label: if supplied.reused is some(at) { names[at] } else { new_mat },
  }
}

pub fn for_order(order: Order, stock: Stock) -> List<Labeled> {
  proved require has_distinct_names(stock) and purchases.is_from(order, stock)
  claim result.map(each => each.mat) == order.mats.map(each => each.mat)
  claim can_be_fetched(result, stock)
  claim matches_bill(result, order)

  order.mats.map(each => label(each, stock))
}

pub fn by_room(proposal: Proposal, stock: Stock) -> List<List<Labeled>> {
  proved require has_distinct_names(stock) and orders_its_mats(proposal, stock)
  claim result.size == proposal.layouts.size
  claim every i, room in result { room.map(each => each.mat) == proposal.layouts[i] }
  claim can_be_fetched(result.flat_map(room => room), stock)
  claim matches_bill(result.flat_map(room => room), proposal.order)

  labeled = for_order(proposal.order, stock)
  var rooms = List<List<Labeled>>(), first = 0
  for at, mats in proposal.layouts {
    invariant rooms.size == at and first == proposal.layouts[..at].flat_map(each => each).size
    invariant first <= labeled.size and rooms.flat_map(room => room) == labeled[..first]
    invariant every i, room in rooms { room.map(each => each.mat) == proposal.layouts[i] }

    rooms.push(copy labeled[first..first + mats.size])
    first += mats.size
  }

  rooms
}
