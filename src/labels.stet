// Puts a label on each mat that's to be laid: an existing mat's name, or the word for a new one.
part proofs/labels

import ./drawing { Labeled }
import ./layout { MatSize }
import ./plan { Inventory, Stock, has_distinct_names, new_mat, times_in }
import ./planner { Proposal }
import ./purchases { Order, Supplied, is_order_for, uses }

// What the owner relies on, who fetches each mat by its label.
pub spec fn can_be_fetched(rooms: [List<Labeled>], existing: Inventory) -> Bool {
  rooms.size == existing.own.size and every i, room in rooms {
    every each in room {
      each.label == new_mat
        or existing.own[i].of(each.mat.shape.size).has(each.label)
        or existing.stock.of(each.mat.shape.size).has(each.label)
    }
  }
}

pub spec fn has_no_name_twice(rooms: [List<Labeled>]) -> Bool {
  every i, room in rooms {
    every j, other in rooms {
      every a, first in room {
        every b, second in other {
          first.label != second.label or first.label == new_mat or (i == j and a == b)
        }
      }
    }
  }
}

// The harm that own lines are there to prevent: a mat in a room that it wasn't cut for.
pub spec fn keeps_own_mats_home(rooms: [List<Labeled>], existing: Inventory) -> Bool {
  every i, room in rooms {
    every j, own in existing.own {
      every each in room {
        i == j or not (own.full.has(each.label) or own.half.has(each.label))
      }
    }
  }
}

// In each room, the mats that are marked as new are those that the bill is for.
pub spec fn matches_bill(rooms: [List<Labeled>], order: Order) -> Bool {
  rooms.size == order.rooms.size and every i, room in rooms {
    every size: MatSize {
      room.count(each => each.mat.shape.size == size and each.label == new_mat)
        == order.rooms[i].bought.of(size)
    }
  }
}

fn label(supplied: Supplied, own: Stock, stock: Stock) -> Labeled {
  size = supplied.mat.shape.size
  Labeled {
    mat: supplied.mat,
    label: match supplied.source {
      :own(at) => own.of(size)[at]
      :stock(at) => stock.of(size)[at]
      :new => new_mat
    },
  }
}

pub fn by_room(proposal: Proposal, existing: Inventory) -> List<List<Labeled>> {
  proved require has_distinct_names(existing)
  proved require is_order_for(proposal.order, proposal.layouts, existing)
  claim result.size == proposal.layouts.size
  claim every i, room in result { room.map(each => each.mat) == proposal.layouts[i] }
  claim can_be_fetched(result, existing) and has_no_name_twice(result)
  claim keeps_own_mats_home(result, existing)
  claim matches_bill(result, proposal.order)

  rooms = List.filled_by(
    proposal.layouts.size,
    i => proposal.order.rooms[i].mats.map(each => label(each, existing.own[i], existing.stock)),
  )
  proof labels_are_sound(rooms, proposal.order, existing)
  rooms
}
