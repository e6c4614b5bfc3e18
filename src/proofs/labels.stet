// Why different existing mats have different labels.
part of labels

proof fn two_of_sum<T: Exact>(xs: [T], f: fn(T) -> Int, i: Int, j: Int) {
  require 0 <= i < xs.size and 0 <= j < xs.size and every x in xs { f(x) >= 0 }
  claim xs.sum(f) >= f(xs[i]) + if i == j { 0 } else { f(xs[j]) }
}

proof fn is_listed_once(existing: Inventory, i: Int, j: Int, name: Text) {
  require has_distinct_names(existing) and 0 <= i < existing.own.size and 0 <= j < existing.own.size
  claim times_in(existing.stock, name)
      + times_in(existing.own[i], name)
      + (if i == j { 0 } else { times_in(existing.own[j], name) })
    <= Int(name != new_mat)
}

// The mat is one that room i may have, and this is its label.
spec fn is_called(mat: Supplied, name: Text, existing: Inventory, i: Int) -> Bool {
  0 <= i < existing.own.size and match mat.source {
    :own(at) => existing.own[i].of(mat.mat.shape.size).get(at) == name
    :stock(at) => existing.stock.of(mat.mat.shape.size).get(at) == name
    :new => name == new_mat
  }
}

proof fn name_tells_source(
  first: Supplied,
  i: Int,
  second: Supplied,
  j: Int,
  name: Text,
  existing: Inventory,
) {
  require has_distinct_names(existing)
    and is_called(first, name, existing, i)
    and is_called(second, name, existing, j)
  claim (first.source == :new) == (name == new_mat) and first.source == second.source
  claim name == new_mat or first.mat.shape.size == second.mat.shape.size
  claim if first.source is :own(_) { i == j }

  is_listed_once(existing, i, j, name)
}

spec fn are_labels_for(rooms: [List<Labeled>], order: Order, existing: Inventory) -> Bool {
  rooms.size == order.rooms.size == existing.own.size and every i, room in rooms {
    room.size == order.rooms[i].mats.size and every at, each in room {
      each.mat == order.rooms[i].mats[at].mat
        and is_called(order.rooms[i].mats[at], each.label, existing, i)
    }
  }
}

proof fn same_name_same_place(
  rooms: [List<Labeled>],
  order: Order,
  existing: Inventory,
  i: Int,
  a: Int,
  j: Int,
  b: Int,
) {
  require has_distinct_names(existing) and are_labels_for(rooms, order, existing)
  require 0 <= i < rooms.size
    and 0 <= a < rooms[i].size
    and 0 <= j < rooms.size
    and 0 <= b < rooms[j].size
  require rooms[i][a].label == rooms[j][b].label and rooms[i][a].label != new_mat
  claim i == j and a == b

  (first, second) = (order.rooms[i].mats[a], order.rooms[j].mats[b])
  (size, source) = (first.mat.shape.size, first.source)
  name_tells_source(first, i, second, j, rooms[i][a].label, existing)
  two_of_sum(order.rooms, room => uses(room.mats, size, source), i, j)
}

proof fn counts_agree(room: [Labeled], mats: [Supplied], size: MatSize) {
  require room.size == mats.size and every at, each in room {
    each.mat == mats[at].mat and (each.label == new_mat) == (mats[at].source == :new)
  }

  claim room.count(each => each.mat.shape.size == size and each.label == new_mat)
    == uses(mats, size, :new)

  if room.size > 0 {
    counts_agree(room[..room.size - 1], mats[..room.size - 1], size)
  }
}

proof fn labels_are_sound(rooms: [List<Labeled>], order: Order, existing: Inventory) {
  require has_distinct_names(existing) and are_labels_for(rooms, order, existing)
  claim has_no_name_twice(rooms)
    and keeps_own_mats_home(rooms, existing)
    and matches_bill(rooms, order)

  prove every i, room in rooms {
    every j, other in rooms {
      every a, first in room {
        every b, second in other {
          if first.label == second.label and first.label != new_mat { i == j and a == b }
        }
      }
    }
  } by {
    same_name_same_place(rooms, order, existing, i, a, j, b)
  }

  prove every i, room in rooms {
    every j, own in existing.own {
      every each in room { i == j or times_in(own, each.label) == 0 }
    }
  } by {
    is_listed_once(existing, i, j, each.label)
  }

  prove every i, room in rooms {
    every at, each in room {
      (each.label == new_mat) == (order.rooms[i].mats[at].source == :new)
    }
  } by {
    is_listed_once(existing, i, i, new_mat)
  }

  prove every i, room in rooms {
    every size: MatSize {
      room.count(each => each.mat.shape.size == size and each.label == new_mat)
        == uses(order.rooms[i].mats, size, :new)
    }
  } by {
    counts_agree(room, order.rooms[i].mats, size)
  }
}
