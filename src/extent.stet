// Keeps a plan to a size that fits in memory. That's settled from the plan's numbers alone, before
// any room is gridded.
import ./drawing
import ./layout { max_squares }
import ./plan { Mistake, Plan, Room }

// The squares of the smallest rectangle that holds the room. An Int can't always count them.
fn bounding_squares(room: Room) -> i128 {
  parts = room.floors + room.alcoves + room.hearths
  left = parts.map(part => part.x).min() else return 0
  top = parts.map(part => part.y).min() else return 0
  right = parts.map(part => part.x + part.width).max() else return 0
  bottom = parts.map(part => part.y + part.depth).max() else return 0
  i128(right - left) * i128(bottom - top)
}

// A long name widens every square of a drawing, which leaves room for fewer of them.
fn allowed_squares(inn: Plan) -> Int {
  columns = drawing.square_columns(inn.stock.full + inn.stock.half)
  max_squares * drawing.min_square_columns / columns
}

// Returns the room that takes the plan past its limit, if one does.
fn first_too_many(rooms: [Room], allowed: Int) -> read Room? {
  var total: i128 = 0
  for room in rooms {
    total += bounding_squares(room)
    if total > allowed { return room }
  }

  none
}

pub fn check(inn: Plan) {
  allowed = allowed_squares(inn)
  room = first_too_many(inn.rooms, allowed) else return
  cause = if allowed < max_squares { " with mats' names that long" } else { "" }
  fail Mistake {
    message: "room {room.name} takes the plan past {allowed.with_commas()} squares, "
      + "which is the most that can be drawn{cause}",
  }
}
