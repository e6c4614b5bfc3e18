// Keeps a plan to a size that fits in memory. That's settled from the plan's numbers alone, before
// any room is gridded.
import ./drawing
import ./layout { Measure, max_squares }
import ./plan { Mistake, Plan, Rectangle, Room }

fn parts_of(room: Room) -> List<Rectangle> { room.floors + room.alcoves + room.hearths }

// The squares of the smallest rectangle that holds the room. An Int can't always count them.
fn bounding_squares(room: Room) -> i128 {
  parts = parts_of(room)
  left = parts.map(part => part.x).min() else return 0
  top = parts.map(part => part.y).min() else return 0
  right = parts.map(part => part.x + part.width).max() else return 0
  bottom = parts.map(part => part.y + part.depth).max() else return 0
  i128(right - left) * i128(bottom - top)
}

// A long name widens every square of a drawing, which leaves room for fewer of them.
fn allowed_squares(inn: Plan) -> Int {
  own_names = inn.existing.own.flat_map(own => own.full + own.half)
  columns = drawing.square_columns(inn.existing.stock.full + inn.existing.stock.half + own_names)
  max_squares * drawing.min_square_columns / columns
}

// Returns the room that takes the plan past its limit, if one does.
fn first_too_many(rooms: [Room], allowed: Int) -> read Room? {
  var total: i128 = 0
  for room in rooms {
    total += bounding_squares(room)
    if total > allowed { return room }
  }

  none
}

// Takes the (start, length) of each part along one axis. Maps each start to where it would be if no
// gap between the parts were more than one square wide.
fn closed_up_starts(spans: [(Measure, Measure)]) -> Map<Measure, Measure> {
  var starts = Map<Measure, Measure>(), end = 0, removed = 0
  for (start, length) in spans.sorted() {
    removed += max(start - end - 1, 0)
    end = max(end, start + length)
    starts[start] = start - removed
  }

  starts
}

// Narrows each empty strip that crosses the whole room to one square. No mat or corner reaches over
// such a strip, so the room has the same layouts as before.
fn close_up(room: Room) -> Room {
  xs = closed_up_starts(parts_of(room).map(part => (part.x, part.width)))
  ys = closed_up_starts(parts_of(room).map(part => (part.y, part.depth)))
  var closed = Room {
    name: room.name,
    floors: moved(room.floors, xs, ys),
    alcoves: moved(room.alcoves, xs, ys),
    hearths: moved(room.hearths, xs, ys),
  }

  closed.is_to_scale = bounding_squares(closed) == bounding_squares(room)
  closed
}

fn moved(
  parts: [Rectangle],
  xs: Map<Measure, Measure>,
  ys: Map<Measure, Measure>,
) -> List<Rectangle> {
  parts.map(part => Rectangle { ..part, x: xs[part.x], y: ys[part.y] })
}

// Returns the rooms as they are if they fit, and otherwise closed up. Fails if even those don't.
pub fn fit(inn: Plan) -> List<Room> {
  allowed = allowed_squares(inn)
  if first_too_many(inn.rooms, allowed) is none { return inn.rooms }

  closed = inn.rooms.map(room => close_up(room))
  room = first_too_many(closed, allowed) else return closed
  cause = if allowed < max_squares { " with mats' names that long" } else { "" }
  fail Mistake {
    message: "room {room.name} takes the plan past {allowed.with_commas()} squares, "
      + "which is the most that can be drawn{cause}",
  }
}
