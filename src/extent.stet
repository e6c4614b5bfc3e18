// Keeps a plan to a size that fits in memory. That's settled from the plan's numbers alone, before
// any room is gridded.
import ./drawing
import ./layout { Measure, Point, max_squares }
import ./plan { Mistake, Plan, Rectangle, Room }

fn parts_of(room: Room) -> List<Rectangle> { room.floors + room.alcoves + room.hearths }

// The squares of the smallest rectangle that holds the room. An Int can't always count them.
fn bounding_squares(room: Room) -> i128 {
  parts = parts_of(room)
  left = parts.map(part => part.x).min() else return 0
  top = parts.map(part => part.y).min() else return 0
  right = parts.map(part => part.x + part.width).max() else return 0
  bottom = parts.map(part => part.y + part.depth).max() else return 0
  i128(right - left) * i128(bottom - top)
}

// A long name widens every square of a drawing, which leaves room for fewer of them.
fn allowed_squares(inn: Plan) -> Int {
  own_names = inn.existing.own.flat_map(own => own.full + own.half)
  columns = drawing.square_columns(inn.existing.stock.full + inn.existing.stock.half + own_names)
  max_squares * drawing.min_square_columns / columns
}

// Returns the room that takes the plan past its limit, if one does.
fn first_too_many(rooms: [Room], allowed: Int) -> read Room? {
  var total: i128 = 0
  for room in rooms {
    total += bounding_squares(room)
    if total > allowed { return room }
  }

  none
}

// Takes the (start, length) of each part along one axis. Maps each start to where it would be if no
// gap between the parts were more than one square wide.
fn closed_up_starts(spans: [(Measure, Measure)]) -> Map<Measure, Measure> {
  var starts = Map<Measure, Measure>(), end = 0, removed = 0
  for (start, length) in spans.sorted() {
    removed += max(start - end - 1, 0)
    end = max(end, start + length)
    starts[start] = start - removed
  }

  starts
}

// Narrows each empty strip that crosses the whole room to one square. No mat or corner reaches over
// such a strip, so the room has the same layouts as before.
fn close_up(room: Room) -> Room {
  xs = closed_up_starts(parts_of(room).map(part => (part.x, part.width)))
  ys = closed_up_starts(parts_of(room).map(part => (part.y, part.depth)))
  var closed = Room {
    name: room.name,
    floors: moved(room.floors, xs, ys),
    alcoves: moved(room.alcoves, xs, ys),
    hearths: moved(room.hearths, xs, ys),
  }

  closed.is_to_scale = bounding_squares(closed) == bounding_squares(room)
  closed
}

fn moved(
  parts: [Rectangle],
  xs: Map<Measure, Measure>,
  ys: Map<Measure, Measure>,
) -> List<Rectangle> {
  parts.map(part => Rectangle { ..part, x: xs[part.x], y: ys[part.y] })
}

// Returns the rooms as they are if they fit, and otherwise closed up. Fails if even those don't.
pub fn fit(inn: Plan) -> List<Room> {
  allowed = allowed_squares(inn)
  if first_too_many(inn.rooms, allowed) is none { return inn.rooms }

  closed = inn.rooms.map(room => close_up(room))
  room = first_too_many(closed, allowed) else return closed
  cause = if allowed < max_squares { " with mats' names that long" } else { "" }
  fail Mistake {
    message: "room {room.name} takes the plan past {allowed.with_commas()} squares, "
      + "which is the most that can be drawn{cause}",
  }
}

// Where a part of a room starts along one axis.
data Start { in_grid: Int, in_plan: Int }

// Takes each part's start as it was written, and as it was gridded. A grid begins at the first one.
fn starts_along(written: [Measure], fitted: [Measure]) -> List<Start> {
  first = fitted.min() else panic("every room has a floor")
  List
    .filled_by(written.size, i => Start { in_grid: fitted[i] - first, in_plan: written[i] })
    .sorted_by(start => start.in_grid)
}

// Only gaps are closed up, and each ends at a start, so a square has moved with the last one.
fn plan_position(starts: [Start], in_grid: Int) -> Int {
  start = starts[starts.partition_point(each => each.in_grid <= in_grid) - 1]
  start.in_plan + (in_grid - start.in_grid)
}

// Leads from the floor squares of a room's grid back to the numbers in the plan.
pub type Placement { xs: List<Start>, ys: List<Start> }

// `fitted` is what `fit` made of the room.
pub fn Placement.new(written: Room, fitted: Room) -> Placement {
  (before, after) = (parts_of(written), parts_of(fitted))
  Placement {
    xs: starts_along(before.map(part => part.x), after.map(part => part.x)),
    ys: starts_along(before.map(part => part.y), after.map(part => part.y)),
  }
}

pub fn Placement.in_plan(self, x: Measure, y: Measure) -> Point {
  Point { x: plan_position(@xs, x), y: plan_position(@ys, y) }
}
