import ./layout { Grid, Square }
import ./old_module { OldModule }
import ./parser

fn plan_of(lines: Str) -> Plan { parser.parse("price full 1\nprice half 1\n{lines}") }

fn complaint(lines: Str) -> Text {
  _ = fit(plan_of(lines)) catch e { return e.message }
  "accepted"
}

fn too_large(room: Str) -> Text {
  "room {room} takes the plan past 10,000,000 squares, which is the most that can be drawn"
}

test "a plan may have ten million squares, wherever they start" {
  expect complaint("room A\nfloor 0 0 4000 2500") == "accepted"
  expect complaint("room A\nfloor 2147483647 2147483647 1 10000000") == "accepted"
  expect complaint("room A\nfloor 0 0 10000001 1") == too_large("A")
}

test "the rooms share the limit" {
  full = "room A\nfloor 0 0 4000 2000\nroom B\nfloor 0 0 4000 500"
  expect complaint(full) == "accepted"
  expect complaint(full + "\nroom C\nfloor 0 0 1 1\nroom D\nfloor 0 0 1 1") == too_large("C")
}

test "all of a room's bounding rectangle counts" {
  part = each("floor", "alcove", "hearth")
  expect complaint("room A\nfloor 0 0 4000 1\n{part} 0 1 1 2499") == "accepted"
  expect complaint("room A\nfloor 0 0 4000 1\n{part} 0 1 1 2500") == too_large("A")
}

test "the largest numbers don't overflow" {
  most = "2147483647 2147483647"
  expect complaint("room A\nfloor 0 0 {most}\nfloor {most} {most}") == too_large("A")
}

test "a long name lowers the limit" {
  stock = "stock {each("full", "half")} A1 松の間の畳\n"
  expect complaint(stock + "room A\nfloor 0 0 2000 2500") == "accepted"
  expect complaint(stock + "room A\nfloor 0 0 2000 2501")
    == "room A takes the plan past 5,000,000 squares, "
      + "which is the most that can be drawn with mats' names that long"
}

test "a long name of any room's own mat lowers the limit" {
  step = "room Step\nfloor 0 0 2 1\nown {each("full", "half")} 松の間の畳\n"
  expect complaint(step + "room A\nfloor 0 0 4999998 1") == "accepted"
  expect complaint(step + "room A\nfloor 0 0 4999999 1").ends_with("with mats' names that long")
}

test "rooms are closed up only if the plan wouldn't fit otherwise" {
  near = plan_of("room A\nfloor 0 0 2 2\nalcove 3999 2499 1 1")
  expect fit(near) == near.rooms

  far = fit(plan_of("room A\nfloor 0 0 2 2\nalcove 2147483647 40000 1 1\nroom B\nfloor 9 9 2 2"))
  expect far[0].alcoves == [Rectangle { x: 3, y: 3, width: 1, depth: 1 }]
  expect far.map(room => room.is_to_scale) == [false, true]
}

test "a hearth that's far from the floor is still a stray one" {
  room = fit(plan_of("room A\nfloor 0 0 2 2\nhearth 40000 40000 1 1"))[0]
  expect OldModule.grid(room.floors, room.alcoves, room.hearths) fails :stray_hearth
}

type Place = Int where 0 <= it <= 24
type Length = Int where 1 <= it <= 6
data Part { x: Place, y: Place, width: Length, depth: Length }

fn Part.rectangle(self) -> Rectangle { Rectangle { x: @x, y: @y, width: @width, depth: @depth } }

fn grid_for(room: Room) -> Grid { OldModule.grid(room.floors, room.alcoves, room.hearths) }

// Leaves out each empty row that follows another.
fn without_gaps(rows: [List<Square>]) -> List<List<Square>> {
  var kept = List<List<Square>>()
  for row in rows {
    if row.any(square => square != :outside) or kept.last() != row { kept.push(row) }
  }

  kept
}

fn rows_of(grid: Grid) -> List<List<Square>> {
  List.filled_by(grid.depth, y => List.filled_by(grid.width, x => grid.at(x, y)))
}

fn transposed(rows: [List<Square>]) -> List<List<Square>> {
  List.filled_by(rows[0].size, x => rows.map(row => row[x]))
}

test "closing up removes only empty rows and columns, and joins nothing" (
  hearth: Part,
  floors: List<Part>,
  alcoves: List<Part>,
) {
  room = Room {
    name: "A",
    floors: ([hearth] + floors.first_items(3)).map(part => part.rectangle()),
    alcoves: alcoves.first_items(2).map(part => Rectangle { ..part.rectangle(), x: part.x + 30 }),
    hearths: [Rectangle { ..hearth.rectangle(), width: 1, depth: 1 }],
  }

  rows = rows_of(grid_for(room))
  closed = close_up(room)
  closed_rows = rows_of(grid_for(closed))
  expect transposed(closed_rows) == without_gaps(transposed(without_gaps(rows)))
  expect closed.is_to_scale == (closed_rows == rows)
}

fn covers(part: Rectangle, x: Int, y: Int) -> Bool {
  part.x <= x < part.x + part.width and part.y <= y < part.y + part.depth
}

test "a grid's floor leads back to the plan's, in order, whether or not it's closed up" (
  first: Part,
  floors: List<Part>,
  alcoves: List<Part>,
) {
  room = Room {
    name: "A",
    floors: ([first] + floors.first_items(3)).map(part => part.rectangle()),
    alcoves: alcoves.first_items(2).map(part => part.rectangle()),
  }

  written = List
    .filled_by(30 * 30, i => Point { x: i % 30, y: i / 30 })
    .filter(
      square => room.floors.any(part => covers(part, square.x, square.y))
        and not room.alcoves.any(part => covers(part, square.x, square.y))
    )
  for fitted in [room, close_up(room)] {
    placement = Placement(room, fitted)
    squares = grid_for(fitted).floor_squares()
    expect squares.map(square => placement.in_plan(square.x, square.y)) == written
  }
}

test "a square may lie past the largest number that a plan can give" {
  inn = plan_of("room A\nalcove 5 7 1 1\nfloor 2147483647 2147483647 2 2")
  expect Placement(inn.rooms[0], fit(inn)[0]).in_plan(3, 3) == Point { x: 1 << 31, y: 1 << 31 }
}
