// Generated inns, for the tests that start from the text of a plan.
import ./layout { Grid, MatSize, Point, Square }

type Place = Int where 0 <= it <= 7
type Length = Int where 1 <= it <= 8
type Few = Int where 0 <= it <= 40

data Part { x: Place, y: Place, width: Length, depth: Length }

fn Part.has(self, x: Int, y: Int) -> Bool { @x <= x < @x + @width and @y <= y < @y + @depth }

fn Part.line(self, keyword: Str) -> Text { "{keyword} {@x + 3} {@y + 5} {@width} {@depth}\n" }

// A hearth that isn't on the floor is left out of the plan, which would be refused with it.
pub data OddRoom { floor: Part, wings: List<Part>, alcove: Part?, hearths: List<(Place, Place)> }

fn OddRoom.floors(self) -> List<Part> { [@floor] + @wings.first_items(3) }

fn OddRoom.square(self, x: Int, y: Int) -> Square {
  if @alcove is some(alcove) and alcove.has(x, y) { return :alcove }
  if not @floors().any(part => part.has(x, y)) { return :outside }
  if @hearths.first_items(3).any(((u, v)) => u == x and v == y) { :hearth } else { :floor }
}

fn OddRoom.parts(self) -> List<Part> {
  if @alcove is some(alcove) { @floors() + [alcove] } else { @floors() }
}

// Where the grid's first square is, in the numbers that `Part.line` writes.
pub fn OddRoom.origin(self) -> Point {
  Point {
    x: (@parts().map(part => part.x).min() else 0) + 3,
    y: (@parts().map(part => part.y).min() else 0) + 5,
  }
}

// Works the squares out without the C module.
pub fn OddRoom.grid(self) -> Grid {
  parts = @parts()
  left = parts.map(part => part.x).min() else 0
  top = parts.map(part => part.y).min() else 0
  width = (parts.map(part => part.x + part.width).max() else 0) - left
  depth = (parts.map(part => part.y + part.depth).max() else 0) - top
  squares = List.filled_by(width * depth, i => @square(left + i % width, top + i / width))
  Grid { width, depth, squares }
}

fn OddRoom.text(self) -> Text {
  var text = ""
  for (x, y) in @hearths.first_items(3) {
    if @square(x, y) == :hearth { text.add(Part { x, y, width: 1, depth: 1 }.line("hearth")) }
  }

  if @alcove is some(alcove) { text.add(alcove.line("alcove")) }
  text + @floors().map(part => part.line("floor")).join("")
}

table Naming | prefix: Str {
  short      | ""
  like_mark  | "X"
  like_new   | "new"
  wide       | "松の間"
  long       | "from-the-annex-"
}

pub data Owned { fulls: Few, halves: Few }

pub data OddInn {
  first: OddRoom,
  others: List<OddRoom>,
  fulls: Few,
  halves: Few,
  own: List<Owned?>,
  naming: Naming,
  full_price: u32,
  half_price: u32,
}

pub fn OddInn.rooms(self) -> List<OddRoom> { [@first] + @others.first_items(3) }

pub fn OddInn.price(self, size: MatSize) -> Int {
  if size == :full { @full_price } else { @half_price }
}

pub fn OddInn.names(self, size: MatSize) -> List<Text> {
  // A number can be a name only if there's another on its line.
  prefix = if @naming == :short and @fulls == 1 { "A" } else { @naming.prefix }
  match size {
    :full => List.filled_by(@fulls, i => "{prefix}{i}")
    :half => List.filled_by(@halves, i => "{i}h")
  }
}

pub fn OddInn.own_names(self, room: Size, size: MatSize) -> List<Text> {
  some(some(owned)) = @own.get(room) else return []
  count = if size == :full { owned.fulls } else { owned.halves }
  List.filled_by(count, i => "{@naming.prefix}{room}{size.name[..1]}{i}")
}

pub fn OddInn.text(self) -> Text {
  var text = ""
  for size in MatSize.all { text.add("price {size.name} {@price(size)}\n") }
  if @fulls > 0 { text.add("stock full {@names(:full).join(" ")}\n") }
  for name in @names(:half) { text.add("stock half {name}\n") }
  for i, room in @rooms() {
    text.add("room R{i}\n")
    for name in @own_names(i, :half) { text.add("own half {name}\n") }
    text.add(room.text())
    fulls = @own_names(i, :full)
    if not fulls.is_empty() { text.add("own full {fulls.join(" ")}\n") }
  }

  text
}
