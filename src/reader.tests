// Reads a report as the owner would, from its text alone. It shares nothing with the drawing code.
import unicode
import ./layout { Mat, Point, Shape }

pub data Picture {
  title: Text,
  mats: List<(Mat, Text)> = [],  // Each with its label, in reading order.
  hearths: List<Point> = [],
  alcoves: List<Point> = [],
  crosses: List<Point> = [],  // The points that are marked X.
}

pub data DrawnRoom { heading: Text, by_rows: Picture, accepted: Picture, left_over: Text? }

// Lines of text, with an entry for each column of the terminal.
type Sheet { lines: List<List<Text>>, pitch: Int }

// A wide character is followed by an empty entry.
fn columns_in(line: Str) -> List<Text> {
  var columns = List<Text>()
  for c in line.chars {
    columns.push("{c}")
    if unicode.char_width(c) == 2 { columns.push("") }
  }

  columns
}

fn Sheet.text(self, row: Int, from: Int, to: Int) -> Text {
  List.filled_by(to - from, i => @lines.get(row)?.get(from + i) else " ").join("")
}

fn Sheet.has_wall_left_of(self, x: Int, y: Int) -> Bool {
  @text(2 * y + 1, x * @pitch, x * @pitch + 1) == "│"
}

fn Sheet.has_wall_above(self, x: Int, y: Int) -> Bool {
  @text(2 * y, x * @pitch + 1, (x + 1) * @pitch) == "─".repeat(@pitch - 1)
}

// Returns what's written in a box of this shape, if there's a wall all around it and none inside.
fn Sheet.label(self, x: Int, y: Int, shape: Shape) -> Text? {
  (right, bottom) = (x + shape.width, y + shape.depth)
  for u in x..right {
    for v in y..=bottom {
      if @has_wall_above(u, v) != (v == y or v == bottom) { return none }
    }
  }

  for v in y..bottom {
    for u in x..=right {
      if @has_wall_left_of(u, v) != (u == x or u == right) { return none }
    }
  }

  var label = ""
  for row in 2 * y + 1..2 * bottom { label.add(@text(row, x * @pitch + 1, right * @pitch).trim()) }
  if label.is_empty() or label.contains("▓") or label.contains("░") { none } else { label }
}

// The first line is the title. `width` is the room's, in squares.
fn read_picture(lines: [List<Text>], width: Int) -> Picture {
  columns = lines[1..].map(line => (line.find_last_where(each => each != " ") else 0)).max() else 0
  expect columns % width == 0
  sheet = Sheet { lines: lines[1..], pitch: columns / width }
  var picture = Picture { title: lines[0].join("").trim() }
  for y in 0..lines.size / 2 {
    for x in 0..=width {
      left = x * sheet.pitch
      inside = sheet.text(2 * y + 1, left + 1, left + sheet.pitch)
      if inside == "▓".repeat(sheet.pitch - 1) { picture.hearths.push(Point { x, y }) }
      if inside == "░".repeat(sheet.pitch - 1) { picture.alcoves.push(Point { x, y }) }
      if sheet.text(2 * y, left, left + 1) == "X" { picture.crosses.push(Point { x, y }) }
      for shape in Shape.all {
        if sheet.label(x, y, shape) is some(label) {
          picture.mats.push((Mat { x, y, shape }, label))
        }
      }
    }
  }

  picture
}

// Reads the room that `lines` starts with, and returns it with the number of lines that it takes.
pub fn read_room(lines: [Str], width: Int, depth: Int) -> (DrawnRoom, Size) {
  height = 2 * depth + 2
  first = lines[1..1 + height].map(line => columns_in(line))
  (old_lines, new_lines, end) = if lines[1].find_bytes("New layout") is some(at) {
    (
      first.map(line => copy line.first_items(at)),
      first.map(line => copy line[min(at, line.size)..]),
      1 + height,
    )
  } else {
    (first, lines[1 + height..1 + 2 * height].map(line => columns_in(line)), 1 + 2 * height)
  }

  left_over = lines[end].strip_prefix("Left over in this room: ")
  blank = if left_over is none { end } else { end + 1 }
  expect lines[blank] == ""
  room = DrawnRoom {
    heading: lines[0],
    by_rows: read_picture(old_lines, width),
    accepted: read_picture(new_lines, width),
    left_over,
  }

  (room, blank + 1)
}

// Returns the old and the new layout's figures from a row of the table.
pub fn read_row(lines: [Str], title: Str) -> List<Int> {
  [row] = lines.filter_map(line => line.strip_prefix(title)) else panic("one row has that title")
  row.replace("¥", "").replace(",", "").words().filter_map(word => word.to_int())
}
