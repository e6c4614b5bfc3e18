// Draws layouts with box-drawing characters.
//
// A picture is a table of pieces. The square at (x, y) is piece (2x + 1, 2y + 1), and the pieces
// around it are its edges and corners.
import unicode
import ./layout { Grid, Mat, Point, Square }

pub data Labeled { mat: Mat, label: Text }

pub const hearth_mark = "▓"
pub const alcove_mark = "░"
pub const four_corners_mark = "X"

pub const min_square_columns = 5
const page_columns = 100
const gap = "    "

// A line is drawn wherever two different surfaces touch.
type Surface = mat(Size) | bare(Square)

table fill(surface: Surface) -> Str {
  :bare(:hearth) => hearth_mark
  :bare(:alcove) => alcove_mark
  else           => " "
}

// Indexed by the lines that meet: 1 for up, 2 for right, 4 for down and 8 for left.
const junctions: List<Text> = [
  " ", "╵", "╶", "└", "╷", "│", "┌", "├", "╴", "┘", "─", "┴", "┐", "┤", "┬", "┼",
]

// Whether the character would be read as the edge of a mat, a hearth or an alcove.
pub fn is_part_of_room(c: Char) -> Bool {
  mark = "{c}"
  mark == hearth_mark or mark == alcove_mark or junctions[1..].has(mark)
}

type Floor { grid: Grid, mat_on: Map<Point, Size> }

fn Floor.surface(self, x: Int, y: Int) -> Surface {
  if @mat_on.get(Point { x, y }) is some(index) { :mat(index) } else { :bare(@grid.at(x, y)) }
}

// A piece touches up to four squares. Inside a square, all four are the same one.
fn Floor.piece(self, column: Int, row: Int) -> Str {
  (left, right) = ((column - 1).floor_div(2), column / 2)
  (top, bottom) = ((row - 1).floor_div(2), row / 2)
  clockwise = [
    @surface(left, top),
    @surface(right, top),
    @surface(right, bottom),
    @surface(left, bottom),
  ]

  var lines = 0
  for i in 0..4 {
    if clockwise[i] != clockwise[(i + 1) % 4] { lines += 1 << i }
  }

  if lines == 0 { fill(clockwise[0]) } else { junctions[lines] }
}

// Squares are widened until every label fits in one.
pub fn square_columns(labels: [Text]) -> Int { max(columns_of(labels), min_square_columns) }

// Returns the picture's lines. Each is finished before the next is begun, since a table of all the
// pieces would take several times the memory.
pub fn draw(grid: Grid, mats: [Labeled]) -> List<Text> {
  crosses = Set.of(layout.four_corner_points(mats.map(each => each.mat)))
  columns = square_columns(mats.map(each => each.label))
  var floor = Floor { grid, mat_on: Map() }
  for index, each in mats {
    for square in each.mat.squares() { floor.mat_on[square] = index }
  }

  List.filled_by(2 * grid.depth + 1, row => {
    var line = "", column = 0
    while column <= 2 * grid.width {
      square = Point { x: column / 2, y: row / 2 }
      if column % 2 == 0 {
        is_cross = row % 2 == 0 and crosses.has(square)
        line.add(if is_cross { four_corners_mark } else { floor.piece(column, row) })
      } else if floor.mat_on.get(square) is some(index) and label_row(mats[index].mat) == row {
        width = mats[index].mat.shape.width
        line.add(unicode.center(mats[index].label, (columns + 1) * width - 1))
        column += 2 * (width - 1)
      } else {
        line.add(floor.piece(column, row).repeat(columns))
      }

      column += 1
    }

    "{line.trim_end()}"
  })
}

// A label goes halfway down its mat.
fn label_row(mat: Mat) -> Int { 2 * mat.y + mat.shape.depth }

fn columns_of(lines: [Text]) -> Int { lines.map(line => unicode.display_width(line)).max() else 0 }

// Puts two pictures of a room side by side, or one above the other if they're too wide for that.
pub fn pair_up(first: [Text], second: [Text]) -> List<Text> {
  require first.size == second.size

  columns = columns_of(first)
  if columns + gap.size + columns_of(second) > page_columns { return first + second }
  List.filled_by(first.size, i => unicode.pad_end(first[i], columns) + gap + second[i])
}
