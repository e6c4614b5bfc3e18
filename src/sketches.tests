// Lets tests write a room or a layout as a picture, with a slash between its rows.
import ./layout { Grid, Mat, Square }

// `.` is floor, `H` a hearth, `A` an alcove and `_` is outside.
pub fn grid_of(sketch: Str) -> Grid {
  rows = sketch.split('/').list()
  var squares = List<Square>()
  for row in rows {
    for mark in row.bytes {
      squares.push(match mark {
        '.' => :floor
        'H' => :hearth
        'A' => :alcove
        else => :outside
      })
    }
  }

  Grid { width: rows[0].size, depth: rows.size, squares }
}

// `<>` is a mat that lies across, `^` over `v` one that lies down, and `o` a half mat.
pub fn mats_of(sketch: Str) -> List<Mat> {
  var mats = List<Mat>()
  for y, row in sketch.split('/').list() {
    for x, mark in row.bytes {
      match mark {
        '<' => mats.push(Mat { x, y, shape: :across })
        '^' => mats.push(Mat { x, y, shape: :down })
        'o' => mats.push(Mat { x, y, shape: :half })
        else => {}
      }
    }
  }

  mats
}

// A room of up to 6 by 6 squares, for generated tests.
type Span = Int where 1 <= it <= 6
pub data SmallRoom { width: Span, depth: Span, holes: List<(u8, Square)> }

pub fn SmallRoom.grid(self) -> Grid {
  var squares = List.filled(@width * @depth, Square.floor)
  for (place, square) in @holes { squares[Int(place) % squares.size] = square }
  Grid { width: @width, depth: @depth, squares }
}

pub fn rectangle(width: Int, depth: Int) -> Grid {
  Grid { width, depth, squares: List.filled(width * depth, Square.floor) }
}

// The same floor, with nothing for a mat to point at.
pub fn without_alcoves(grid: Grid) -> Grid {
  Grid {
    ..grid,
    squares: grid.squares.map(square => if square == :alcove { :outside } else { square }),
  }
}

// Swaps x and y.
pub fn turned(grid: Grid) -> Grid {
  squares = List.filled_by(grid.squares.size, i => grid.at(i / grid.depth, i % grid.depth))
  Grid { width: grid.depth, depth: grid.width, squares }
}

// A room of about 20 to 100 mats, with a few hearths and alcoves. It's narrow enough for row_model.
type Breadth = Int where 0 <= it <= 4
type Length = Int where 0 <= it <= 13
type CutSide = Int where 1 <= it <= 3
data Cut { place: u16, width: CutSide, depth: CutSide, is_hearth: Bool }

// Generated numbers lean toward 0, so these count down from 10 by 20.
pub data LargeRoom { narrower_by: Breadth, shorter_by: Length, cuts: List<Cut> }

pub fn LargeRoom.grid(self) -> Grid {
  (width, depth) = (10 - @narrower_by, 20 - @shorter_by)
  var squares = List.filled(width * depth, Square.floor)
  for cut in @cuts.first_items(4) {
    place = Int(cut.place) * 37 % squares.size
    (left, top) = (place % width, place / width)
    for y in top..min(top + cut.depth, depth) {
      for x in left..min(left + cut.width, width) {
        squares[y * width + x] = if cut.is_hearth { :hearth } else { :alcove }
      }
    }
  }

  Grid { width, depth, squares }
}
