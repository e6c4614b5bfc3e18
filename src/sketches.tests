// Lets tests write a room or a layout as a picture, with a slash between its rows.
import ./layout { Grid, Mat, Square }

// `.` is floor, `H` a hearth, `A` an alcove and `_` is outside.
pub fn grid_of(sketch: Str) -> Grid {
  rows = sketch.split('/').list()
  var squares = List<Square>()
  for row in rows {
    for mark in row.bytes {
      squares.push(match mark {
        '.' => :floor
        'H' => :hearth
        'A' => :alcove
        else => :outside
      })
    }
  }

  Grid { width: rows[0].size, depth: rows.size, squares }
}

// `<>` is a mat that lies across, `^` over `v` one that lies down, and `o` a half mat.
pub fn mats_of(sketch: Str) -> List<Mat> {
  var mats = List<Mat>()
  for y, row in sketch.split('/').list() {
    for x, mark in row.bytes {
      match mark {
        '<' => mats.push(Mat { x, y, shape: :across })
        '^' => mats.push(Mat { x, y, shape: :down })
        'o' => mats.push(Mat { x, y, shape: :half })
        else => {}
      }
    }
  }

  mats
}

// A room of up to 6 by 6 squares, for generated tests.
type Span = Int where 1 <= it <= 6
pub data SmallRoom { width: Span, depth: Span, holes: List<(u8, Square)> }

pub fn SmallRoom.grid(self) -> Grid {
  var squares = List.filled(@width * @depth, Square.floor)
  for (place, square) in @holes { squares[Int(place) % squares.size] = square }
  Grid { width: @width, depth: @depth, squares }
}
