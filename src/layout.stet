// A room's floor, the mats on it, and the rules that a layout has to follow.
//
// Everything is measured in squares the size of a half mat. x runs east and y runs south.

// The top left corner of the square at (x, y) has the same coordinates as the square.
pub data Point { x: Int, y: Int }

pub type Square = outside | floor | hearth | alcove

pub const max_measure = 2_147_483_647  // The old module counts squares in a C int.

// The most squares in all of a plan's grids. A square takes up to 450 bytes to check and draw.
pub const max_squares = 10_000_000

pub type Measure = Int where 0 <= it <= max_measure

// The squares are listed row by row.
pub data Grid { width: Measure, depth: Measure, squares: List<Square> }
  where squares.size == width * depth

pub fn Grid.at(self, x: Int, y: Int) -> Square {
  if 0 <= x < @width and 0 <= y < @depth { @squares[y * @width + x] } else { :outside }
}

pub fn Grid.is_floor(self, x: Int, y: Int) -> Bool { @at(x, y) == :floor }

pub fn Grid.is_alcove(self, x: Int, y: Int) -> Bool { @at(x, y) == :alcove }

pub fn Grid.floor_area(self) -> Size { @squares.count(square => square == :floor) }

pub spec fn squares_in(grids: [Grid]) -> Int { grids.sum(grid => grid.squares.size) }

pub spec fn is_read_before(a: Point, b: Point) -> Bool { a.y < b.y or (a.y == b.y and a.x < b.x) }

// Row by row.
pub fn Grid.floor_squares(self) -> List<Point> {
  claim result.size == @floor_area()
  claim every square: Point { result.has(square) == @is_floor(square.x, square.y) }
  claim every j in 0..result.size {
    every i in 0..j { is_read_before(result[i], result[j]) }
  }

  var squares = List<Point>()
  for y in 0..@depth {
    for x in 0..@width {
      invariant squares.size == @squares[..y * @width + x].count(square => square == :floor)
      invariant every square: Point {
        squares.has(square)
          == (is_read_before(square, Point { x, y }) and @is_floor(square.x, square.y))
      }

      if @is_floor(x, y) { squares.push(Point { x, y }) }
    }
  }

  squares
}

pub type MatSize = full | half

// How a mat lies, starting from its top left square.
pub table Shape | width: Measure | depth: Measure | size: MatSize {
  across        | 2              | 1              | :full
  down          | 1              | 2              | :full
  half          | 1              | 1              | :half
}

pub data Mat { x: Measure, y: Measure, shape: Shape }

pub fn Mat.squares(self) -> List<Point> {
  first = Point { x: @x, y: @y }
  match @shape {
    :across => [first, Point { x: @x + 1, y: @y }]
    :down => [first, Point { x: @x, y: @y + 1 }]
    :half => [first]
  }
}

pub spec fn halves_in(mats: [Mat]) -> Int { mats.count(mat => mat.shape.size == :half) }

pub fn count_halves(mats: [Mat]) -> Size {
  claim result == halves_in(mats)

  mats.count(mat => mat.shape.size == :half)
}

pub fn Mat.corners(self) -> List<Point> {
  right = @x + @shape.width
  bottom = @y + @shape.depth
  [
    Point { x: @x, y: @y },
    Point { x: right, y: @y },
    Point { x: @x, y: bottom },
    Point { x: right, y: bottom },
  ]
}

pub spec fn covers(mat: Mat, square: Point) -> Bool {
  mat.x <= square.x < mat.x + mat.shape.width and mat.y <= square.y < mat.y + mat.shape.depth
}

pub spec fn has_corner(mat: Mat, point: Point) -> Bool {
  (point.x == mat.x or point.x == mat.x + mat.shape.width)
    and (point.y == mat.y or point.y == mat.y + mat.shape.depth)
}

// Each floor square is under one mat, and no other square is under any.
pub spec fn is_exact_cover(grid: Grid, mats: [Mat]) -> Bool {
  every square: Point {
    mats.count(mat => covers(mat, square)) == if grid.is_floor(square.x, square.y) { 1 } else { 0 }
  }
}

pub spec fn has_no_four_corners(mats: [Mat]) -> Bool {
  every point: Point { mats.count(mat => has_corner(mat, point)) < 4 }
}

pub spec fn follows_rules(grid: Grid, mats: [Mat]) -> Bool {
  is_exact_cover(grid, mats) and has_no_four_corners(mats)
}

pub spec fn all_follow_rules(grids: [Grid], layouts: [List<Mat>]) -> Bool {
  layouts.size == grids.size and every i in 0..grids.size { follows_rules(grids[i], layouts[i]) }
}

pub fn covers_floor(grid: Grid, mats: [Mat]) -> Bool {
  claim result == is_exact_cover(grid, mats)

  var layers = Map<Point, Int>()
  for at, mat in mats {
    invariant every square: Point {
      (layers.get(square) else 0) == mats[..at].count(each => covers(each, square))
    }

    invariant every _, count in layers { count > 0 }

    for square in mat.squares() { layers.increment(square) }
  }

  if not layers.all((square, count) => count == 1 and grid.is_floor(square.x, square.y)) {
    return false
  }

  for y in 0..grid.depth {
    invariant every square: Point {
      if square.y < y and grid.is_floor(square.x, square.y) { layers.has(square) }
    }

    for x in 0..grid.width {
      invariant every square: Point {
        if square.y == y and square.x < x and grid.is_floor(square.x, square.y) {
          layers.has(square)
        }
      }

      if grid.is_floor(x, y) and not layers.has(Point { x, y }) { return false }
    }
  }

  true
}

// Returns the points where the corners of four mats meet.
pub fn four_corner_points(mats: [Mat]) -> List<Point> {
  claim every point: Point {
    result.has(point) == (mats.count(mat => has_corner(mat, point)) >= 4)
  }

  var corners = Map<Point, Int>()
  for at, mat in mats {
    invariant every point: Point {
      (corners.get(point) else 0) == mats[..at].count(each => has_corner(each, point))
    }

    for point in mat.corners() { corners.increment(point) }
  }

  var points = List<Point>()
  for point, count in corners {
    if count >= 4 { points.push(point) }
  }

  points
}

pub fn is_valid(grid: Grid, mats: [Mat]) -> Bool {
  claim result == follows_rules(grid, mats)

  covers_floor(grid, mats) and four_corner_points(mats).is_empty()
}

// The squares beyond a full mat's short ends are in line with its own two.
pub spec fn points(mat: Mat, grid: Grid) -> Bool {
  (x, y) = (mat.x, mat.y)
  (mat.shape == :across and (grid.is_alcove(x - 1, y) or grid.is_alcove(x + 2, y)))
    or (mat.shape == :down and (grid.is_alcove(x, y - 1) or grid.is_alcove(x, y + 2)))
}

// This is a custom and not one of the rules, so a layout that breaks it is still valid.
pub spec fn follows_custom(grid: Grid, mats: [Mat]) -> Bool {
  every mat in mats { not points(mat, grid) }
}

pub fn Mat.points_at_alcove(self, grid: Grid) -> Bool {
  claim result == points(self, grid)

  (dx, dy) = (@shape.width - 1, @shape.depth - 1)
  @shape != :half and (grid.is_alcove(@x - dx, @y - dy) or grid.is_alcove(@x + 2 * dx, @y + 2 * dy))
}

pub fn respects_alcoves(grid: Grid, mats: [Mat]) -> Bool {
  claim result == follows_custom(grid, mats)

  not mats.any(mat => mat.points_at_alcove(grid))
}

// The harm that the rules are there to prevent: straw over a fire.
pub proof fn hearths_stay_bare(grid: Grid, mats: [Mat], square: Point) {
  require follows_rules(grid, mats) and grid.at(square.x, square.y) == :hearth
  claim every mat in mats { not mat.squares().has(square) }
}

proof fn count_squares_under(mat: Mat, squares: [Point]) {
  claim squares.count(square => covers(mat, square))
    == squares.count_of(Point { x: mat.x, y: mat.y })
      + (if mat.shape == :across { squares.count_of(Point { x: mat.x + 1, y: mat.y }) } else { 0 })
      + (if mat.shape == :down { squares.count_of(Point { x: mat.x, y: mat.y + 1 }) } else { 0 })
}

// So the number of halves in a room settles its number of full mats, and with that its cost.
pub proof fn mats_fill_area(grid: Grid, mats: [Mat]) {
  require is_exact_cover(grid, mats)
  claim 2 * mats.count(mat => mat.shape.size == :full) + halves_in(mats) == grid.floor_area()
  claim mats.size <= grid.squares.size

  squares = grid.floor_squares()
  prove every square: Point {
    squares.count_of(square) == Int(grid.is_floor(square.x, square.y))
  }

  prove every mat in mats {
    squares.count(square => covers(mat, square)) == if mat.shape == :half { 1 } else { 2 }
  } by {
    count_squares_under(mat, squares)
    prove mats.count(each => covers(each, Point { x: mat.x, y: mat.y })) > 0
    prove if mat.shape == :across {
      mats.count(each => covers(each, Point { x: mat.x + 1, y: mat.y })) > 0
    }

    prove if mat.shape == :down {
      mats.count(each => covers(each, Point { x: mat.x, y: mat.y + 1 })) > 0
    }
  }

  sum_by_rows_or_columns(
    mats,
    squares,
    (mat, square) => Int(covers(mat, square)),
    mat => if mat.shape == :half { 1 } else { 2 },
    _ => 1,
  )
}

pub proof fn layouts_fit(layouts: [List<Mat>], grids: [Grid]) {
  require all_follow_rules(grids, layouts)
  claim every i, grid in grids { layouts[i].size <= grid.squares.size }
  claim layouts.sum(mats => mats.size) <= squares_in(grids)

  prove every i, grid in grids { layouts[i].size <= grid.squares.size } by {
    mats_fill_area(grid, layouts[i])
  }
}
