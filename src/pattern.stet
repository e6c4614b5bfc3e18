// A pattern says which shape of mat, if any, starts at each square of the floor.
//
// The rules speak of whole layouts. Here they're reduced to a condition on a square and three of
// its neighbors, which is all that the bricks and the search have to meet.
import ./layout { Grid, Mat, Measure, Point, Shape, follows_rules }

pub spec fn is_floor(grid: Grid, x: Int, y: Int) -> Bool {
  0 <= x < grid.width and 0 <= y < grid.depth and grid.is_floor(x, y)
}

// Whether a square may start the mat `here`, given the mats that start at its neighbors.
pub spec fn fits(
  grid: Grid,
  x: Int,
  y: Int,
  here: Shape?,
  left: Shape?,
  above: Shape?,
  above_right: Shape?,
) -> Bool {
  is_covered = left == :across or above == :down
  is_last_chance = is_floor(grid, x, y - 1)
    and is_floor(grid, x + 1, y - 1)
    and is_floor(grid, x + 1, y)
    and above is none | some(:half)
    and above_right != :down
  (here is none) == is_covered
    and (here != :across or (is_floor(grid, x + 1, y) and above_right != :down))
    and (here != :down or is_floor(grid, x, y + 1))
    and (here == :across or not is_last_chance)
}

pub spec fn start(grid: Grid, pattern: fn(Measure, Measure) -> Shape?, x: Int, y: Int) -> Shape? {
  if is_floor(grid, x, y) { pattern(x, y) } else { none }
}

pub spec fn fits_at(grid: Grid, pattern: fn(Measure, Measure) -> Shape?, x: Int, y: Int) -> Bool {
  not is_floor(grid, x, y)
    or fits(
      grid,
      x,
      y,
      start(grid, pattern, x, y),
      start(grid, pattern, x - 1, y),
      start(grid, pattern, x, y - 1),
      start(grid, pattern, x + 1, y - 1),
    )
}

spec fn copies(mats: [Mat], x: Int, y: Int, shape: Shape) -> Int {
  mats.count(mat => mat.x == x and mat.y == y and mat.shape == shape)
}

spec fn lists(
  mats: [Mat],
  grid: Grid,
  pattern: fn(Measure, Measure) -> Shape?,
  x: Int,
  y: Int,
) -> Bool {
  copies(mats, x, y, :across) == Int(start(grid, pattern, x, y) == :across)
    and copies(mats, x, y, :down) == Int(start(grid, pattern, x, y) == :down)
    and copies(mats, x, y, :half) == Int(start(grid, pattern, x, y) == :half)
}

proof fn count_covers(mats: [Mat], square: Point) {
  claim mats.count(mat => layout.covers(mat, square))
    == copies(mats, square.x, square.y, :half)
      + copies(mats, square.x, square.y, :across)
      + copies(mats, square.x - 1, square.y, :across)
      + copies(mats, square.x, square.y, :down)
      + copies(mats, square.x, square.y - 1, :down)
}

spec fn corners_of(mats: [Mat], x: Int, y: Int, shape: Shape) -> Int {
  (left, top) = (x - shape.width, y - shape.depth)
  copies(mats, x, y, shape)
    + copies(mats, left, y, shape)
    + copies(mats, x, top, shape)
    + copies(mats, left, top, shape)
}

proof fn count_corners(mats: [Mat], point: Point) {
  claim mats.count(mat => layout.has_corner(mat, point))
    == corners_of(mats, point.x, point.y, :half)
      + corners_of(mats, point.x, point.y, :across)
      + corners_of(mats, point.x, point.y, :down)
}

spec fn agrees(
  mats: [Mat],
  grid: Grid,
  pattern: fn(Measure, Measure) -> Shape?,
  x: Int,
  y: Int,
) -> Bool {
  lists(mats, grid, pattern, x, y) and fits_at(grid, pattern, x, y)
}

spec data Place { x: Int, y: Int }

proof fn follows_rules_at(
  mats: [Mat],
  grid: Grid,
  pattern: fn(Measure, Measure) -> Shape?,
  point: Point,
) {
  require every place: Place { agrees(mats, grid, pattern, place.x, place.y) }
  claim mats.count(mat => layout.covers(mat, point)) == Int(grid.is_floor(point.x, point.y))
  claim mats.count(mat => layout.has_corner(mat, point)) < 4

  (x, y) = (point.x, point.y)
  prove agrees(mats, grid, pattern, x, y)
  prove agrees(mats, grid, pattern, x - 1, y)
  prove agrees(mats, grid, pattern, x - 2, y)
  prove agrees(mats, grid, pattern, x, y - 1)
  prove agrees(mats, grid, pattern, x - 1, y - 1)
  prove agrees(mats, grid, pattern, x - 2, y - 1)
  prove agrees(mats, grid, pattern, x, y - 2)
  prove agrees(mats, grid, pattern, x - 1, y - 2)
  count_covers(mats, point)
  count_corners(mats, point)
}

// Lists the pattern's mats in reading order.
pub fn mats_of(grid: Grid, pattern: fn(Measure, Measure) -> Shape?) -> List<Mat> {
  proved require every square: Point { fits_at(grid, pattern, square.x, square.y) }
  claim follows_rules(grid, result)
  claim result.size <= grid.squares.size
  claim every mat in result { start(grid, pattern, mat.x, mat.y) == mat.shape }

  var mats = List<Mat>()
  for y in 0..grid.depth {
    invariant mats.size <= y * grid.width
    invariant every mat in mats { mat.y < y }
    invariant every mat in mats { start(grid, pattern, mat.x, mat.y) == mat.shape }
    invariant every place: Place {
      if place.y < y { lists(mats, grid, pattern, place.x, place.y) }
    }

    for x in 0..grid.width {
      invariant mats.size <= y * grid.width + x
      invariant every mat in mats { mat.y < y or (mat.y == y and mat.x < x) }
      invariant every mat in mats { start(grid, pattern, mat.x, mat.y) == mat.shape }
      invariant every place: Place {
        if place.y < y or (place.y == y and place.x < x) {
          lists(mats, grid, pattern, place.x, place.y)
        }
      }

      if grid.is_floor(x, y) and pattern(x, y) is some(shape) { mats.push(Mat { x, y, shape }) }
    }
  }

  prove every place: Place { lists(mats, grid, pattern, place.x, place.y) }
  prove every place: Place { fits_at(grid, pattern, place.x, place.y) }
  prove every point: Point {
    mats.count(mat => layout.covers(mat, point)) == Int(grid.is_floor(point.x, point.y))
      and mats.count(mat => layout.has_corner(mat, point)) < 4
  } by {
    follows_rules_at(mats, grid, pattern, point)
  }

  mats
}
