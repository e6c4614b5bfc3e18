// Looks for any layout that respects the alcoves, however many halves it has.
//
// It starts from bricks, less those that point at an alcove. Wherever four corners then meet, it
// pins a full mat across the point. That takes up the bricks in its way, so the repair spreads
// until it reaches the walls. Unlike the search it works outward from the alcoves, and so it copes
// with a floor of any size.
import ./layout { Grid, Mat, Point, Shape }
import ./search { Outcome }

// Bricks of this shape start at every square whose x + y is even, or else at every odd one.
data Bond { shape: Shape, is_even: Bool }

// Of the suspects, the first `checked` need no mat or have a choice, and the first `settled` need
// none. One that may have changed since is listed again.
data Progress { checked: Size = 0, settled: Size = 0 }

// A mat that's been pinned, with what's needed to try another in its place.
data Pin { mat: Mat, untried: List<Mat>, suspects: Size, progress: Progress }

type Repair {
  grid: Grid,
  bond: Bond,
  pinned: List<Shape?>,  // For each square of the grid, the pinned mat that starts there.
  pins: List<Pin> = [],
  suspects: List<Point> = [],  // The points where four corners may meet.
  progress: Progress = Progress {},
}
  claim @pinned.size == @grid.squares.size
  claim every pin in @pins {
    @grid.is_floor(pin.mat.x, pin.mat.y) and are_on_floor(pin.untried, @grid)
  }

spec fn are_on_floor(mats: [Mat], grid: Grid) -> Bool {
  every mat in mats { grid.is_floor(mat.x, mat.y) }
}

fn Repair.pinned_at(self, x: Int, y: Int) -> Shape? {
  if @grid.is_floor(x, y) { @pinned[y * @grid.width + x] } else { none }
}

fn Repair.is_free(self, x: Int, y: Int) -> Bool {
  @grid.is_floor(x, y)
    and @pinned_at(x, y) is none
    and @pinned_at(x - 1, y) != :across
    and @pinned_at(x, y - 1) != :down
}

fn Repair.may_lay(self, mat: Mat) -> Bool {
  @is_free(mat.x, mat.y)
    and @is_free(mat.x + mat.shape.width - 1, mat.y + mat.shape.depth - 1)
    and not mat.points_at_alcove(@grid)
}

// Whether this full mat is on the floor, pinned or as a brick.
fn Repair.has(self, mat: Mat) -> Bool {
  is_brick = mat.shape == @bond.shape and ((mat.x + mat.y) % 2 == 0) == @bond.is_even
  @pinned_at(mat.x, mat.y) == mat.shape or (is_brick and @may_lay(mat))
}

// If four corners meet at the point, returns the mats that could be pinned to part them.
fn Repair.cures(self, point: Point) -> List<Mat>? {
  claim never panics
  claim if result is some(mats) { are_on_floor(mats, @grid) }

  if not @grid.is_floor(point.x, point.y) { return none }
  (x, y) = (point.x - 1, point.y - 1)
  if not (@grid.is_floor(x, y) and @grid.is_floor(x + 1, y) and @grid.is_floor(x, y + 1)) {
    return none
  }

  passing = [
    Mat { x, y: y + 1, shape: :across },
    Mat { x, y, shape: :across },
    Mat { x: x + 1, y, shape: :down },
    Mat { x, y, shape: :down },
  ]

  if passing.any(mat => @has(mat)) { return none }

  // The last is tried first. Mats that lie crosswise to the bricks make a line that runs to a wall.
  passing.filter(mat => @may_lay(mat)).sorted_by(mat => mat.shape != @bond.shape)
}

// Pins one of the mats, or else goes back to the last pin that has another to try.
fn Repair.pin_one(edit self, take mats: List<Mat>) -> Bool {
  proved require are_on_floor(mats, @grid)
  claim never panics
  claim terminates

  var untried = mats
  loop {
    decreases @pins.size

    if untried.pop() is some(mat) {
      @pins.push(Pin { mat, untried, suspects: @suspects.size, progress: @progress })
      @pinned[mat.y * @grid.width + mat.x] = mat.shape
      @suspects.append(mat.corners())
      return true
    }

    last = @pins.pop() else return false
    @pinned[last.mat.y * @grid.width + last.mat.x] = none
    @suspects.truncate(last.suspects)
    @progress = last.progress
    untried = last.untried
  }
}

// In reading order, with a half on each square that's left.
fn Repair.mats(self) -> List<Mat> {
  claim never panics

  var mats = List<Mat>()
  for y in 0..@grid.depth {
    for x in 0..@grid.width {
      is_covered = (x > 0 and @has(Mat { x: x - 1, y, shape: :across }))
        or (y > 0 and @has(Mat { x, y: y - 1, shape: :down }))
      if is_covered or not @grid.is_floor(x, y) { continue }
      shape = [Shape.across, Shape.down].first_where(shape => @has(Mat { x, y, shape })) else :half
      mats.push(Mat { x, y, shape })
    }
  }

  mats
}

// Gives up after `max_steps`, each of which looks at one point.
fn find_from(grid: Grid, bond: Bond, max_steps: Int) -> Outcome {
  claim never panics
  claim terminates

  var repair = Repair { grid, bond, pinned: List.filled(grid.squares.size, none) }
  repair.suspects = grid.floor_squares().filter(point => repair.cures(point) is not none)
  for _ in 0..max_steps {
    // Points that leave no choice come first, so that a bad guess shows before the next is made.
    if repair.suspects.get(repair.progress.checked) is some(point) {
      repair.progress.checked += 1
      if repair.cures(point) is some(mats) and mats.size <= 1 and not repair.pin_one(mats) {
        return :impossible
      }
    } else if repair.suspects.get(repair.progress.settled) is some(point) {
      repair.progress.settled += 1
      if repair.cures(point) is some(mats) and not repair.pin_one(mats) { return :impossible }
    } else {
      return :found(repair.mats())
    }
  }

  :out_of_steps
}

// Nothing is proved of the layout, so the caller has to check it. The custom matters more than the
// cost, so this takes some steps even if `extra_steps` is 0.
pub fn find(grid: Grid, extra_steps: Size) -> Outcome {
  claim never panics
  claim terminates

  // Any bond would do in the end, but one often needs far fewer steps than another.
  for is_even in [true, false] {
    for shape in [Shape.across, Shape.down] {
      outcome =
        find_from(grid, Bond { shape, is_even }, 100_000 + 5 * grid.floor_area() + extra_steps / 4)
      if outcome is not :out_of_steps { return outcome }
    }
  }

  :out_of_steps
}
