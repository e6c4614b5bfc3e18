// Searches one room for the layouts that are worth choosing from. Which of them the room may get is
// settled afterward, in menu.stet.
//
// Two layouts with as many half mats cost the same, so one of each is enough. Once the room has
// some `ideal` number of halves, more of them never make the inn cheaper. So the search ends at its
// first layout with that many or more.
import ./layout {
  Grid, Mat, Measure, Shape, count_halves, follows_custom, follows_rules, halves_in,
}
import ./pattern
import ./repair
import ./search { Search }

// Some layouts of one room, each under its number of half mats.
pub type ByHalves = Map<Size, List<Mat>>

pub data Candidates {
  by_halves: ByHalves,
  is_complete: Bool,  // False if the search ran out of steps, and so may have missed a layout.
}

pub spec fn are_valid(layouts: ByHalves, grid: Grid) -> Bool {
  every halves, mats in layouts {
    follows_rules(grid, mats) and halves == halves_in(mats) and mats.size <= grid.squares.size
  }
}

// There's something to choose, and every choice is a valid layout of this room.
pub spec fn are_choices(layouts: ByHalves, grid: Grid) -> Bool {
  not layouts.is_empty() and are_valid(layouts, grid)
}

// What a search does with a mat that would point at an alcove.
type Pointing = avoided | allowed

spec fn keep_to(layouts: ByHalves, grid: Grid, pointing: Pointing) -> Bool {
  pointing == :allowed or every _, mats in layouts { follows_custom(grid, mats) }
}

type FullShape = Shape where it != :half
type Offset = Int where 0 <= it <= 1

fn brick_at(grid: Grid, shape: FullShape, offset: Offset, x: Measure, y: Measure) -> Shape? {
  (dx, dy) = (shape.width - 1, shape.depth - 1)
  if (x + y) % 2 == offset {
    if grid.is_floor(x + dx, y + dy) { shape } else { :half }
  } else {
    if grid.is_floor(x - dx, y - dy) { none } else { :half }
  }
}

// Lays full mats like bricks in a wall, and a half mat wherever an edge cuts one. That puts a joint
// against the side of a mat everywhere, so it's valid on any floor, and needs no search.
fn bricks(grid: Grid, shape: FullShape, offset: Offset) -> List<Mat> {
  claim never panics
  claim follows_rules(grid, result) and result.size <= grid.squares.size

  pattern.mats_of(grid, (x, y) => brick_at(grid, shape, offset, x, y))
}

// Each point with floor all around it needs a full mat to pass it, and a mat passes only two. So at
// least as many squares as there are such points are under full mats.
fn most_halves(grid: Grid) -> Int {
  claim result <= grid.squares.size

  grid.floor_squares().count(square => {
    (x, y) = (square.x, square.y)
    not (grid.is_floor(x + 1, y) and grid.is_floor(x, y + 1) and grid.is_floor(x + 1, y + 1))
  })
}

fn all_bricks(grid: Grid, pointing: Pointing) -> ByHalves {
  claim never panics
  claim are_valid(result, grid) and keep_to(result, grid, pointing)
  claim pointing == :avoided or not result.is_empty()

  var by_halves: ByHalves = Map()
  for shape in [Shape.across, Shape.down] {
    for offset in 0..2 {
      mats = bricks(grid, shape, offset)
      if pointing == :avoided and not layout.respects_alcoves(grid, mats) { continue }
      by_halves[count_halves(mats)] = mats
    }
  }

  by_halves
}

// Looks for a layout with each number of halves that `start` lacks.
fn searched(
  take start: ByHalves,
  grid: Grid,
  pointing: Pointing,
  ideal: Int,
  max_steps: Size,
) -> Candidates {
  proved require are_valid(start, grid) and keep_to(start, grid, pointing)
  claim never panics
  claim terminates
  claim are_valid(result.by_halves, grid) and keep_to(result.by_halves, grid, pointing)
  claim start.is_empty() or not result.by_halves.is_empty()

  spec was_empty = start.is_empty()
  var by_halves = start, is_complete = true
  var search = Search(grid, pointing == :avoided and grid.squares.has(:alcove))
  for halves in grid.floor_area() % 2..=most_halves(grid) by 2 {
    invariant are_valid(by_halves, grid) and keep_to(by_halves, grid, pointing)
    invariant was_empty or not by_halves.is_empty()
    invariant search.respects_alcoves == (pointing == :avoided and grid.squares.has(:alcove))
    invariant search.grid == grid and 0 <= search.steps_taken <= max_steps

    if not by_halves.has(halves) {
      // Keep some steps back, since a hard number is often followed by an easy one.
      match search.find(halves, (max_steps - search.steps_taken).ceil_div(2)) {
        :found(mats) => by_halves[count_halves(mats)] = mats
        :impossible => {}
        :out_of_steps => is_complete = false
      }
    }

    if halves >= ideal and by_halves.has(halves) {
      by_halves.retain((count, _) => count <= halves)
      break
    }
  }

  Candidates { by_halves, is_complete }
}

// Adds a layout that the search didn't find, if it's valid and has a new number of halves.
pub fn add_if_valid(edit layouts: ByHalves, grid: Grid, mats: [Mat]) {
  proved require are_valid(layouts, grid)
  claim never panics
  claim are_valid(layouts, grid) and layouts.size >= (old layouts).size
  claim if follows_rules(grid, mats) { layouts.has(halves_in(mats)) }
  claim every halves, each in old layouts { layouts.get(halves) == each }
  claim every halves, each in layouts { (old layouts).has(halves) or each == mats }

  halves = count_halves(mats)
  if not layouts.has(halves) and layout.is_valid(grid, mats) {
    proof layout.mats_fill_area(grid, mats)
    layouts[halves] = copy mats
  }
}

// Looks only for layouts that respect the alcoves, and may find none.
fn find_respectful(grid: Grid, ideal: Int, max_steps: Size) -> Candidates {
  claim never panics
  claim terminates
  claim are_valid(result.by_halves, grid)

  start = all_bricks(grid, :avoided)
  if not start.is_empty() { return searched(start, grid, :avoided, ideal, max_steps) }

  // A step of the repair takes several times as long as one of the search.
  repaired = repair.find(grid, max_steps / 10)
  if repaired is :impossible { return Candidates { by_halves: Map(), is_complete: true } }

  var found = searched(Map(), grid, :avoided, ideal, max_steps)
  if repaired is :found(mats) and not found.is_complete {
    add_if_valid(edit found.by_halves, grid, mats)
  }

  found
}

// Every room needs a layout, so if none is found that respects the alcoves, this searches again
// without regard to them.
pub fn find(grid: Grid, ideal: Int, max_steps: Size) -> Candidates {
  claim never panics
  claim terminates
  claim are_choices(result.by_halves, grid)

  respectful = find_respectful(grid, ideal, max_steps)
  if not respectful.by_halves.is_empty() { return respectful }

  others = searched(all_bricks(grid, :allowed), grid, :allowed, ideal, max_steps)
  Candidates { ..others, is_complete: others.is_complete and respectful.is_complete }
}
