// Backtracks over a room's whole floor, to find a layout with a given number of half mats.
//
// Squares are visited by diagonals, from the top left. One mat tends to force a diagonal line of
// others, so in this order a bad choice shows sooner than it would row by row. Also, the rest of
// the floor depends only on the last diagonal, which makes dead ends cheap to remember.
import ./layout { Grid, Mat, Measure, Point, Shape, follows_custom, follows_rules }
import ./pattern

pub type Outcome = found(List<Mat>) | impossible | out_of_steps

// What's done at a square, in the order that it's tried.
table Choice      | shape: Shape? | next: Choice? {
  already_covered | none          | :across
  across          | :across       | :down
  down            | :down         | :half
  half            | :half         | none
}

// All that matters about a partial layout at the start of a diagonal.
data Frontier { at: Size, halves_left: Int, last_diagonal: List<u8> }

pub type Search {
  pub readonly grid: Grid,
  pub readonly respects_alcoves: Bool,  // Whether it leaves out the mats that would point at one.
  squares: List<Point>,                 // The floor, in the order that it's visited.
  choices: List<Choice> = [],           // One for each square that's been visited.
  shapes: List<Shape?>,                 // For each square of the grid, the mat that starts there.
  halves_left: Int = 0,
  dead_ends: Set<Frontier> = Set(),  // These hold for every number of halves, so they're kept.
  pub readonly steps_taken: Int = 0,
}
  claim @shapes.size == @grid.squares.size and @choices.size <= @squares.size
  claim is_route(@grid, @squares)
  claim 0 <= @halves_left and @halves_left + @choices.count_of(:half) <= 1 << 56

  // What's been laid so far follows the rules.
  claim every i in 0..@choices.size { is_settled(@grid, @shapes, @squares[i]) }
  claim if @respects_alcoves {
    every square: Point { is_clear(@grid, @shapes, square) }
  }

spec fn comes_before(a: Point, b: Point) -> Bool {
  a.x + a.y < b.x + b.y or (a.x + a.y == b.x + b.y and a.y < b.y)
}

// Lists the whole floor by diagonals, and each of those from the top.
spec fn is_route(grid: Grid, squares: [Point]) -> Bool {
  (every square: Point { squares.has(square) == grid.is_floor(square.x, square.y) })
    and every j in 0..squares.size {
      every i in 0..j { comes_before(squares[i], squares[j]) }
    }
}

spec fn start(grid: Grid, shapes: [Shape?], x: Int, y: Int) -> Shape? {
  if pattern.is_floor(grid, x, y) { shapes.get(y * grid.width + x) else none } else { none }
}

spec fn may_start(grid: Grid, shapes: [Shape?], square: Point, shape: Shape?) -> Bool {
  (x, y) = (square.x, square.y)
  pattern.fits(
    grid,
    x,
    y,
    shape,
    start(grid, shapes, x - 1, y),
    start(grid, shapes, x, y - 1),
    start(grid, shapes, x + 1, y - 1),
  )
}

spec fn is_settled(grid: Grid, shapes: [Shape?], square: Point) -> Bool {
  may_start(grid, shapes, square, start(grid, shapes, square.x, square.y))
}

// No mat that starts at this square points at an alcove.
spec fn is_clear(grid: Grid, shapes: [Shape?], square: Point) -> Bool {
  shape = start(grid, shapes, square.x, square.y) else return true
  not layout.points(Mat { x: square.x, y: square.y, shape }, grid)
}

// A square's mat has no bearing on whether the squares before it are settled.
proof fn keeps_settled(grid: Grid, shapes: [Shape?], square: Point, shape: Shape?, earlier: Point) {
  require shapes.size == grid.squares.size and grid.is_floor(square.x, square.y)
  require comes_before(earlier, square) and is_settled(grid, shapes, earlier)
  claim is_settled(grid, shapes.with_item_at(square.y * grid.width + square.x, shape), earlier)
}

fn diagonal(square: Point) -> Int { square.x + square.y }

fn route(grid: Grid) -> List<Point> {
  claim never panics
  claim is_route(grid, result)

  var squares = grid.floor_squares()
  squares.sort_by_int(diagonal)
  squares
}

pub fn Search.new(take grid: Grid, respects_alcoves: Bool) -> Search {
  claim never panics

  squares = route(grid)
  shapes = List<Shape?>.filled(grid.squares.size, none)
  Search { grid, respects_alcoves, squares, shapes }
}

fn Search.shape_at(self, x: Int, y: Int) -> Shape? {
  if @grid.is_floor(x, y) { @shapes[y * @grid.width + x] } else { none }
}

// Four corners meet at a point unless a full mat joins two of the squares around it. For the point
// at this square's top right, a mat across from here is the last chance.
fn Search.must_lie_across(self, x: Int, y: Int) -> Bool {
  @grid.is_floor(x, y - 1)
    and @grid.is_floor(x + 1, y - 1)
    and @grid.is_floor(x + 1, y)
    and @shape_at(x, y - 1) is none | some(:half)
    and @shape_at(x + 1, y - 1) != :down
}

fn Search.allows(self, x: Measure, y: Measure, shape: Shape) -> Bool {
  not (@respects_alcoves and Mat { x, y, shape }.points_at_alcove(@grid))
}

spec fn Search.may_lay(self, choice: Choice) -> Bool {
  @choices.size < @squares.size
    and may_start(@grid, @shapes, @squares[@choices.size], choice.shape)
    and (choice != :half or @halves_left > 0)
    and if choice.shape is some(shape) {
      @allows(@squares[@choices.size].x, @squares[@choices.size].y, shape)
    }
}

// Returns the first choice that fits the next square, starting from `first`.
fn Search.first_fit(self, first: Choice?) -> Choice? {
  proved require @choices.size < @squares.size
  claim never panics
  claim if result is some(choice) { @may_lay(choice) }

  Point { x, y } = @squares[@choices.size]
  is_covered = @shape_at(x - 1, y) == :across or @shape_at(x, y - 1) == :down
  must_lie_across = @must_lie_across(x, y)
  var candidate = first
  while candidate is some(choice) {
    decreases if candidate is some(each) { 4 - Int(each) } else { 0 }

    fits = match choice {
      :already_covered => true
      :across =>
        @grid.is_floor(x + 1, y) and @shape_at(x + 1, y - 1) != :down and @allows(x, y, :across)
      :down => @grid.is_floor(x, y + 1) and @allows(x, y, :down)
      :half => @halves_left > 0
    }

    if fits
        and is_covered == (choice == :already_covered)
        and (choice == :across or not must_lie_across) {
      return choice
    }

    candidate = choice.next
  }

  none
}

fn Search.lay(edit self, choice: Choice) {
  proved require @may_lay(choice)
  claim never panics

  square = @squares[@choices.size]
  prove every i in 0..@choices.size {
    is_settled(
      @grid,
      @shapes.with_item_at(square.y * @grid.width + square.x, choice.shape),
      @squares[i],
    )
  } by {
    // The squares that are settled only look back along the route.
    keeps_settled(@grid, @shapes, square, choice.shape, @squares[i])
  }

  @shapes[square.y * @grid.width + square.x] = choice.shape
  @choices.push(choice)
  if choice == :half { @halves_left -= 1 }
}

fn Search.take_up(edit self) -> Choice? {
  claim never panics

  choice = try @choices.pop()
  square = @squares[@choices.size]
  prove every i in 0..@choices.size {
    is_settled(@grid, @shapes.with_item_at(square.y * @grid.width + square.x, none), @squares[i])
  } by {
    keeps_settled(@grid, @shapes, square, none, @squares[i])
  }

  @shapes[square.y * @grid.width + square.x] = none
  if choice == :half { @halves_left += 1 }
  choice
}

// Returns none unless the next square begins a diagonal.
fn Search.frontier(self) -> Frontier? {
  at = @choices.size
  if at == 0 or diagonal(@squares[at - 1]) == diagonal(@squares[at]) { return none }

  var last_diagonal = List<u8>()
  for i in reverse 0..at {
    if diagonal(@squares[i]) != diagonal(@squares[at - 1]) { break }
    last_diagonal.push(match @choices[i] {
      :across => 1
      :down => 2
      :half | :already_covered => 0
    })
  }

  Frontier { at, halves_left: @halves_left, last_diagonal }
}

fn Search.mats(self) -> List<Mat> {
  proved require @choices.size == @squares.size
  claim never panics
  claim follows_rules(@grid, result) and result.size <= @grid.squares.size
  claim if @respects_alcoves { follows_custom(@grid, result) }

  pattern.mats_of(@grid, (x, y) => @shape_at(x, y))
}

// Settles the next square with a choice from `untried` on. Returns false at a dead end.
fn Search.advance(edit self, untried: Choice?) -> Bool {
  if @choices.size == @squares.size { return false }
  is_first_try = untried == :already_covered
  if is_first_try and @frontier() is some(frontier) and @dead_ends.has(frontier) { return false }

  if @first_fit(untried) is some(choice) {
    @lay(choice)
    return true
  }

  if @frontier() is some(frontier) { @dead_ends.add(frontier) }
  false
}

// Gives up after `max_steps`, each of which settles a square or goes back by one.
pub fn Search.find(edit self, halves: Size, max_steps: Int) -> Outcome {
  require max_steps <= Int.max_value() - @steps_taken and @steps_taken >= 0
  claim never panics
  claim terminates
  claim if result is :found(mats) {
    follows_rules(@grid, mats)
      and mats.size <= @grid.squares.size
      and if @respects_alcoves { follows_custom(@grid, mats) }
  }

  claim @grid == old @grid
    and @respects_alcoves == old @respects_alcoves
    and old @steps_taken <= @steps_taken <= old @steps_taken + max(max_steps, 0)

  while @take_up() is not none { decreases @choices.size }
  @halves_left = halves

  var untried: Choice? = :already_covered
  for step in 0..max_steps {
    invariant @grid == old @grid and @steps_taken == old @steps_taken + step

    @steps_taken += 1
    if @choices.size == @squares.size and @halves_left == 0 { return :found(@mats()) }
    if @advance(untried) {
      untried = :already_covered
    } else {
      last = @take_up() else return :impossible
      untried = last.next
    }
  }

  :out_of_steps
}
