// Backtracks over a room's whole floor, to find a layout with a given number of half mats.
//
// Squares are visited by diagonals, from the top left. One mat tends to force a diagonal line of
// others, so in this order a bad choice shows sooner than it would row by row. Also, the rest of
// the floor depends only on the last diagonal, which makes dead ends cheap to remember.
import ./layout { Grid, Mat, Point, Shape }

pub type Outcome = found(List<Mat>) | impossible | out_of_steps

// What's done at a square, in the order that it's tried.
table Choice      | shape: Shape? | next: Choice? {
  already_covered | none          | :across
  across          | :across       | :down
  down            | :down         | :half
  half            | :half         | none
}

// All that matters about a partial layout at the start of a diagonal.
data Frontier { at: Size, halves_left: Int, last_diagonal: List<u8> }

pub type Search {
  grid: Grid,
  squares: List<Point>,        // The floor, in the order that it's visited.
  choices: List<Choice> = [],  // One for each square that's been visited.
  shapes: List<Shape?>,        // For each square of the grid, the mat that starts there.
  halves_left: Int = 0,
  dead_ends: Set<Frontier> = Set(),  // These hold for every number of halves, so they're kept.
  pub readonly steps_taken: Int = 0,
}

fn diagonal(square: Point) -> Int { square.x + square.y }

pub fn Search.new(take grid: Grid) -> Search {
  var squares = grid.floor_squares()
  squares.sort_by_int(diagonal)
  shapes = List<Shape?>.filled(grid.squares.size, none)
  Search { grid, squares, shapes }
}

fn Search.shape_at(self, x: Int, y: Int) -> Shape? {
  if @grid.is_floor(x, y) { @shapes[y * @grid.width + x] } else { none }
}

// Four corners meet at a point unless a full mat joins two of the squares around it. For the point
// at this square's top right, a mat across from here is the last chance.
fn Search.must_lie_across(self, x: Int, y: Int) -> Bool {
  @grid.is_floor(x, y - 1)
    and @grid.is_floor(x + 1, y - 1)
    and @grid.is_floor(x + 1, y)
    and @shape_at(x, y - 1) is none | some(:half)
    and @shape_at(x + 1, y - 1) != :down
}

// Returns the first choice that fits the next square, starting from `first`.
fn Search.first_fit(self, first: Choice?) -> Choice? {
  Point { x, y } = @squares[@choices.size]
  is_covered = @shape_at(x - 1, y) == :across or @shape_at(x, y - 1) == :down
  must_lie_across = @must_lie_across(x, y)
  var candidate = first
  while candidate is some(choice) {
    fits = match choice {
      :already_covered => true
      :across => @grid.is_floor(x + 1, y) and @shape_at(x + 1, y - 1) != :down
      :down => @grid.is_floor(x, y + 1)
      :half => @halves_left > 0
    }

    if fits
        and is_covered == (choice == :already_covered)
        and (choice == :across or not must_lie_across) {
      return choice
    }

    candidate = choice.next
  }

  none
}

fn Search.lay(edit self, choice: Choice) {
  square = @squares[@choices.size]
  @shapes[square.y * @grid.width + square.x] = choice.shape
  @choices.push(choice)
  if choice == :half { @halves_left -= 1 }
}

fn Search.take_up(edit self) -> Choice? {
  choice = try @choices.pop()
  square = @squares[@choices.size]
  @shapes[square.y * @grid.width + square.x] = none
  if choice == :half { @halves_left += 1 }
  choice
}

// Returns none unless the next square begins a diagonal.
fn Search.frontier(self) -> Frontier? {
  at = @choices.size
  if at == 0 or diagonal(@squares[at - 1]) == diagonal(@squares[at]) { return none }

  var last_diagonal = List<u8>()
  for i in reverse 0..at {
    if diagonal(@squares[i]) != diagonal(@squares[at - 1]) { break }
    last_diagonal.push(match @choices[i] {
      :across => 1
      :down => 2
      :half | :already_covered => 0
    })
  }

  Frontier { at, halves_left: @halves_left, last_diagonal }
}

fn Search.mats(self) -> List<Mat> {
  @grid.floor_squares().filter_map(square => Mat {
    x: square.x,
    y: square.y,
    shape: try @shape_at(square.x, square.y),
  })
}

// Settles the next square with a choice from `untried` on. Returns false at a dead end.
fn Search.advance(edit self, untried: Choice?) -> Bool {
  if @choices.size == @squares.size { return false }
  is_first_try = untried == :already_covered
  if is_first_try and @frontier() is some(frontier) and @dead_ends.has(frontier) { return false }

  if @first_fit(untried) is some(choice) {
    @lay(choice)
    return true
  }

  if @frontier() is some(frontier) { @dead_ends.add(frontier) }
  false
}

// Gives up after `max_steps`, each of which settles a square or goes back by one.
pub fn Search.find(edit self, halves: Size, max_steps: Int) -> Outcome {
  while @take_up() is not none {}
  @halves_left = halves

  var untried: Choice? = :already_covered
  for _ in 0..max_steps {
    @steps_taken += 1
    if @choices.size == @squares.size and @halves_left == 0 { return :found(@mats()) }
    if @advance(untried) {
      untried = :already_covered
    } else {
      last = @take_up() else return :impossible
      untried = last.next
    }
  }

  :out_of_steps
}
