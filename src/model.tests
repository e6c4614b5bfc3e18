// A slow and plain way to list a small room's layouts, which shares nothing with the search.
import ./layout { Grid, Point }
import ./sketches

// Whether four different mats are around the top left corner of this square.
fn has_four_mats(owners: Map<Point, Int>, x: Int, y: Int) -> Bool {
  around = [(x - 1, y - 1), (x, y - 1), (x - 1, y), (x, y)]
  Set.of(around.filter_map(((u, v)) => owners.get(Point { x: u, y: v }))).size == 4
}

// Whether an alcove comes next, going from either of a full mat's squares through the other.
fn is_in_line_with_alcove(grid: Grid, a: Point, b: Point) -> Bool {
  grid.at(2 * a.x - b.x, 2 * a.y - b.y) == :alcove
    or grid.at(2 * b.x - a.x, 2 * b.y - a.y) == :alcove
}

// `owners` gives the number of the mat on each square that's covered.
fn fill(grid: Grid, at: Int, edit owners: Map<Point, Int>, halves: Size, edit counts: Set<Size>) {
  if at > 0 and has_four_mats(owners, (at - 1) % grid.width, (at - 1) / grid.width) { return }
  if at == grid.squares.size {
    counts.add(halves)
    return
  }

  here = Point { x: at % grid.width, y: at / grid.width }
  if not grid.is_floor(here.x, here.y) or owners.has(here) {
    fill(grid, at + 1, edit owners, halves, edit counts)
    return
  }

  owners[here] = at
  fill(grid, at + 1, edit owners, halves + 1, edit counts)
  for other in [Point { ..here, x: here.x + 1 }, Point { ..here, y: here.y + 1 }] {
    if not grid.is_floor(other.x, other.y) or owners.has(other) { continue }
    if is_in_line_with_alcove(grid, here, other) { continue }
    owners[other] = at
    fill(grid, at + 1, edit owners, halves, edit counts)
    _ = owners.swap_remove(other)
  }

  _ = owners.swap_remove(here)
}

// Returns every number of half mats that a valid layout of the room can have, if no mat points at
// an alcove.
pub fn half_counts(grid: Grid) -> Set<Size> {
  var owners = Map<Point, Int>(), counts = Set<Size>()
  fill(grid, 0, edit owners, 0, edit counts)
  counts
}

// A room in which every layout points may have any of them. `half_counts_of` is either model's.
pub fn allowed_counts(grid: Grid, half_counts_of: fn(Grid) -> Set<Size>) -> Set<Size> {
  counts = half_counts_of(grid)
  if counts.is_empty() { half_counts_of(sketches.without_alcoves(grid)) } else { counts }
}
