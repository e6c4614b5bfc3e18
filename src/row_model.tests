// A second model, for rooms that are too large to list the layouts of. It lays every possible row
// below every possible row, and keeps only what the next one can see. Unlike the search, it never
// goes back or stops early, and it follows all the numbers of halves at once.
import ./layout { Grid }

// The line below a row. Each field has a bit for each x.
data Edge {
  crossed: u64 = 0,  // The squares whose mat goes on into the next row.
  joints: u64 = 0,   // The points where two mats' bottom corners meet.
}

// For each edge, bit n is set if it can be reached with n half mats.
type Reached = Map<Edge, u64>

// A full mat that starts at x can't lie a way in which its short end would meet an alcove.
type Row { is_floor: List<Bool>, may_go_right: List<Bool>, may_go_down: List<Bool>, above: Edge }

fn bit(x: Int) -> u64 { u64(1) << x }

// Lays the rest of the row, from x. `has_corner` says whether a mat's bottom right corner is there.
fn Row.lay(self, x: Int, below: Edge, has_corner: Bool, halves: u64, edit reached: Reached) {
  if x == @is_floor.size {
    reached.get_or_insert(below, 0) |= halves
    return
  }

  is_crossed = (@above.crossed & bit(x)) != 0
  if not @is_floor[x] {
    if not is_crossed { @lay(x + 1, below, false, halves, edit reached) }
    return
  }

  // Two mats meet at x in this row, so two mustn't meet there in the row above.
  if (@above.joints & bit(x)) != 0 and @is_floor[x - 1] { return }

  ended = Edge { ..below, joints: below.joints | (if has_corner { bit(x) } else { 0 }) }
  if is_crossed {
    @lay(x + 1, ended, true, halves, edit reached)
    return
  }

  @lay(x + 1, ended, true, halves * 2, edit reached)
  if @may_go_down[x] {
    @lay(x + 1, Edge { ..below, crossed: below.crossed | bit(x) }, false, halves, edit reached)
  }

  if @may_go_right[x] and @is_floor.get(x + 1) == true and (@above.crossed & bit(x + 1)) == 0 {
    @lay(x + 2, ended, true, halves, edit reached)
  }
}

// Returns every number of half mats that a valid layout of the room can have, if no mat points at
// an alcove. The time grows steeply with the room's width, and it panics if there can be 64 halves.
pub fn half_counts(grid: Grid) -> Set<Size> {
  var reached: Reached = Map.of_pairs([(Edge {}, u64(1))])
  for y in 0..=grid.depth {
    var row = Row {
      is_floor: List.filled_by(grid.width, x => grid.is_floor(x, y)),
      may_go_right: List.filled_by(
        grid.width,
        x => [x - 1, x + 2].all(u => grid.at(u, y) != :alcove),
      ),
      may_go_down: List.filled_by(
        grid.width,
        x => [y - 1, y + 2].all(v => grid.at(x, v) != :alcove),
      ),
      above: Edge {},
    }

    var next: Reached = Map()
    for above, halves in reached {
      row.above = above
      row.lay(0, Edge {}, false, halves, edit next)
    }

    reached = next
  }

  var counts = Set<Size>()
  for n in 0..64 {
    if ((reached.get(Edge {}) else 0) & bit(n)) != 0 { counts.add(n) }
  }

  counts
}
