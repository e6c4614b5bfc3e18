// Collects the layouts of one room that are worth choosing from.
//
// Two layouts with as many half mats cost the same, so one of each is enough. Once the room has
// some `ideal` number of halves, more of them never make the inn cheaper. So its menu ends at its
// first layout with that many or more.
import ./layout {
  Grid, Mat, Measure, Shape, count_halves, follows_custom, follows_rules, halves_in,
}
import ./pattern
import ./repair
import ./search { Search }

pub data Menu {
  by_halves: Map<Size, List<Mat>>,
  is_complete: Bool,       // False if the search ran out of steps, and so may have missed a layout.
  respects_alcoves: Bool,  // If true, none of its layouts has a mat that points at one.
}

// There's something to choose, and every choice is a valid layout of this room.
pub spec fn is_menu_for(menu: Menu, grid: Grid) -> Bool {
  not menu.by_halves.is_empty() and has_valid_layouts(menu, grid)
}

spec fn has_valid_layouts(menu: Menu, grid: Grid) -> Bool {
  every halves, mats in menu.by_halves {
    follows_rules(grid, mats)
      and halves == halves_in(mats)
      and mats.size <= grid.squares.size
      and if menu.respects_alcoves { follows_custom(grid, mats) }
  }
}

// Either none of its layouts points at an alcove, or they all do.
pub spec fn is_by_custom(menu: Menu, grid: Grid) -> Bool {
  every _, mats in menu.by_halves { follows_custom(grid, mats) == menu.respects_alcoves }
}

type FullShape = Shape where it != :half
type Offset = Int where 0 <= it <= 1

fn brick_at(grid: Grid, shape: FullShape, offset: Offset, x: Measure, y: Measure) -> Shape? {
  (dx, dy) = (shape.width - 1, shape.depth - 1)
  if (x + y) % 2 == offset {
    if grid.is_floor(x + dx, y + dy) { shape } else { :half }
  } else {
    if grid.is_floor(x - dx, y - dy) { none } else { :half }
  }
}

// Lays full mats like bricks in a wall, and a half mat wherever an edge cuts one. That puts a joint
// against the side of a mat everywhere, so it's valid on any floor, and needs no search.
fn bricks(grid: Grid, shape: FullShape, offset: Offset) -> List<Mat> {
  claim never panics
  claim follows_rules(grid, result) and result.size <= grid.squares.size

  pattern.mats_of(grid, (x, y) => brick_at(grid, shape, offset, x, y))
}

// Each point with floor all around it needs a full mat to pass it, and a mat passes only two. So at
// least as many squares as there are such points are under full mats.
fn most_halves(grid: Grid) -> Int {
  claim result <= grid.squares.size

  grid.floor_squares().count(square => {
    (x, y) = (square.x, square.y)
    not (grid.is_floor(x + 1, y) and grid.is_floor(x, y + 1) and grid.is_floor(x + 1, y + 1))
  })
}

fn menu_of_bricks(grid: Grid, respects_alcoves: Bool) -> Menu {
  claim never panics
  claim has_valid_layouts(result, grid) and result.respects_alcoves == respects_alcoves
  claim respects_alcoves or not result.by_halves.is_empty()

  var menu = Menu { by_halves: Map(), is_complete: true, respects_alcoves }
  for shape in [Shape.across, Shape.down] {
    for offset in 0..2 {
      mats = bricks(grid, shape, offset)
      if respects_alcoves and not layout.respects_alcoves(grid, mats) { continue }
      menu.by_halves[count_halves(mats)] = mats
    }
  }

  menu
}

fn searched(take start: Menu, grid: Grid, ideal: Int, max_steps: Size) -> Menu {
  proved require has_valid_layouts(start, grid)
  claim never panics
  claim terminates
  claim has_valid_layouts(result, grid) and result.respects_alcoves == start.respects_alcoves
  claim start.by_halves.is_empty() or not result.by_halves.is_empty()

  spec before = start
  var menu = start
  var search = Search(grid, menu.respects_alcoves and grid.squares.has(:alcove))
  for halves in grid.floor_area() % 2..=most_halves(grid) by 2 {
    invariant has_valid_layouts(menu, grid)
    invariant menu.respects_alcoves == before.respects_alcoves
    invariant before.by_halves.is_empty() or not menu.by_halves.is_empty()
    invariant search.respects_alcoves == (before.respects_alcoves and grid.squares.has(:alcove))
    invariant search.grid == grid and 0 <= search.steps_taken <= max_steps

    if not menu.by_halves.has(halves) {
      // Keep some steps back, since a hard number is often followed by an easy one.
      match search.find(halves, (max_steps - search.steps_taken).ceil_div(2)) {
        :found(mats) => menu.by_halves[count_halves(mats)] = mats
        :impossible => {}
        :out_of_steps => menu.is_complete = false
      }
    }

    if halves >= ideal and menu.by_halves.has(halves) {
      menu.by_halves.retain((count, _) => count <= halves)
      break
    }
  }

  menu
}

// A search that ignores the custom may still come upon a layout that follows it. The room can do
// without the others then.
fn by_custom(take menu: Menu, grid: Grid) -> Menu {
  proved require is_menu_for(menu, grid)
  claim never panics
  claim is_menu_for(result, grid) and is_by_custom(result, grid)
  claim every halves, mats in menu.by_halves {
    if follows_custom(grid, mats) { result.by_halves.get(halves) == mats }
  }

  var kept = menu
  kept.respects_alcoves = kept.by_halves.any((_, mats) => layout.respects_alcoves(grid, mats))
  if kept.respects_alcoves {
    kept.by_halves.retain((_, mats) => layout.respects_alcoves(grid, mats))
  }

  kept
}

// Every room gets a layout, so the custom gives way if there's none that follows it.
pub fn menu_for(grid: Grid, ideal: Int, max_steps: Size) -> Menu {
  claim never panics
  claim terminates
  claim is_menu_for(result, grid) and is_by_custom(result, grid)

  var menu = menu_of_bricks(grid, true)
  if not menu.by_halves.is_empty() { return searched(menu, grid, ideal, max_steps) }

  // A step of the repair takes several times as long as one of the search.
  repaired = repair.find(grid, max_steps / 10)
  if repaired is not :impossible { menu = searched(menu, grid, ideal, max_steps) }
  if repaired is :found(mats) and not menu.is_complete { menu = with_layout(menu, grid, mats) }
  if menu.by_halves.is_empty() {
    pointing = searched(menu_of_bricks(grid, false), grid, ideal, max_steps)
    menu = Menu { ..pointing, is_complete: pointing.is_complete and menu.is_complete }
  }

  by_custom(menu, grid)
}

// Adds a layout that the search didn't find, if it's valid and has a new number of halves.
pub fn with_layout(take menu: Menu, grid: Grid, mats: [Mat]) -> Menu {
  proved require has_valid_layouts(menu, grid)
  claim never panics
  claim has_valid_layouts(result, grid) and if is_menu_for(menu, grid) { is_menu_for(result, grid) }
  claim if follows_rules(grid, mats) { result.by_halves.has(halves_in(mats)) }
  claim if follows_custom(grid, mats) or not menu.respects_alcoves {
    result.respects_alcoves == menu.respects_alcoves
  }

  claim every halves, each in menu.by_halves { result.by_halves.get(halves) == each }
  claim every halves, each in result.by_halves { menu.by_halves.has(halves) or each == mats }

  var offered = menu
  halves = count_halves(mats)
  if not offered.by_halves.has(halves) and layout.is_valid(grid, mats) {
    proof layout.mats_fill_area(grid, mats)
    offered.by_halves[halves] = copy mats
    if not layout.respects_alcoves(grid, mats) { offered.respects_alcoves = false }
  }

  offered
}

// Like with_layout, but a layout that respects the alcoves always wins over one that doesn't.
pub fn with_layout_by_custom(take menu: Menu, grid: Grid, mats: [Mat]) -> Menu {
  proved require is_menu_for(menu, grid) and is_by_custom(menu, grid)
  claim never panics
  claim is_menu_for(result, grid) and is_by_custom(result, grid)
  claim if menu.respects_alcoves { result.respects_alcoves }
  claim if follows_rules(grid, mats) and follows_custom(grid, mats) {
    result.respects_alcoves and result.by_halves.has(halves_in(mats))
  }

  if layout.respects_alcoves(grid, mats) == menu.respects_alcoves {
    return with_layout(menu, grid, mats)
  }

  if menu.respects_alcoves or not layout.is_valid(grid, mats) { return menu }
  Menu { ..menu_of(mats, grid), is_complete: false }
}

fn menu_of(mats: [Mat], grid: Grid) -> Menu {
  proved require follows_rules(grid, mats)
  claim never panics
  claim is_menu_for(result, grid) and result.by_halves.has(halves_in(mats))
  claim every _, each in result.by_halves { each == mats }

  proof layout.mats_fill_area(grid, mats)
  Menu {
    by_halves: Map.of_pairs([(count_halves(mats), copy mats)]),
    is_complete: true,
    respects_alcoves: layout.respects_alcoves(grid, mats),
  }
}
