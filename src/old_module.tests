// These tests call the real C code.
import ./layout { Point, Square, max_measure }
import ./sketches { SmallRoom, grid_of, mats_of }

fn part(x: Int, y: Int, width: Int, depth: Int) -> Rectangle { Rectangle { x, y, width, depth } }

test "a room is gridded from its top left corner, wherever that is" {
  floors = [part(10, 20, 3, 2), part(10, 21, 2, 2)]
  expect OldModule.grid(floors, [part(12, 20, 2, 1)], [part(11, 21, 1, 1)])
    == grid_of("..AA/.H._/..__")
  expect OldModule.grid([part(max_measure, max_measure, 2, 1)], [], []) == grid_of("..")
}

test "a room of several rows can stand at the largest x" {
  expect OldModule.grid([part(max_measure, 0, 2, 2)], [], []) == grid_of("../..")
}

test "a hearth has to be on the floor" {
  floors = [part(0, 0, 3, 3)]
  expect OldModule.grid(floors, [], [part(2, 2, 2, 1)]) fails :stray_hearth
  expect OldModule.grid(floors, [part(0, 0, 1, 1)], [part(0, 0, 1, 1)]) fails :stray_hearth
}

test "a room with more squares than C can count is refused" {
  expect OldModule.grid([part(0, 0, 65_536, 32_768)], [], []) fails :too_large
  far = part(max_measure, max_measure, max_measure, max_measure)
  expect OldModule.grid([part(0, 0, 1, 1), far], [], []) fails :too_large
}

type Small = Int where 1 <= it <= 4
data SmallPart { x: Small, y: Small, width: Small, depth: Small }

fn rectangles(parts: [SmallPart]) -> List<Rectangle> {
  parts.map(each => part(each.x, each.y, each.width, each.depth))
}

fn moved(parts: [Rectangle], dx: Int, dy: Int) -> List<Rectangle> {
  parts.map(each => Rectangle { ..each, x: each.x + dx, y: each.y + dy })
}

fn is_in(parts: [Rectangle], x: Int, y: Int) -> Bool {
  parts.any(each => each.x <= x < each.x + each.width and each.y <= y < each.y + each.depth)
}

test "each square of the grid is what the plan says" (
  floor_parts: List<SmallPart>,
  alcove: SmallPart?,
  hearth_parts: List<SmallPart>,
) {
  floors = rectangles(floor_parts) + [part(0, 0, 4, 4)]
  alcoves = if alcove is some(one) { rectangles([one]) } else { List<Rectangle>() }
  hearths = rectangles(hearth_parts.first_items(2))
  var expected = List<(Point, Square)>(), has_stray = false
  for y in 0..9 {
    for x in 0..9 {
      under: Square = if is_in(alcoves, x, y) {
        :alcove
      } else if is_in(floors, x, y) {
        :floor
      } else {
        :outside
      }

      if is_in(hearths, x, y) and under != :floor { has_stray = true }
      expected.push((Point { x, y }, if is_in(hearths, x, y) { :hearth } else { under }))
    }
  }

  if has_stray {
    expect OldModule.grid(floors, alcoves, hearths) fails :stray_hearth
    return
  }

  grid = OldModule.grid(floors, alcoves, hearths)
  for (point, square) in expected { expect grid.at(point.x, point.y) == square }
}

test "a room has the same grid wherever it stands" (
  floor_parts: List<SmallPart>,
  alcove: SmallPart,
) {
  (dx, dy) = (each(0, max_measure - 4), each(0, max_measure - 4))
  floors = rectangles(floor_parts) + [part(0, 0, 4, 4)]
  (alcoves, hearths) = (rectangles([alcove]), [part(0, 3, 1, 1)])
  expect OldModule.grid(moved(floors, dx, dy), moved(alcoves, dx, dy), moved(hearths, dx, dy))
    == OldModule.grid(floors, alcoves, hearths)
}

test "rows are staggered with half mats" {
  expect OldModule.fill_rows(grid_of("..../..../....")) == mats_of("<><>/o<>o/<><>")
  expect OldModule.fill_rows(grid_of(".../.H./...")) == mats_of("<>o/oHo/<>o")
}

test "a half mat doesn't always mend the trouble" {
  mats = OldModule.fill_rows(grid_of("__..../....../......"))
  expect mats == mats_of("__<><>/<>o<>o/oo<><>")
  expect layout.four_corner_points(mats) == [Point { x: 2, y: 2 }]
}

test "the old filling always covers the floor" (room: SmallRoom) {
  expect layout.covers_floor(room.grid(), OldModule.fill_rows(room.grid()))
}
