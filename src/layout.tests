import ./sketches { grid_of, mats_of }

test "the traditional layouts are valid" {
  expect is_valid(grid_of(".../.../..."), mats_of("<>^/^ov/v<>"))
  expect is_valid(grid_of(".../.H./..."), mats_of("<>^/^Hv/v<>"))
  expect is_valid(grid_of("..../..../...."), mats_of("<><>/^<>^/v<>v"))
}

test "a gap, an overlap or a mat that's off the floor is refused" {
  expect not covers_floor(grid_of("..."), mats_of("<>"))
  expect not covers_floor(grid_of("..."), mats_of("<<>"))
  expect not covers_floor(grid_of("."), mats_of("o") + mats_of("o"))
  expect not covers_floor(grid_of(each(".H", ".A", "._", ".")), mats_of("<>"))
}

test "four corners are found, whatever the mats' shapes" {
  expect four_corner_points(mats_of("oo/oo")) == [Point { x: 1, y: 1 }]
  expect four_corner_points(mats_of("<><>/<><>")) == [Point { x: 2, y: 1 }]
  expect four_corner_points(mats_of("^^/vv/o<>")) == [Point { x: 1, y: 2 }]
  expect not is_valid(grid_of("../.."), mats_of("oo/oo"))
}

test "three mats may meet at a hearth's corner" {
  expect is_valid(grid_of("../.H"), mats_of("oo/oH"))
}

test "a full mat points at an alcove that's just beyond either short end" {
  expect not respects_alcoves(grid_of("..A"), mats_of("<>"))
  expect not respects_alcoves(grid_of("A.."), mats_of("A<>"))
  expect not respects_alcoves(grid_of("././A"), mats_of("^/v"))
  expect not respects_alcoves(grid_of("A/./."), mats_of("A/^/v"))
}

test "a long side, a corner and a half mat may touch an alcove, and an end a hearth or a wall" {
  expect respects_alcoves(grid_of("AAAA/H.._/AAAA"), mats_of("AAAA/H<>"))
  expect respects_alcoves(grid_of("AHA/A.A/A.A/A_A"), mats_of("AHA/A^A/AvA"))
  expect respects_alcoves(grid_of("AAA/A.A/AAA"), mats_of("AAA/AoA"))
  expect respects_alcoves(grid_of("...A"), mats_of("<>o"))
  expect respects_alcoves(grid_of("_../A__"), mats_of("_<>"))
}
