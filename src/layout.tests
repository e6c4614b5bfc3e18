import ./sketches { grid_of, mats_of }

test "the traditional layouts are valid" {
  expect is_valid(grid_of(".../.../..."), mats_of("<>^/^ov/v<>"))
  expect is_valid(grid_of(".../.H./..."), mats_of("<>^/^Hv/v<>"))
  expect is_valid(grid_of("..../..../...."), mats_of("<><>/^<>^/v<>v"))
}

test "a gap, an overlap or a mat that's off the floor is refused" {
  expect not covers_floor(grid_of("..."), mats_of("<>"))
  expect not covers_floor(grid_of("..."), mats_of("<<>"))
  expect not covers_floor(grid_of("."), mats_of("o") + mats_of("o"))
  expect not covers_floor(grid_of(each(".H", ".A", "._", ".")), mats_of("<>"))
}

test "four corners are found, whatever the mats' shapes" {
  expect four_corner_points(mats_of("oo/oo")) == [Point { x: 1, y: 1 }]
  expect four_corner_points(mats_of("<><>/<><>")) == [Point { x: 2, y: 1 }]
  expect four_corner_points(mats_of("^^/vv/o<>")) == [Point { x: 1, y: 2 }]
  expect not is_valid(grid_of("../.."), mats_of("oo/oo"))
}

test "three mats may meet at a hearth's corner" {
  expect is_valid(grid_of("../.H"), mats_of("oo/oH"))
}
