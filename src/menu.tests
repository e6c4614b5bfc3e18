import ./sketches { grid_of, mats_of }

// Takes the room, the layouts that were found and the old one, and returns those on the menu.
fn listed(room: Str, found: [Str], old_mats: Str) -> List<List<Mat>> {
  by_halves = Map.of(found, sketch => (layout.count_halves(mats_of(sketch)), mats_of(sketch)))
  menu_for(grid_of(room), by_halves, mats_of(old_mats)).values()
}

test "an old layout that respects the alcoves replaces those that don't, but only if it's valid" {
  expect listed("..A/..A", ["<>/<>"], "^^/vv") == [mats_of("^^/vv")]
  expect listed("..A/..A", ["<>/<>"], "oo/oo") == [mats_of("<>/<>")]
}

test "a layout that respects the alcoves by chance replaces those that don't" {
  expect listed("..A", ["<>"], "") == [mats_of("<>")]
  expect listed("..A", ["<>", "oo"], "") == [mats_of("oo")]
}

test "a valid old layout that points is listed last, unless another has as many halves" {
  expect listed("..A", ["oo"], "<>") == [mats_of("oo"), mats_of("<>")]
  expect listed("..A/..A", ["^^/vv"], "<>/<>") == [mats_of("^^/vv")]
}
