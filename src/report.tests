import ./parser
import ./sketches { grid_of, mats_of }

// The plan's own floor isn't used, since the room is given as a sketch.
fn report_for(stock_line: Str, room: Str, old_mats: Str) -> Text {
  inn = parser.parse("price full 100\nprice half 70\n{stock_line}\nroom A\nfloor 0 0 1 1")
  grids = [grid_of(room)]
  write(
    inn,
    inn.rooms,
    grids,
    planner.compare(grids, [mats_of(old_mats)], inn.existing, inn.prices, 1_000),
  )
}

test "mats that aren't needed are listed" {
  text = report_for("stock half g h\nstock full F", ".", "o")
  expect text.starts_with("A: 0.5-mat floor\n")
  expect text.ends_with("""
    Left over from the new layout: F h
    The new layout costs the same.
    No valid layout is cheaper.

    """)
}

test "an old layout that's cheaper but not valid is explained" {
  text = report_for("stock half a b c d", "../..", "oo/oo")
  expect text.contains("Old layout (not valid)") and not text.contains("New layout (not valid)")
  expect text.ends_with("""
    The old layout isn't valid, so it can't be laid.
    The new layout costs ¥100 more.
    No valid layout is cheaper.

    """)
}

test "a room with no floor left is still drawn" {
  expect report_for("", "H", "").contains("│▓▓▓▓▓│       │▓▓▓▓▓│")
}

test "a room's own mats that aren't needed are listed under its drawings, and not with the stock" {
  inn = parser.parse(
    "price full 100\nprice half 70\nstock full S\nroom A\nown half g h\nown full F\nfloor 0 0 1 1"
  )
  grids = [grid_of(".")]
  text = write(
    inn,
    inn.rooms,
    grids,
    planner.compare(grids, [mats_of("o")], inn.existing, inn.prices, 1_000),
  )
  expect text.contains(
    "│  g  │       │  g  │\n└─────┘       └─────┘\nLeft over in this room: F h\n\n"
  )
  expect text.contains("Left over from the new layout: S\n")
}

test "a title says that a mat points at the alcove, unless it says that the layout isn't valid" {
  expect report_for("", "...A", "o<>").contains("\nOld layout (points at the alcove)  ")
  expect report_for("", "...A", "<>o").contains("\nOld layout  ")
  expect report_for("", "...A", "_<>").contains("\nOld layout (not valid)  ")
}
