import ./sketches { grid_of, mats_of }

fn picture(room: Str, mats: Str, labels: [Str]) -> Text {
  var labeled = List<Labeled>()
  for i, mat in mats_of(mats) { labeled.push(Labeled { mat, label: labels[i] }) }
  draw(grid_of(room), labeled).join("\n")
}

test "mats, a hearth and an alcove" {
  expect picture("...A/.H.A/..._", "<>^/^Hv/v<>", ["A", "B", "C", "new"]) == """
    ┌───────────┬─────┬─────┐
    │     A     │     │░░░░░│
    ├─────┬─────┤  B  │░░░░░│
    │     │▓▓▓▓▓│     │░░░░░│
    │  C  ├─────┴─────┼─────┘
    │     │    new    │
    └─────┴───────────┘
    """
}

test "four corners are marked, and a long or wide label widens the squares" {
  expect picture("../..", "oo/oo", ["松の間1", "b", "c", "d"]) == """
    ┌───────┬───────┐
    │松の間1│   b   │
    ├───────X───────┤
    │   c   │   d   │
    └───────┴───────┘
    """
}

test "pictures go side by side if they fit" {
  expect pair_up(["a", "松の"], ["b", "c"]) == ["a       b", "松の    c"]
  expect pair_up(["a".repeat(48)], ["b".repeat(48)]).size == 1
  expect pair_up(["a".repeat(49)], ["b".repeat(48)]) == ["a".repeat(49), "b".repeat(48)]
}
