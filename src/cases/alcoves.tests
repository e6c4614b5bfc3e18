// Rooms whose new layouts keep from pointing at their alcoves.
import server/scenarios
import ../main { expect_prints, prices, report_for }

test "an old layout that points at the alcove says so, and the new one doesn't point"
    with scenarios {
  input = """
    price full 12000
    price half 8000
    room Pine
    own full P1 P2 P3 P4 P5 P6 P7
    floor 0 0 4 4
    alcove 4 0 1 2

    """
  expect_prints("", input, """
    Pine: 8-mat floor
    Old layout (points at the alcove)    New layout
    ┌───────────┬───────────┬─────┐      ┌─────┬───────────┬─────┬─────┐
    │    P1     │    P2     │░░░░░│      │     │    P2     │     │░░░░░│
    ├─────┬─────┴─────┬─────┤░░░░░│      │ P1  ├─────┬─────┤ P3  │░░░░░│
    │ new │    P3     │ new │░░░░░│      │     │     │     │     │░░░░░│
    ├─────┴─────┬─────┴─────┼─────┘      ├─────┤ P4  │ P5  ├─────┼─────┘
    │    P4     │    P5     │            │     │     │     │     │
    ├─────┬─────┴─────┬─────┤            │ P6  ├─────┴─────┤ P7  │
    │ new │    P6     │ new │            │     │    new    │     │
    └─────┴───────────┴─────┘            └─────┴───────────┴─────┘

    ▓ hearth   ░ alcove   X four corners meet   new: a mat to buy

                      Old layout  New layout
    Full mats reused           6           7
    Half mats reused           0           0
    Full mats to buy           0           1
    Half mats to buy           4           0
    Cost                 ¥32,000     ¥12,000

    The new layout saves ¥20,000.
    No valid layout that respects the alcoves is cheaper.

    """)
}

test "no mat in the order points at its own room's alcove" with scenarios {
  input = """
    price full 12000
    price half 8000
    stock full S1 S2
    room Plum
    own full U1 U2 U3 U4 U5
    floor 10 20 4 4
    alcove 9 22 1 2
    room Passage
    floor 10 22 2 1

    """
  expect_prints("--order", input, """
    Plum: buy 1 full and 0 half, ¥12,000
      10 20 down own U1
      11 20 across own U2
      13 20 down own U3
      11 21 down own U4
      12 21 down own U5
      10 22 down stock S1
      13 22 down stock S2
      11 23 across new

    Passage: buy 1 full and 0 half, ¥12,000
      10 22 across new

    In all: buy 2 full and 0 half, ¥24,000
    No valid layout that respects the alcoves is cheaper.

    """)
}

test "halves are bought to respect two alcoves, though a full mat is left over" with scenarios {
  input = """
    price full 12000
    price half 8000
    stock full A1 A2
    room Gallery
    alcove 0 0 1 1
    floor 0 0 1 6
    alcove 0 5 1 1

    """
  expect_prints("--order", input, """
    Gallery: buy 0 full and 2 half, ¥16,000
      0 1 half new
      0 2 down stock A1
      0 4 half new

    In all: buy 0 full and 2 half, ¥16,000
    Left over from the new layout: A2
    No valid layout that respects the alcoves is cheaper.

    """)
}

test "a mat may have its side or corner at an alcove, and its end at a hearth" with scenarios {
  input = """
    price full 12000
    price half 8000
    room Veranda
    floor 0 0 5 1
    hearth 0 0 1 1
    alcove 1 1 2 1
    alcove 5 1 1 1

    """
  expect_prints("", input, """
    Veranda: 2-mat floor
    Old layout                               New layout
    ┌─────┬───────────┬───────────┐          ┌─────┬───────────┬───────────┐
    │▓▓▓▓▓│    new    │    new    │          │▓▓▓▓▓│    new    │    new    │
    └─────┼───────────┼───────────┼─────┐    └─────┼───────────┼───────────┼─────┐
          │░░░░░░░░░░░│           │░░░░░│          │░░░░░░░░░░░│           │░░░░░│
          └───────────┘           └─────┘          └───────────┘           └─────┘

    ▓ hearth   ░ alcove   X four corners meet   new: a mat to buy

                      Old layout  New layout
    Full mats reused           0           0
    Half mats reused           0           0
    Full mats to buy           2           2
    Half mats to buy           0           0
    Cost                 ¥24,000     ¥24,000

    The new layout costs the same.
    No valid layout that respects the alcoves is cheaper.

    """)
}

test "an alcove is respected in a room that isn't drawn to scale, and a far one is ignored"
    with scenarios {
  input = """
    price full 12000
    price half 8000
    room Two landings
    floor 100 200 2 1
    alcove 9000 200 1 1
    floor 4000 7000 1 3
    alcove 4000 6999 1 1

    """
  expect_prints("--order", input, """
    Two landings: buy 2 full and 1 half, ¥32,000
      100 200 across new
      4000 7000 half new
      4000 7001 down new

    In all: buy 2 full and 1 half, ¥32,000
    No valid layout that respects the alcoves is cheaper.

    """)
}

test "a hall that's too large to search still respects alcoves that all bricks point at" {
  alcoves =
    each("alcove 20 1 3 2", "alcove 0 9 1 4\nalcove 9 0 4 1", "alcove 1 1 2 2\nalcove 61 20 1 3")
  text = report_for("{prices}room Hall\nfloor 1 1 60 40\n{alcoves}", each(0, 10_000))
  expect text.lines().has("New layout") and text.ends_with("Try a larger --steps.\n")
}
