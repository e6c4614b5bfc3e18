// Inns in which some room does point at its alcove, and which room that is.
import server/scenarios { run_command }
import ../main { expect_prints, inn_prices, with_tool }

// What's written beside the order for a room that points.
fn warning_of(room: Str) -> Text { "relay: in room {room}, a mat points at the alcove\n" }

test "a new layout that has to point says so, in its title or beside the order" with scenarios {
  // The first room's old layout is cheaper than two halves, and the second has no other choice.
  room = each("floor 0 0 2 1\nalcove 2 0 1 1", "floor 0 0 2 2\nalcove 2 0 1 2\nalcove 0 2 2 1")
  input = "{inn_prices}room Tea room\n{room}\nroom Pine\nfloor 0 0 4 4\nalcove 4 0 1 2\n"
  with_tool(() => {
    lines = run_command("", input).stdout.lines()
    expect lines.filter_map(line => line.cut_text("New layout").1).first_items(2)
      == [" (points at the alcove)", ""]
    order = run_command("--order", input)
    expect order.exit_code == 0 and order.stdout.contains("  0 0 across new\n")
    expect order.stderr == warning_of("Tea room")
  })
}

test "a room in which every layout points is laid afresh if that's cheaper" with scenarios {
  input = """
    price full 12000
    price half 8000
    stock half h1 h2 h3 h4
    room Nook
    floor 1 1 2 3
    alcove 1 0 2 1
    alcove 0 3 1 1
    alcove 3 1 1 2

    """
  expect_prints("", input, """
    Nook: 3-mat floor
    Old layout (points at the alcove)    New layout (points at the alcove)
          ┌───────────┐                        ┌───────────┐
          │░░░░░░░░░░░│                        │░░░░░░░░░░░│
          ├───────────┼─────┐                  ├─────┬─────┼─────┐
          │    new    │░░░░░│                  │ h1  │ h2  │░░░░░│
          ├───────────┤░░░░░│                  ├─────┴─────┤░░░░░│
          │    new    │░░░░░│                  │    new    │░░░░░│
    ┌─────┼───────────┼─────┘            ┌─────┼─────┬─────┼─────┘
    │░░░░░│    new    │                  │░░░░░│ h3  │ h4  │
    └─────┴───────────┘                  └─────┴─────┴─────┘

    ▓ hearth   ░ alcove   X four corners meet   new: a mat to buy

                      Old layout  New layout
    Full mats reused           0           0
    Half mats reused           0           4
    Full mats to buy           3           1
    Half mats to buy           0           0
    Cost                 ¥36,000     ¥12,000

    The new layout saves ¥24,000.
    No valid layout that respects the alcoves is cheaper.

    """)
}

test "a room doesn't point at its alcove for a higher bill" with scenarios {
  input = """
    price full 12000
    price half 8000
    stock half H1 H2
    room Pine
    floor 1 0 4 4
    alcove 0 0 1 4
    alcove 5 1 1 2
    room Step
    own full T1
    floor 0 0 2 1
    alcove 2 0 1 1

    """
  expect_prints("", input, """
    Pine: 8-mat floor
    Old layout (points at the alcove)        New layout
    ┌─────┬───────────┬───────────┐          ┌─────┬─────┬─────┬───────────┐
    │░░░░░│    new    │    new    │          │░░░░░│ H1  │     │    new    │
    │░░░░░├─────┬─────┴─────┬─────┼─────┐    │░░░░░├─────┤ new ├─────┬─────┼─────┐
    │░░░░░│ H1  │    new    │ H2  │░░░░░│    │░░░░░│     │     │     │     │░░░░░│
    │░░░░░├─────┴─────┬─────┴─────┤░░░░░│    │░░░░░│ new ├─────┤ new │ new │░░░░░│
    │░░░░░│    new    │    new    │░░░░░│    │░░░░░│     │     │     │     │░░░░░│
    │░░░░░├─────┬─────┴─────┬─────┼─────┘    │░░░░░├─────┤ new ├─────┴─────┼─────┘
    │░░░░░│ new │    new    │ new │          │░░░░░│ H2  │     │    new    │
    └─────┴─────┴───────────┴─────┘          └─────┴─────┴─────┴───────────┘

    Step: 1-mat floor
    Old layout (points at the alcove)    New layout (points at the alcove)
    ┌───────────┬─────┐                  ┌───────────┬─────┐
    │    T1     │░░░░░│                  │    T1     │░░░░░│
    └───────────┴─────┘                  └───────────┴─────┘

    ▓ hearth   ░ alcove   X four corners meet   new: a mat to buy

                      Old layout  New layout
    Full mats reused           1           1
    Half mats reused           2           2
    Full mats to buy           6           7
    Half mats to buy           2           0
    Cost                 ¥88,000     ¥84,000

    The new layout saves ¥4,000.
    No valid layout that respects the alcoves is cheaper.

    """)
}

test "a room doesn't point and buy a half, when its own mats would do" with scenarios {
  input = """
    price full 12000
    price half 8000
    stock full S1 S2
    room Pine
    floor 1 0 4 4
    alcove 0 0 1 4
    alcove 5 1 1 2
    own full P1 P2 P3 P4 P5 P6 P7
    own half h1 h2 h3
    room Passage
    floor 0 0 4 1
    alcove 4 0 1 1

    """
  expect_prints(
    "--order",
    input,
    """
      Pine: buy 0 full and 0 half, ¥0
        1 0 half own h1
        2 0 down own P1
        3 0 across own P2
        1 1 down own P3
        3 1 down own P4
        4 1 down own P5
        2 2 down own P6
        1 3 half own h2
        3 3 across own P7
      Left over in this room: h3

      Passage: buy 0 full and 0 half, ¥0
        0 0 across stock S1
        2 0 across stock S2

      In all: buy 0 full and 0 half, ¥0
      No valid layout that respects the alcoves is cheaper.

      """,
    stderr: warning_of("Passage"),
  )
}

test "two rooms don't point where one would do" with scenarios {
  input = """
    price full 12000
    price half 8000
    stock half H1 H2
    room Step
    own full T1
    floor 0 0 2 1
    alcove 2 0 1 1
    room Closet
    floor 0 0 1 2
    room Porch
    floor 0 0 2 1
    alcove 2 0 1 1

    """
  expect_prints(
    "--order",
    input,
    """
      Step: buy 0 full and 0 half, ¥0
        0 0 across own T1

      Closet: buy 1 full and 0 half, ¥12,000
        0 0 down new

      Porch: buy 0 full and 0 half, ¥0
        0 0 half stock H1
        1 0 half stock H2

      In all: buy 1 full and 0 half, ¥12,000
      No valid layout that respects the alcoves is cheaper.

      """,
    stderr: warning_of("Step"),
  )
}

test "an old layout that points is kept if laying the others afresh then saves money"
    with scenarios {
  input = """
    price full 12000
    price half 8000
    stock half H1 H2 H3 H4
    room Porch
    floor 0 1 2 1
    alcove 0 0 1 1
    room Step
    own full T1
    floor 0 0 2 1
    alcove 2 0 1 1
    room Closet
    floor 0 0 1 2

    """
  expect_prints(
    "--order",
    input,
    """
      Porch: buy 0 full and 0 half, ¥0
        0 1 half stock H1
        1 1 half stock H2

      Step: buy 0 full and 0 half, ¥0
        0 0 across own T1

      Closet: buy 0 full and 0 half, ¥0
        0 0 half stock H3
        0 1 half stock H4

      In all: buy 0 full and 0 half, ¥0
      No valid layout that respects the alcoves is cheaper.

      """,
    stderr: warning_of("Step"),
  )
}

test "the same rooms in another order get the same bill" with scenarios {
  input = """
    price full 12000
    price half 8000
    stock half H1 H2 H3 H4
    room Closet
    floor 0 0 1 2
    room Step
    own full T1
    floor 0 0 2 1
    alcove 2 0 1 1
    room Porch
    floor 0 1 2 1
    alcove 0 0 1 1

    """
  expect_prints(
    "--order",
    input,
    """
      Closet: buy 0 full and 0 half, ¥0
        0 0 half stock H1
        0 1 half stock H2

      Step: buy 0 full and 0 half, ¥0
        0 0 across own T1

      Porch: buy 0 full and 0 half, ¥0
        0 1 half stock H3
        1 1 half stock H4

      In all: buy 0 full and 0 half, ¥0
      No valid layout that respects the alcoves is cheaper.

      """,
    stderr: warning_of("Step"),
  )
}
