// What the report says of own mats, of old layouts that aren't valid, and of rooms that are closed
// up.
import server/scenarios
import ../main { expect_prints, prices, report_for }
import ../reader

test "own mats are drawn in their rooms, and the rest of them listed under each" with scenarios {
  input = """
    price full 12000
    price half 8000
    stock full S1
    room Pine
    own half h1
    own full P1 P2 P3
    floor 0 0 4 1
    room Plum
    floor 0 0 6 1
    own full U1

    """
  expect_prints("", input, """
    Pine: 2-mat floor
    Old layout                   New layout
    ┌───────────┬───────────┐    ┌───────────┬───────────┐
    │    P1     │    P2     │    │    P1     │    P2     │
    └───────────┴───────────┘    └───────────┴───────────┘
    Left over in this room: P3 h1

    Plum: 3-mat floor
    Old layout                               New layout
    ┌───────────┬───────────┬───────────┐    ┌───────────┬───────────┬───────────┐
    │    U1     │    S1     │    new    │    │    U1     │    S1     │    new    │
    └───────────┴───────────┴───────────┘    └───────────┴───────────┴───────────┘

    ▓ hearth   ░ alcove   X four corners meet   new: a mat to buy

                      Old layout  New layout
    Full mats reused           4           4
    Half mats reused           0           0
    Full mats to buy           1           1
    Half mats to buy           0           0
    Cost                 ¥12,000     ¥12,000

    The new layout costs the same.
    No valid layout is cheaper.

    """)
}

test "a wide name of an own mat widens the squares of both drawings" with scenarios {
  input = """
    price full 12000
    price half 8000
    room Pine
    own full 松の間1
    floor 0 0 4 1

    """
  expect_prints("", input, """
    Pine: 2-mat floor
    Old layout                           New layout
    ┌───────────────┬───────────────┐    ┌───────────────┬───────────────┐
    │    松の間1    │      new      │    │    松の間1    │      new      │
    └───────────────┴───────────────┘    └───────────────┴───────────────┘

    ▓ hearth   ░ alcove   X four corners meet   new: a mat to buy

                      Old layout  New layout
    Full mats reused           1           1
    Half mats reused           0           0
    Full mats to buy           1           1
    Half mats to buy           0           0
    Cost                 ¥12,000     ¥12,000

    The new layout costs the same.
    No valid layout is cheaper.

    """)
}

test "a room's own half frees a stock mat for another room" with scenarios {
  input = """
    price full 12000
    price half 8000
    room East
    floor 0 0 2 1
    own half e1
    stock full S1
    room West
    floor 0 0 2 1
    room Step
    floor 0 0 1 1
    own half t1 t2
    stock half h1

    """
  expect_prints("", input, """
    East: 1-mat floor
    Old layout       New layout
    ┌───────────┐    ┌─────┬─────┐
    │    S1     │    │ e1  │ h1  │
    └───────────┘    └─────┴─────┘

    West: 1-mat floor
    Old layout       New layout
    ┌───────────┐    ┌───────────┐
    │    new    │    │    S1     │
    └───────────┘    └───────────┘

    Step: 0.5-mat floor
    Old layout    New layout
    ┌─────┐       ┌─────┐
    │ t1  │       │ t1  │
    └─────┘       └─────┘
    Left over in this room: t2

    ▓ hearth   ░ alcove   X four corners meet   new: a mat to buy

                      Old layout  New layout
    Full mats reused           1           1
    Half mats reused           1           3
    Full mats to buy           1           0
    Half mats to buy           0           0
    Cost                 ¥12,000          ¥0

    The new layout saves ¥12,000.
    No valid layout is cheaper.

    """)
}

test "a title that says not valid says only that" with scenarios {
  input = """
    price full 12000
    price half 8000
    stock full A1 A2
    room Tea room
    floor 0 0 5 3
    alcove 0 0 2 1
    hearth 0 2 1 1

    """
  expect_prints("", input, """
    Tea room: 6-mat floor
    Old layout (not valid)             New layout
    ┌───────────┬───────────┬─────┐    ┌───────────┬─────┬───────────┐
    │░░░░░░░░░░░│    A1     │ new │    │░░░░░░░░░░░│     │    A2     │
    ├───────────┼─────┬─────┴─────┤    ├───────────┤ A1  ├─────┬─────┤
    │    A2     │ new │    new    │    │    new    │     │     │     │
    ├─────┬─────X─────┴─────┬─────┤    ├─────┬─────┴─────┤ new │ new │
    │▓▓▓▓▓│ new │    new    │ new │    │▓▓▓▓▓│    new    │     │     │
    └─────┴─────┴───────────┴─────┘    └─────┴───────────┴─────┴─────┘

    ▓ hearth   ░ alcove   X four corners meet   new: a mat to buy

                      Old layout  New layout
    Full mats reused           2           2
    Half mats reused           0           0
    Full mats to buy           2           4
    Half mats to buy           4           0
    Cost                 ¥56,000     ¥48,000

    The old layout isn't valid, so it can't be laid.
    The new layout saves ¥8,000.
    No valid layout that respects the alcoves is cheaper.

    """)
}

test "the new layout may cost more than an old one that isn't valid" with scenarios {
  input = """
    price full 12000
    price half 8000
    stock full A1 A2 A3 A4 A5
    stock half h1 h2 h3 h4 h5
    room Annex
    floor 0 0 6 3
    alcove 0 0 2 1
    alcove 5 2 2 1
    alcove 2 3 2 1

    """
  expect_prints("", input, """
    Annex: 7.5-mat floor
    Old layout (not valid)                         New layout
    ┌───────────┬───────────┬───────────┐          ┌───────────┬─────┬─────┬───────────┐
    │░░░░░░░░░░░│    A1     │    A2     │          │░░░░░░░░░░░│ h1  │     │    A2     │
    ├───────────┼─────┬─────┴─────┬─────┤          ├─────┬─────┴─────┤ A1  ├─────┬─────┤
    │    A3     │ h1  │    A4     │ h2  │          │ h2  │    A3     │     │     │ h3  │
    ├─────┬─────X─────┴─────┬─────┼─────┴─────┐    ├─────┴─────┬─────┴─────┤ A4  ├─────┴─────┐
    │ h3  │ h4  │    A5     │ h5  │░░░░░░░░░░░│    │    A5     │    new    │     │░░░░░░░░░░░│
    └─────┴─────┼───────────┼─────┴───────────┘    └───────────┼───────────┼─────┴───────────┘
                │░░░░░░░░░░░│                                  │░░░░░░░░░░░│
                └───────────┘                                  └───────────┘

    ▓ hearth   ░ alcove   X four corners meet   new: a mat to buy

                      Old layout  New layout
    Full mats reused           5           5
    Half mats reused           5           3
    Full mats to buy           0           1
    Half mats to buy           0           0
    Cost                      ¥0     ¥12,000

    Left over from the new layout: h4 h5
    The old layout isn't valid, so it can't be laid.
    The new layout costs ¥12,000 more.
    No valid layout that respects the alcoves is cheaper.

    """)
}

// Returns what the old layout costs, and the new one.
fn costs_of(rooms: Str) -> List<Int> {
  reader.read_row(report_for(prices + rooms, 10_000).lines(), "Cost")
}

// The hall is too large to search, and its old layout is valid. The annex's isn't.
test "a room's valid old layout counts, even if another room's isn't valid" {
  hall = "room Hall\nfloor 0 0 35 31\nalcove 2 0 4 2\n"
  annex = "room Annex\nfloor 2 0 4 1\nfloor 0 1 6 2\n"
  expect costs_of(hall) == [54_470, 54_470] and costs_of(annex) == [880, 800]
  expect costs_of(hall + annex) == [54_470 + 880, 54_470 + 800]
}

test "a room whose parts are far apart gets a layout" {
  text = report_for(prices + "room A\nfloor 0 0 2 2\nalcove 40000 40000 1 1", 1_000)
  expect text.starts_with("A: 2-mat floor (the gaps between its parts aren't to scale)\n")
  expect text.contains("¥200")
    and text.ends_with("No valid layout that respects the alcoves is cheaper.\n")
}

test "a room that's closed up is drawn with one empty square between its parts" with scenarios {
  input = """
    price full 12000
    price half 8000
    stock full A1
    room Two landings
    floor 100 200 2 1
    floor 9000 7000 1 2

    """
  expect_prints("", input, """
    Two landings: 2-mat floor (the gaps between its parts aren't to scale)
    Old layout                   New layout
    ┌───────────┐                ┌───────────┐
    │    A1     │                │    A1     │
    └───────────┘                └───────────┘
    {" ".repeat(29)}
                      ┌─────┐                      ┌─────┐
                      │ new │                      │     │
                      ├─────┤                      │ new │
                      │ new │                      │     │
                      └─────┘                      └─────┘

    ▓ hearth   ░ alcove   X four corners meet   new: a mat to buy

                      Old layout  New layout
    Full mats reused           1           1
    Half mats reused           0           0
    Full mats to buy           0           1
    Half mats to buy           2           0
    Cost                 ¥16,000     ¥12,000

    The new layout saves ¥4,000.
    No valid layout is cheaper.

    """)
}
