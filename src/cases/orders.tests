// What the tool prints with --order.
import server/scenarios { run_command }
import ../main { expect_prints, inn_prices, prices, refusal, with_tool }

test "the order has every room, even one with no mats" with scenarios {
  input = """
    price full 12000
    price half 12000
    stock full S1
    stock half h1
    room Tea room, north
    floor 11 20 3 2
    alcove 11 19 2 1
    hearth 11 21 2 1
    own full T1 ＃ re-covered last year
    room Pine
    own full P1、P2
    own full P3,
    floor 0 0 1 4
    room Fire pit
    floor 0 0 1 1
    hearth 0 0 1 1
    room Passage
    floor 3 5 4 1

    """
  expect_prints("--order", input, """
    Tea room, north: buy 0 full and 0 half, ¥0
      11 20 across own T1
      13 20 down stock S1

    Pine: buy 0 full and 0 half, ¥0
      0 0 down own P1
      0 2 down own P2
    Left over in this room: P3

    Fire pit: buy 0 full and 0 half, ¥0

    Passage: buy 2 full and 0 half, ¥24,000
      3 5 across new
      5 5 across new

    In all: buy 2 full and 0 half, ¥24,000
    Left over from the new layout: h1
    No valid layout that respects the alcoves is cheaper.

    """)
}

test "the order has the plan's numbers for a room that isn't drawn to scale" with scenarios {
  input = """
    price full 12000
    price half 8000
    stock full A1
    room Two landings
    floor 9000 7000 1 2
    floor 100 200 2 1
    floor 4000 7000 1 1

    """
  expect_prints("--order", input, """
    Two landings: buy 1 full and 1 half, ¥20,000
      100 200 across stock A1
      4000 7000 half new
      9000 7000 down new

    In all: buy 1 full and 1 half, ¥20,000
    No valid layout is cheaper.

    """)
}

test "the order gives a stock half to the room where it saves most" with scenarios {
  input = """
    price full 12000
    price half 5000
    stock half s1
    room Cedar
    own full C1
    floor 0 0 2 1
    room Maple
    own half m1
    floor 0 0 2 1
    room Bamboo
    own full B1 B2
    floor 0 0 2 1
    room Willow
    floor 0 0 1 2

    """
  expect_prints("--order", input, """
    Cedar: buy 0 full and 0 half, ¥0
      0 0 across own C1

    Maple: buy 0 full and 0 half, ¥0
      0 0 half own m1
      1 0 half stock s1

    Bamboo: buy 0 full and 0 half, ¥0
      0 0 across own B1
    Left over in this room: B2

    Willow: buy 0 full and 2 half, ¥10,000
      0 0 half new
      0 1 half new

    In all: buy 0 full and 2 half, ¥10,000
    No valid layout is cheaper.

    """)
}

test "the order is refused just as the report is, and says if it was cut short" with scenarios {
  with_tool(() => {
    input = "{inn_prices}room Pine\nown full P1 P2\nfloor 0 0 4 1\nroom Plum\nown half ｐ２\nfloor 0 0 4 1\n"
    expect run_command("--order", input) == refusal(1, "line 7: mat ｐ２ is listed twice")
    for room in ["floor 0 0 2 2\nhearth 2 2 1 1", "floor 0 0 4000 2500\nown full longer"] {
      refused = run_command("--order", input: "{prices}room A\n{room}")
      expect refused.exit_code == 1 and refused == run_command("", input: "{prices}room A\n{room}")
    }

    expect run_command("--order x") == refusal(2, "\"x\": no such file or folder")
    expect run_command("inn.plan --order --steps 0").stdout.ends_with("Try a larger --steps.\n")
  })
}

test "the order has the same limit on squares as the report, though it draws nothing"
    with scenarios {
  input = "{inn_prices}room Field\nfloor 0 0 4000 2500\nroom Step\nfloor 0 0 1 1\n"
  message = "room Step takes the plan past 10,000,000 squares, which is the most that can be drawn"
  with_tool(() => { expect run_command("--order", input) == refusal(1, message) })
}
