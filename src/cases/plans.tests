// What the tool prints for comments, commas and names, and for lines that could be misread.
import server/scenarios { run_command }
import ../main { expect_prints, inn_prices, refusal, with_tool }

test "comments of either width add no mats to the report" with scenarios {
  input = """
    ＃ The east wing
    price full 12000＃new
    price half 8000
    stock full A1 ＃ from the shed, row#2
    room Passage ＃
    floor 0 0 6 1#boards beyond

    """
  expect_prints("", input, """
    Passage: 3-mat floor
    Old layout                               New layout
    ┌───────────┬───────────┬───────────┐    ┌───────────┬───────────┬───────────┐
    │    A1     │    new    │    new    │    │    A1     │    new    │    new    │
    └───────────┴───────────┴───────────┘    └───────────┴───────────┴───────────┘

    ▓ hearth   ░ alcove   X four corners meet   new: a mat to buy

                      Old layout  New layout
    Full mats reused           1           1
    Half mats reused           0           0
    Full mats to buy           2           2
    Half mats to buy           0           0
    Cost                 ¥24,000     ¥24,000

    The new layout costs the same.
    No valid layout is cheaper.

    """)
}

test "names with commas between them are laid, or left over, in order" with scenarios {
  input = """
    price full 12000
    price half 8000
    stock full A1,A2、A3，, A4､
    stock full 11 12
    stock half A1-A9
    room Passage, east
    floor 0 0 6 1

    """
  expect_prints("", input, """
    Passage, east: 3-mat floor
    Old layout                               New layout
    ┌───────────┬───────────┬───────────┐    ┌───────────┬───────────┬───────────┐
    │    A1     │    A2     │    A3     │    │    A1     │    A2     │    A3     │
    └───────────┴───────────┴───────────┘    └───────────┴───────────┴───────────┘

    ▓ hearth   ░ alcove   X four corners meet   new: a mat to buy

                      Old layout  New layout
    Full mats reused           3           3
    Half mats reused           0           0
    Full mats to buy           0           0
    Half mats to buy           0           0
    Cost                      ¥0          ¥0

    Left over from the new layout: A4 11 12 A1-A9
    The new layout costs the same.
    No valid layout is cheaper.

    """)
}

test "a longer name, or a room's, may have a size in it" with scenarios {
  input = """
    price full 12000
    price half 8000
    stock full half1 Full-A
    room Half
    own full ｶﾞ1 カ゛1
    floor 0 0 8 1

    """
  expect_prints("--order", input, """
    Half: buy 0 full and 0 half, ¥0
      0 0 across own ｶﾞ1
      2 0 across own カ゛1
      4 0 across stock half1
      6 0 across stock Full-A

    In all: buy 0 full and 0 half, ¥0
    No valid layout is cheaper.

    """)
}

test "a line that could be misread gets its number, exit code 1 and no report" with scenarios {
  comment = "a comment's mark needs a blank on each side, and can't be part of a name"
  count = "looks like a count, but each mat needs its own name, as in: stock full A1 A2"
  cases: List<(Text, Text)> = [
    ("stock full A1, A2\nstock full A1\nroom Passage", "line 4: mat A1 is listed twice"),
    ("stock full S1\nroom Pine\nown half p1\nown full P1 P2 P3", "line 6: mat P1 is listed twice"),
    ("room East\nown half e1\nstock full S1\nstock half s1", "line 6: mat s1 is listed twice"),
    ("stock full S1\nstock half s1\nroom Tea room\nown full T1", "line 4: mat s1 is listed twice"),
    ("stock full ﾡ1 ㄱ1\nroom Passage", "line 3: mat ㄱ1 is listed twice"),
    ("stock full A￣ A¯\nroom Passage", "line 3: mat A¯ is listed twice"),
    ("room ﾡ\nfloor 0 0 4 1\nroom ㄱ", "line 5: room ㄱ is listed twice"),
    ("stock full Tea#1 Tea#2 Tea#3\nroom Passage", "line 3: {comment}"),
    ("room Room #3", "line 3: {comment}"),
    ("stock full 12\nroom Passage", "line 3: 12 {count}"),
    ("stock full A1 A2\nstock half ２、 # spares\nroom Passage", "line 4: ２ {count}"),
    ("own full P1 P2\nroom Pine", "line 3: a room has to come before its own mats"),
    ("room Pine\nown full 6", "line 4: 6 {count.replace("stock", "own")}"),
  ]

  with_tool(() => {
    for (lines, message) in cases {
      expect run_command("", input: "{inn_prices}{lines}\nfloor 0 0 6 1\n") == refusal(1, message)
    }
  })
}

test "two sizes on one line are refused" with scenarios {
  input = "{inn_prices}stock full A1 half h1\nroom Passage\nfloor 0 0 6 1\n"
  with_tool(() => {
    expect run_command("", input)
      == refusal(1, "line 3: a mat can't be named half, and each size needs its own line")
  })
}
