// These tests run the real main, and the real C module, on a simulated machine.
import server/scenarios { CommandResult, run_command, start_command }
import ./inns { OddInn }
import ./layout { Mat, MatSize, Point, Square }
import ./reader { Picture }

const example: [u8] = embed "../examples/inn.plan"
const example_report: [u8] = embed "../examples/inn.report"
const prices = "price full 100\nprice half 70\n"

fn with_tool(scene: fn()) {
  scenarios.run(main, autostart: false, files: [("inn.plan", example.utf8_lossy())], scene)
}

fn refusal(exit_code: u8, message: Str) -> CommandResult {
  CommandResult { exit_code, stderr: "relay: {message}\n" }
}

// Returns what the old layout costs, and the new one.
fn costs_of(rooms: Str) -> List<Int> {
  reader.read_row(relay(prices + rooms, 10_000).text.lines(), "Cost")
}

test "the example, from a file or standard input" with scenarios {
  expected = CommandResult { stdout: example_report.utf8_lossy() }
  with_tool(() => {
    expect run_command("inn.plan") == expected
    expect run_command("", input: example.utf8_lossy()) == expected
  })
}

test "--steps cuts the search short" with scenarios {
  with_tool(() => {
    expect run_command("inn.plan --steps 0").stdout.ends_with("may exist. Try a larger --steps.\n")
  })
}

test "each failure has its message and exit code" with scenarios {
  side = each(46_340, 99_999)
  with_tool(() => {
    expect run_command("", input: "price full")
      == refusal(1, "line 1: expected a size and a price, as in: price full 12000")
    expect run_command("", input: prices + "room A\nfloor 0 0 2 2\nhearth 2 2 1 1")
      == refusal(1, "room A has a hearth that isn't all on its floor")
    expect run_command("", input: prices + "room A\nfloor 0 0 {side} {side}") == refusal(
      1,
      "room A takes the plan past 10,000,000 squares, which is the most that can be drawn",
    )
    expect run_command("x") == refusal(2, "\"x\": no such file or folder")
    expect run_command("inn.plan --steps -1").exit_code == 2
  })

  expect relay([0xff], 0) fails Mistake { message: "the plan isn't UTF-8 text" }
}

test "a room whose parts are far apart gets a layout" {
  text = relay(prices + "room A\nfloor 0 0 2 2\nalcove 40000 40000 1 1", 1_000).text
  expect text.starts_with("A: 2-mat floor (the gaps between its parts aren't to scale)\n")
  expect text.contains("¥200")
    and text.ends_with("No valid layout that respects the alcoves is cheaper.\n")
}

// The hall is too large to search, and its old layout is valid. The annex's isn't.
test "a room's valid old layout counts, even if another room's isn't valid" {
  hall = "room Hall\nfloor 0 0 35 31\nalcove 2 0 4 2\n"
  annex = "room Annex\nfloor 2 0 4 1\nfloor 0 1 6 2\n"
  expect costs_of(hall) == [54_470, 54_470] and costs_of(annex) == [880, 800]
  expect costs_of(hall + annex) == [54_470 + 880, 54_470 + 800]
}

test "a room that the old module can't grid is refused" {
  OldModule.grid.answer_next(old_module.GridError.too_large)
  expect relay(prices + "room A\nfloor 0 0 1 1", 0) fails Mistake {
    message: "room A is too large for the old module to grid",
  }
}

test "a reader that goes away ends the tool with 141" with scenarios {
  with_tool(() => {
    process = start_command("inn.plan")
    process.close_output()
    expect process.wait_for_exit(1m) == 141
  })
}

fn squares_of(grid: Grid, kind: Square) -> List<Point> {
  List
    .filled_by(grid.squares.size, i => Point { x: i % grid.width, y: i / grid.width })
    .filter(square => grid.at(square.x, square.y) == kind)
}

// Looks one square further in the direction from each of a mat's squares to its other one.
fn has_pointing_mat(picture: Picture) -> Bool {
  picture.mats.any(((mat, _)) => {
    [a, b] = mat.squares() else return false
    picture.alcoves.has(Point { x: 2 * a.x - b.x, y: 2 * a.y - b.y })
      or picture.alcoves.has(Point { x: 2 * b.x - a.x, y: 2 * b.y - a.y })
  })
}

fn expect_shows(picture: Picture, title: Str, grid: Grid, mats: [Mat]) {
  expect picture.mats.map(((mat, _)) => mat) == mats
  expect picture.hearths == squares_of(grid, :hearth)
  expect picture.alcoves == squares_of(grid, :alcove)
  expect Set.of(picture.crosses) == Set.of(layout.four_corner_points(mats))
  remark = if has_pointing_mat(picture) { " (points at the alcove)" } else { "" }
  expect picture.title
    == "{title}{if layout.is_valid(grid, mats) { remark } else { " (not valid)" }}"
}

data Bill { cost: Int = 0, spare: List<Text> = [] }

// Checks the pictures' labels against the plan, and against one column of the table in `summary`.
fn bill_for(pictures: [Picture], inn: OddInn, summary: [Str], column: Size) -> Bill {
  var bill = Bill {}
  for (size, word) in [(MatSize.full, "Full"), (MatSize.half, "Half")] {
    // A room's own names come first and then the stock's, once each and in order. Only then does a
    // mat have to be bought.
    var labels = List<Text>(), names = inn.names(size)
    for i, picture in pictures {
      in_room =
        picture.mats.filter_map(((mat, label)) => if mat.shape.size == size { label } else { none })
      at_hand = inn.own_names(i, size) + names
      expect in_room == List.filled_by(in_room.size, at => at_hand.get(at) else "new")
      names.retain(name => not in_room.has(name))
      labels.append(in_room.map(label => copy label))
    }

    bought = labels.count(label => label == "new")
    expect reader.read_row(summary, "{word} mats reused")[column] == labels.size - bought
    expect reader.read_row(summary, "{word} mats to buy")[column] == bought
    bill.cost += bought * inn.price(size)
    bill.spare.append(names)
  }

  expect reader.read_row(summary, "Cost")[column] == bill.cost
  bill
}

fn own_left_over(inn: OddInn, room: Size, picture: Picture) -> Text? {
  spare = (inn.own_names(room, :full) + inn.own_names(room, :half)).filter(
    name => not picture.mats.any(((_, label)) => label == name)
  )
  if spare.is_empty() { none } else { spare.join(" ") }
}

// Works the order out from the report's pictures and summary.
fn order_for(inn: OddInn, pictures: [Picture], summary: [Str]) -> Text {
  var text = "", total = 0
  for i, picture in pictures {
    var lines = "", bought = plan.BySize { full: 0, half: 0 }
    for (mat, label) in picture.mats {
      origin = inn.rooms()[i].origin()
      kind = if inn.names(mat.shape.size).has(label) { "stock " } else { "own " }
      source: Text = if label == "new" { "new" } else { kind + label }
      lines.add("  {origin.x + mat.x} {origin.y + mat.y} {mat.shape.name} {source}\n")
      if label == "new" { bought.of(mat.shape.size) += 1 }
    }

    cost = bought.full * inn.price(:full) + bought.half * inn.price(:half)
    total += cost
    text.add("R{i}: buy {bought.full} full and {bought.half} half, ¥{cost.with_commas()}\n{lines}")
    if own_left_over(inn, i, picture) is some(names) {
      text.add("Left over in this room: {names}\n")
    }

    text.add("\n")
  }

  expect total == reader.read_row(summary, "Cost")[1]
  fulls = reader.read_row(summary, "Full mats to buy")[1]
  halves = reader.read_row(summary, "Half mats to buy")[1]
  text.add("In all: buy {fulls} full and {halves} half, ¥{total.with_commas()}\n")
  for at, line in summary {
    if line.starts_with("Left over") or at == summary.size - 1 { text.add("{line}\n") }
  }

  text
}

fn expect_report_reads_back(inn: OddInn, steps: Size) {
  grids = inn.rooms().map(room => room.grid())
  old_layouts = grids.map(grid => OldModule.fill_rows(grid))
  chosen = planner.compare(
    grids,
    old_layouts,
    plan.Inventory {
      stock: plan.BySize { full: inn.names(:full), half: inn.names(:half) },
      own: List.filled_by(grids.size, i => plan.BySize {
        full: inn.own_names(i, :full),
        half: inn.own_names(i, :half),
      }),
    },
    plan.BySize { full: inn.full_price, half: inn.half_price },
    steps,
  )

  text = relay(inn.text(), steps).text
  lines = text.lines()
  var at = 0, old_pictures = List<Picture>(), new_pictures = List<Picture>()
  for i, grid in grids {
    (room, size) = reader.read_room(lines[at..], grid.width, grid.depth)
    expect room.heading == "R{i}: {F64(squares_of(grid, :floor).size) / 2.0}-mat floor"
    expect_shows(room.by_rows, "Old layout", grid, old_layouts[i])
    expect_shows(room.accepted, "New layout", grid, chosen.accepted.layouts[i])
    expect room.accepted.title != "New layout (not valid)"
    expect room.left_over == own_left_over(inn, i, room.accepted)
    old_pictures.push(room.by_rows)
    new_pictures.push(room.accepted)
    at += size
  }

  summary = lines[at..]
  expect summary[0] == "▓ hearth   ░ alcove   X four corners meet   new: a mat to buy"
  old_bill = bill_for(old_pictures, inn, summary, 0)
  new_bill = bill_for(new_pictures, inn, summary, 1)
  is_old_valid = old_pictures.all(picture => picture.title != "Old layout (not valid)")
  saving = old_bill.cost - new_bill.cost
  if is_old_valid { expect saving >= 0 }

  var ending = List<Text>()
  if not new_bill.spare.is_empty() {
    ending.push("Left over from the new layout: {new_bill.spare.join(" ")}")
  }

  if not is_old_valid {
    ending.push("The old layout isn't valid, so it can't be laid.")
  }

  if saving > 0 { ending.push("The new layout saves ¥{saving.with_commas()}.") }
  if saving == 0 { ending.push("The new layout costs the same.") }
  if saving < 0 {
    ending.push("The new layout costs ¥{saving.abs().with_commas()} more.")
  }

  expect summary[9..summary.size - 1].join("\n") == ending.join("\n")
  has_alcove = inn.rooms().any(room => room.alcove is not none)
  cheapest =
    "No valid layout {if has_alcove { "that respects the alcoves " } else { "" }}is cheaper."
  expect (summary.last() == cheapest) == chosen.is_cheapest
  expect relay(inn.text(), steps, wants_order: true).text == order_for(inn, new_pictures, summary)
}

test "a report, read back, shows the accepted mats, each name once, and their bill" (inn: OddInn) {
  set_time_limit(120s)
  expect_report_reads_back(inn, each(0, 20_000))
}

// The prices in the owner's own plans.
const inn_prices = "price full 12000\nprice half 8000\n"

test "a long stock line fills a passage, with nothing to buy" {
  count = each(42, 500)
  names = List.filled_by(count, i => "A{i + 1}")
  text = relay(
    inn_prices + "stock full {names.join(" ")}\nroom Passage\nfloor 0 0 {2 * count} 1",
    0,
  ).text
  lines = text.lines()
  (room, _) = reader.read_room(lines, 2 * count, 1)
  for picture in [room.by_rows, room.accepted] {
    expect picture.mats.map(((_, label)) => label) == names
  }

  expect reader.read_row(lines, "Full mats reused") == [count, count]
  expect reader.read_row(lines, "Cost") == [0, 0]
  expect not text.contains("Left over")
}

fn expect_prints(input: Str, stdout: Str) {
  with_tool(() => { expect run_command("", input) == CommandResult { stdout } })
}

test "comments of either width add no mats to the report" with scenarios {
  input = """
    ＃ The east wing
    price full 12000＃new
    price half 8000
    stock full A1 ＃ from the shed, row#2
    room Passage ＃
    floor 0 0 6 1#boards beyond

    """
  expect_prints(input, """
    Passage: 3-mat floor
    Old layout                               New layout
    ┌───────────┬───────────┬───────────┐    ┌───────────┬───────────┬───────────┐
    │    A1     │    new    │    new    │    │    A1     │    new    │    new    │
    └───────────┴───────────┴───────────┘    └───────────┴───────────┴───────────┘

    ▓ hearth   ░ alcove   X four corners meet   new: a mat to buy

                      Old layout  New layout
    Full mats reused           1           1
    Half mats reused           0           0
    Full mats to buy           2           2
    Half mats to buy           0           0
    Cost                 ¥24,000     ¥24,000

    The new layout costs the same.
    No valid layout is cheaper.

    """)
}

test "names with commas between them are laid, or left over, in order" with scenarios {
  input = """
    price full 12000
    price half 8000
    stock full A1,A2、A3，, A4､
    stock full 11 12
    stock half A1-A9
    room Passage, east
    floor 0 0 6 1

    """
  expect_prints(input, """
    Passage, east: 3-mat floor
    Old layout                               New layout
    ┌───────────┬───────────┬───────────┐    ┌───────────┬───────────┬───────────┐
    │    A1     │    A2     │    A3     │    │    A1     │    A2     │    A3     │
    └───────────┴───────────┴───────────┘    └───────────┴───────────┴───────────┘

    ▓ hearth   ░ alcove   X four corners meet   new: a mat to buy

                      Old layout  New layout
    Full mats reused           3           3
    Half mats reused           0           0
    Full mats to buy           0           0
    Half mats to buy           0           0
    Cost                      ¥0          ¥0

    Left over from the new layout: A4 11 12 A1-A9
    The new layout costs the same.
    No valid layout is cheaper.

    """)
}

test "a line that could be misread gets its number, exit code 1 and no report" with scenarios {
  comment = "a comment's mark needs a blank on each side, and can't be part of a name"
  count = "looks like a count, but each mat needs its own name, as in: stock full A1 A2"
  cases: List<(Text, Text)> = [
    ("stock full A1, A2\nstock full A1\nroom Passage", "line 4: mat A1 is listed twice"),
    ("stock full S1\nroom Pine\nown half p1\nown full P1 P2 P3", "line 6: mat P1 is listed twice"),
    ("room East\nown half e1\nstock full S1\nstock half s1", "line 6: mat s1 is listed twice"),
    ("stock full S1\nstock half s1\nroom Tea room\nown full T1", "line 4: mat s1 is listed twice"),
    ("stock full ﾡ1 ㄱ1\nroom Passage", "line 3: mat ㄱ1 is listed twice"),
    ("stock full A￣ A¯\nroom Passage", "line 3: mat A¯ is listed twice"),
    ("room ﾡ\nfloor 0 0 4 1\nroom ㄱ", "line 5: room ㄱ is listed twice"),
    ("stock full Tea#1 Tea#2 Tea#3\nroom Passage", "line 3: {comment}"),
    ("room Room #3", "line 3: {comment}"),
    ("stock full 12\nroom Passage", "line 3: 12 {count}"),
    ("stock full A1 A2\nstock half ２、 # spares\nroom Passage", "line 4: ２ {count}"),
    ("own full P1 P2\nroom Pine", "line 3: a room has to come before its own mats"),
    ("room Pine\nown full 6", "line 4: 6 {count.replace("stock", "own")}"),
  ]

  with_tool(() => {
    for (lines, message) in cases {
      expect run_command("", input: "{inn_prices}{lines}\nfloor 0 0 6 1\n") == refusal(1, message)
    }
  })
}

test "own mats are drawn in their rooms, and the rest of them listed under each" with scenarios {
  input = """
    price full 12000
    price half 8000
    stock full S1
    room Pine
    own half h1
    own full P1 P2 P3
    floor 0 0 4 1
    room Plum
    floor 0 0 6 1
    own full U1

    """
  expect_prints(input, """
    Pine: 2-mat floor
    Old layout                   New layout
    ┌───────────┬───────────┐    ┌───────────┬───────────┐
    │    P1     │    P2     │    │    P1     │    P2     │
    └───────────┴───────────┘    └───────────┴───────────┘
    Left over in this room: P3 h1

    Plum: 3-mat floor
    Old layout                               New layout
    ┌───────────┬───────────┬───────────┐    ┌───────────┬───────────┬───────────┐
    │    U1     │    S1     │    new    │    │    U1     │    S1     │    new    │
    └───────────┴───────────┴───────────┘    └───────────┴───────────┴───────────┘

    ▓ hearth   ░ alcove   X four corners meet   new: a mat to buy

                      Old layout  New layout
    Full mats reused           4           4
    Half mats reused           0           0
    Full mats to buy           1           1
    Half mats to buy           0           0
    Cost                 ¥12,000     ¥12,000

    The new layout costs the same.
    No valid layout is cheaper.

    """)
}

test "a room's own half frees a stock mat for another room" with scenarios {
  input = """
    price full 12000
    price half 8000
    room East
    floor 0 0 2 1
    own half e1
    stock full S1
    room West
    floor 0 0 2 1
    room Step
    floor 0 0 1 1
    own half t1 t2
    stock half h1

    """
  expect_prints(input, """
    East: 1-mat floor
    Old layout       New layout
    ┌───────────┐    ┌─────┬─────┐
    │    S1     │    │ e1  │ h1  │
    └───────────┘    └─────┴─────┘

    West: 1-mat floor
    Old layout       New layout
    ┌───────────┐    ┌───────────┐
    │    new    │    │    S1     │
    └───────────┘    └───────────┘

    Step: 0.5-mat floor
    Old layout    New layout
    ┌─────┐       ┌─────┐
    │ t1  │       │ t1  │
    └─────┘       └─────┘
    Left over in this room: t2

    ▓ hearth   ░ alcove   X four corners meet   new: a mat to buy

                      Old layout  New layout
    Full mats reused           1           1
    Half mats reused           1           3
    Full mats to buy           1           0
    Half mats to buy           0           0
    Cost                 ¥12,000          ¥0

    The new layout saves ¥12,000.
    No valid layout is cheaper.

    """)
}

fn expect_order(input: Str, stdout: Str) {
  with_tool(() => {
    expect run_command("--order", input) == CommandResult { stdout }
  })
}

test "the order has every room, even one with no mats" with scenarios {
  input = """
    price full 12000
    price half 12000
    stock full S1
    stock half h1
    room Tea room, north
    floor 11 20 3 2
    alcove 11 19 2 1
    hearth 11 21 2 1
    own full T1 ＃ re-covered last year
    room Pine
    own full P1、P2
    own full P3,
    floor 0 0 1 4
    room Fire pit
    floor 0 0 1 1
    hearth 0 0 1 1
    room Passage
    floor 3 5 4 1

    """
  expect_order(input, """
    Tea room, north: buy 0 full and 0 half, ¥0
      11 20 across own T1
      13 20 down stock S1

    Pine: buy 0 full and 0 half, ¥0
      0 0 down own P1
      0 2 down own P2
    Left over in this room: P3

    Fire pit: buy 0 full and 0 half, ¥0

    Passage: buy 2 full and 0 half, ¥24,000
      3 5 across new
      5 5 across new

    In all: buy 2 full and 0 half, ¥24,000
    Left over from the new layout: h1
    No valid layout that respects the alcoves is cheaper.

    """)
}

test "the order has the plan's numbers for a room that isn't drawn to scale" with scenarios {
  input = """
    price full 12000
    price half 8000
    stock full A1
    room Two landings
    floor 9000 7000 1 2
    floor 100 200 2 1
    floor 4000 7000 1 1

    """
  expect_order(input, """
    Two landings: buy 1 full and 1 half, ¥20,000
      100 200 across stock A1
      4000 7000 half new
      9000 7000 down new

    In all: buy 1 full and 1 half, ¥20,000
    No valid layout is cheaper.

    """)
}

test "the order gives a stock half to the room where it saves most" with scenarios {
  input = """
    price full 12000
    price half 5000
    stock half s1
    room Cedar
    own full C1
    floor 0 0 2 1
    room Maple
    own half m1
    floor 0 0 2 1
    room Bamboo
    own full B1 B2
    floor 0 0 2 1
    room Willow
    floor 0 0 1 2

    """
  expect_order(input, """
    Cedar: buy 0 full and 0 half, ¥0
      0 0 across own C1

    Maple: buy 0 full and 0 half, ¥0
      0 0 half own m1
      1 0 half stock s1

    Bamboo: buy 0 full and 0 half, ¥0
      0 0 across own B1
    Left over in this room: B2

    Willow: buy 0 full and 2 half, ¥10,000
      0 0 half new
      0 1 half new

    In all: buy 0 full and 2 half, ¥10,000
    No valid layout is cheaper.

    """)
}

test "the order is refused just as the report is, and says if it was cut short" with scenarios {
  with_tool(() => {
    input = "{inn_prices}room Pine\nown full P1 P2\nfloor 0 0 4 1\nroom Plum\nown half ｐ２\nfloor 0 0 4 1\n"
    expect run_command("--order", input) == refusal(1, "line 7: mat ｐ２ is listed twice")
    for room in ["floor 0 0 2 2\nhearth 2 2 1 1", "floor 0 0 4000 2500\nown full longer"] {
      refused = run_command("--order", input: "{prices}room A\n{room}")
      expect refused.exit_code == 1 and refused == run_command("", input: "{prices}room A\n{room}")
    }

    expect run_command("--order x") == refusal(2, "\"x\": no such file or folder")
    expect run_command("inn.plan --order --steps 0").stdout.ends_with("Try a larger --steps.\n")
  })
}

test "an old layout that points at the alcove says so, and the new one doesn't point"
    with scenarios {
  input = """
    price full 12000
    price half 8000
    room Pine
    own full P1 P2 P3 P4 P5 P6 P7
    floor 0 0 4 4
    alcove 4 0 1 2

    """
  expect_prints(input, """
    Pine: 8-mat floor
    Old layout (points at the alcove)    New layout
    ┌───────────┬───────────┬─────┐      ┌─────┬───────────┬─────┬─────┐
    │    P1     │    P2     │░░░░░│      │     │    P2     │     │░░░░░│
    ├─────┬─────┴─────┬─────┤░░░░░│      │ P1  ├─────┬─────┤ P3  │░░░░░│
    │ new │    P3     │ new │░░░░░│      │     │     │     │     │░░░░░│
    ├─────┴─────┬─────┴─────┼─────┘      ├─────┤ P4  │ P5  ├─────┼─────┘
    │    P4     │    P5     │            │     │     │     │     │
    ├─────┬─────┴─────┬─────┤            │ P6  ├─────┴─────┤ P7  │
    │ new │    P6     │ new │            │     │    new    │     │
    └─────┴───────────┴─────┘            └─────┴───────────┴─────┘

    ▓ hearth   ░ alcove   X four corners meet   new: a mat to buy

                      Old layout  New layout
    Full mats reused           6           7
    Half mats reused           0           0
    Full mats to buy           0           1
    Half mats to buy           4           0
    Cost                 ¥32,000     ¥12,000

    The new layout saves ¥20,000.
    No valid layout that respects the alcoves is cheaper.

    """)
}

test "no mat in the order points at its own room's alcove" with scenarios {
  input = """
    price full 12000
    price half 8000
    stock full S1 S2
    room Plum
    own full U1 U2 U3 U4 U5
    floor 10 20 4 4
    alcove 9 22 1 2
    room Passage
    floor 10 22 2 1

    """
  expect_order(input, """
    Plum: buy 1 full and 0 half, ¥12,000
      10 20 down own U1
      11 20 across own U2
      13 20 down own U3
      11 21 down own U4
      12 21 down own U5
      10 22 down stock S1
      13 22 down stock S2
      11 23 across new

    Passage: buy 1 full and 0 half, ¥12,000
      10 22 across new

    In all: buy 2 full and 0 half, ¥24,000
    No valid layout that respects the alcoves is cheaper.

    """)
}

test "halves are bought to respect two alcoves, though a full mat is left over" with scenarios {
  input = """
    price full 12000
    price half 8000
    stock full A1 A2
    room Gallery
    alcove 0 0 1 1
    floor 0 0 1 6
    alcove 0 5 1 1

    """
  expect_order(input, """
    Gallery: buy 0 full and 2 half, ¥16,000
      0 1 half new
      0 2 down stock A1
      0 4 half new

    In all: buy 0 full and 2 half, ¥16,000
    Left over from the new layout: A2
    No valid layout that respects the alcoves is cheaper.

    """)
}

test "a mat may have its side or corner at an alcove, and its end at a hearth" with scenarios {
  input = """
    price full 12000
    price half 8000
    room Veranda
    floor 0 0 5 1
    hearth 0 0 1 1
    alcove 1 1 2 1
    alcove 5 1 1 1

    """
  expect_prints(input, """
    Veranda: 2-mat floor
    Old layout                               New layout
    ┌─────┬───────────┬───────────┐          ┌─────┬───────────┬───────────┐
    │▓▓▓▓▓│    new    │    new    │          │▓▓▓▓▓│    new    │    new    │
    └─────┼───────────┼───────────┼─────┐    └─────┼───────────┼───────────┼─────┐
          │░░░░░░░░░░░│           │░░░░░│          │░░░░░░░░░░░│           │░░░░░│
          └───────────┘           └─────┘          └───────────┘           └─────┘

    ▓ hearth   ░ alcove   X four corners meet   new: a mat to buy

                      Old layout  New layout
    Full mats reused           0           0
    Half mats reused           0           0
    Full mats to buy           2           2
    Half mats to buy           0           0
    Cost                 ¥24,000     ¥24,000

    The new layout costs the same.
    No valid layout that respects the alcoves is cheaper.

    """)
}

test "a title that says not valid says only that" with scenarios {
  input = """
    price full 12000
    price half 8000
    stock full A1 A2
    room Tea room
    floor 0 0 5 3
    alcove 0 0 2 1
    hearth 0 2 1 1

    """
  expect_prints(input, """
    Tea room: 6-mat floor
    Old layout (not valid)             New layout
    ┌───────────┬───────────┬─────┐    ┌───────────┬─────┬───────────┐
    │░░░░░░░░░░░│    A1     │ new │    │░░░░░░░░░░░│     │    A2     │
    ├───────────┼─────┬─────┴─────┤    ├───────────┤ A1  ├─────┬─────┤
    │    A2     │ new │    new    │    │    new    │     │     │     │
    ├─────┬─────X─────┴─────┬─────┤    ├─────┬─────┴─────┤ new │ new │
    │▓▓▓▓▓│ new │    new    │ new │    │▓▓▓▓▓│    new    │     │     │
    └─────┴─────┴───────────┴─────┘    └─────┴───────────┴─────┴─────┘

    ▓ hearth   ░ alcove   X four corners meet   new: a mat to buy

                      Old layout  New layout
    Full mats reused           2           2
    Half mats reused           0           0
    Full mats to buy           2           4
    Half mats to buy           4           0
    Cost                 ¥56,000     ¥48,000

    The old layout isn't valid, so it can't be laid.
    The new layout saves ¥8,000.
    No valid layout that respects the alcoves is cheaper.

    """)
}

test "an alcove is respected in a room that isn't drawn to scale, and a far one is ignored"
    with scenarios {
  input = """
    price full 12000
    price half 8000
    room Two landings
    floor 100 200 2 1
    alcove 9000 200 1 1
    floor 4000 7000 1 3
    alcove 4000 6999 1 1

    """
  expect_order(input, """
    Two landings: buy 2 full and 1 half, ¥32,000
      100 200 across new
      4000 7000 half new
      4000 7001 down new

    In all: buy 2 full and 1 half, ¥32,000
    No valid layout that respects the alcoves is cheaper.

    """)
}

test "a hall that's too large to search still respects alcoves that all bricks point at" {
  alcoves =
    each("alcove 20 1 3 2", "alcove 0 9 1 4\nalcove 9 0 4 1", "alcove 1 1 2 2\nalcove 61 20 1 3")
  text = relay("{prices}room Hall\nfloor 1 1 60 40\n{alcoves}", each(0, 10_000)).text
  expect text.lines().has("New layout") and text.ends_with("Try a larger --steps.\n")
}

test "a new layout that has to point says so, in its title or beside the order" with scenarios {
  // The first room's old layout is cheaper than two halves, and the second has no other choice.
  room = each("floor 0 0 2 1\nalcove 2 0 1 1", "floor 0 0 2 2\nalcove 2 0 1 2\nalcove 0 2 2 1")
  input = "{inn_prices}room Tea room\n{room}\nroom Pine\nfloor 0 0 4 4\nalcove 4 0 1 2\n"
  with_tool(() => {
    lines = run_command("", input).stdout.lines()
    expect lines.filter_map(line => line.cut_text("New layout").1).first_items(2)
      == [" (points at the alcove)", ""]
    order = run_command("--order", input)
    expect order.exit_code == 0 and order.stdout.contains("  0 0 across new\n")
    expect order.stderr == "relay: in room Tea room, a mat points at the alcove\n"
  })
}

test "a room doesn't point at its alcove for a higher bill" with scenarios {
  input = """
    price full 12000
    price half 8000
    stock half H1 H2
    room Pine
    floor 1 0 4 4
    alcove 0 0 1 4
    alcove 5 1 1 2
    room Step
    own full T1
    floor 0 0 2 1
    alcove 2 0 1 1

    """
  expect_prints(input, """
    Pine: 8-mat floor
    Old layout (points at the alcove)        New layout
    ┌─────┬───────────┬───────────┐          ┌─────┬─────┬─────┬───────────┐
    │░░░░░│    new    │    new    │          │░░░░░│ H1  │     │    new    │
    │░░░░░├─────┬─────┴─────┬─────┼─────┐    │░░░░░├─────┤ new ├─────┬─────┼─────┐
    │░░░░░│ H1  │    new    │ H2  │░░░░░│    │░░░░░│     │     │     │     │░░░░░│
    │░░░░░├─────┴─────┬─────┴─────┤░░░░░│    │░░░░░│ new ├─────┤ new │ new │░░░░░│
    │░░░░░│    new    │    new    │░░░░░│    │░░░░░│     │     │     │     │░░░░░│
    │░░░░░├─────┬─────┴─────┬─────┼─────┘    │░░░░░├─────┤ new ├─────┴─────┼─────┘
    │░░░░░│ new │    new    │ new │          │░░░░░│ H2  │     │    new    │
    └─────┴─────┴───────────┴─────┘          └─────┴─────┴─────┴───────────┘

    Step: 1-mat floor
    Old layout (points at the alcove)    New layout (points at the alcove)
    ┌───────────┬─────┐                  ┌───────────┬─────┐
    │    T1     │░░░░░│                  │    T1     │░░░░░│
    └───────────┴─────┘                  └───────────┴─────┘

    ▓ hearth   ░ alcove   X four corners meet   new: a mat to buy

                      Old layout  New layout
    Full mats reused           1           1
    Half mats reused           2           2
    Full mats to buy           6           7
    Half mats to buy           2           0
    Cost                 ¥88,000     ¥84,000

    The new layout saves ¥4,000.
    No valid layout that respects the alcoves is cheaper.

    """)
}

// `room` is the only one that's named beside the order.
fn expect_order_pointing_in(room: Str, input: Str, stdout: Str) {
  stderr = "relay: in room {room}, a mat points at the alcove\n"
  with_tool(() => {
    expect run_command("--order", input) == CommandResult { stdout, stderr }
  })
}

test "nor does it point and buy a half, when its own mats would do" with scenarios {
  input = """
    price full 12000
    price half 8000
    stock full S1 S2
    room Pine
    floor 1 0 4 4
    alcove 0 0 1 4
    alcove 5 1 1 2
    own full P1 P2 P3 P4 P5 P6 P7
    own half h1 h2 h3
    room Passage
    floor 0 0 4 1
    alcove 4 0 1 1

    """
  expect_order_pointing_in("Passage", input, """
    Pine: buy 0 full and 0 half, ¥0
      1 0 half own h1
      2 0 down own P1
      3 0 across own P2
      1 1 down own P3
      3 1 down own P4
      4 1 down own P5
      2 2 down own P6
      1 3 half own h2
      3 3 across own P7
    Left over in this room: h3

    Passage: buy 0 full and 0 half, ¥0
      0 0 across stock S1
      2 0 across stock S2

    In all: buy 0 full and 0 half, ¥0
    No valid layout that respects the alcoves is cheaper.

    """)
}

test "two rooms don't point where one would do" with scenarios {
  input = """
    price full 12000
    price half 8000
    stock half H1 H2
    room Step
    own full T1
    floor 0 0 2 1
    alcove 2 0 1 1
    room Closet
    floor 0 0 1 2
    room Porch
    floor 0 0 2 1
    alcove 2 0 1 1

    """
  expect_order_pointing_in("Step", input, """
    Step: buy 0 full and 0 half, ¥0
      0 0 across own T1

    Closet: buy 1 full and 0 half, ¥12,000
      0 0 down new

    Porch: buy 0 full and 0 half, ¥0
      0 0 half stock H1
      1 0 half stock H2

    In all: buy 1 full and 0 half, ¥12,000
    No valid layout that respects the alcoves is cheaper.

    """)
}

test "an old layout that points is kept if laying the others afresh then saves money"
    with scenarios {
  input = """
    price full 12000
    price half 8000
    stock half H1 H2 H3 H4
    room Porch
    floor 0 1 2 1
    alcove 0 0 1 1
    room Step
    own full T1
    floor 0 0 2 1
    alcove 2 0 1 1
    room Closet
    floor 0 0 1 2

    """
  expect_order_pointing_in("Step", input, """
    Porch: buy 0 full and 0 half, ¥0
      0 1 half stock H1
      1 1 half stock H2

    Step: buy 0 full and 0 half, ¥0
      0 0 across own T1

    Closet: buy 0 full and 0 half, ¥0
      0 0 half stock H3
      0 1 half stock H4

    In all: buy 0 full and 0 half, ¥0
    No valid layout that respects the alcoves is cheaper.

    """)
}

test "the same rooms in another order get the same bill" with scenarios {
  input = """
    price full 12000
    price half 8000
    stock half H1 H2 H3 H4
    room Closet
    floor 0 0 1 2
    room Step
    own full T1
    floor 0 0 2 1
    alcove 2 0 1 1
    room Porch
    floor 0 1 2 1
    alcove 0 0 1 1

    """
  expect_order_pointing_in("Step", input, """
    Closet: buy 0 full and 0 half, ¥0
      0 0 half stock H1
      0 1 half stock H2

    Step: buy 0 full and 0 half, ¥0
      0 0 across own T1

    Porch: buy 0 full and 0 half, ¥0
      0 1 half stock H3
      1 1 half stock H4

    In all: buy 0 full and 0 half, ¥0
    No valid layout that respects the alcoves is cheaper.

    """)
}

test "two sizes on one line are refused" with scenarios {
  input = "{inn_prices}stock full A1 half h1\nroom Passage\nfloor 0 0 6 1\n"
  with_tool(() => {
    expect run_command("", input)
      == refusal(1, "line 3: a mat can't be named half, and each size needs its own line")
  })
}

test "a longer name, or a room's, may have a size in it" with scenarios {
  input = """
    price full 12000
    price half 8000
    stock full half1 Full-A
    room Half
    own full ｶﾞ1 カ゛1
    floor 0 0 8 1

    """
  expect_order(input, """
    Half: buy 0 full and 0 half, ¥0
      0 0 across own ｶﾞ1
      2 0 across own カ゛1
      4 0 across stock half1
      6 0 across stock Full-A

    In all: buy 0 full and 0 half, ¥0
    No valid layout is cheaper.

    """)
}
