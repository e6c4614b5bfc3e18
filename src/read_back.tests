// Reads the report of a generated inn back from its text, and checks all that it says against the
// plan, the accepted layouts and the order.
import ./inns { OddInn }
import ./layout { Grid, Mat, MatSize, Point, Square }
import ./main { inn_prices, order_for, report_for }
import ./old_module { OldModule }
import ./plan
import ./planner
import ./reader { Picture }

fn squares_of(grid: Grid, kind: Square) -> List<Point> {
  List
    .filled_by(grid.squares.size, i => Point { x: i % grid.width, y: i / grid.width })
    .filter(square => grid.at(square.x, square.y) == kind)
}

// Looks one square further in the direction from each of a mat's squares to its other one.
fn has_pointing_mat(picture: Picture) -> Bool {
  picture.mats.any(((mat, _)) => {
    [a, b] = mat.squares() else return false
    picture.alcoves.has(Point { x: 2 * a.x - b.x, y: 2 * a.y - b.y })
      or picture.alcoves.has(Point { x: 2 * b.x - a.x, y: 2 * b.y - a.y })
  })
}

fn expect_shows(picture: Picture, title: Str, grid: Grid, mats: [Mat]) {
  expect picture.mats.map(((mat, _)) => mat) == mats
  expect picture.hearths == squares_of(grid, :hearth)
  expect picture.alcoves == squares_of(grid, :alcove)
  expect Set.of(picture.crosses) == Set.of(layout.four_corner_points(mats))
  remark = if has_pointing_mat(picture) { " (points at the alcove)" } else { "" }
  expect picture.title
    == "{title}{if layout.is_valid(grid, mats) { remark } else { " (not valid)" }}"
}

data Bill { cost: Int = 0, spare: List<Text> = [] }

// Checks the pictures' labels against the plan, and against one column of the table in `summary`.
fn bill_for(pictures: [Picture], inn: OddInn, summary: [Str], column: Size) -> Bill {
  var bill = Bill {}
  for (size, word) in [(MatSize.full, "Full"), (MatSize.half, "Half")] {
    // A room's own names come first and then the stock's, once each and in order. Only then does a
    // mat have to be bought.
    var labels = List<Text>(), names = inn.names(size)
    for i, picture in pictures {
      in_room =
        picture.mats.filter_map(((mat, label)) => if mat.shape.size == size { label } else { none })
      at_hand = inn.own_names(i, size) + names
      expect in_room == List.filled_by(in_room.size, at => at_hand.get(at) else "new")
      names.retain(name => not in_room.has(name))
      labels.append(in_room.map(label => copy label))
    }

    bought = labels.count(label => label == "new")
    expect reader.read_row(summary, "{word} mats reused")[column] == labels.size - bought
    expect reader.read_row(summary, "{word} mats to buy")[column] == bought
    bill.cost += bought * inn.price(size)
    bill.spare.append(names)
  }

  expect reader.read_row(summary, "Cost")[column] == bill.cost
  bill
}

fn own_left_over(inn: OddInn, room: Size, picture: Picture) -> Text? {
  spare = (inn.own_names(room, :full) + inn.own_names(room, :half)).filter(
    name => not picture.mats.any(((_, label)) => label == name)
  )
  if spare.is_empty() { none } else { spare.join(" ") }
}

// Works the order out from the report's pictures and summary.
fn expected_order(inn: OddInn, pictures: [Picture], summary: [Str]) -> Text {
  var text = "", total = 0
  for i, picture in pictures {
    var lines = "", bought = plan.BySize { full: 0, half: 0 }
    for (mat, label) in picture.mats {
      origin = inn.rooms()[i].origin()
      kind = if inn.names(mat.shape.size).has(label) { "stock " } else { "own " }
      source: Text = if label == "new" { "new" } else { kind + label }
      lines.add("  {origin.x + mat.x} {origin.y + mat.y} {mat.shape.name} {source}\n")
      if label == "new" { bought.of(mat.shape.size) += 1 }
    }

    cost = bought.full * inn.price(:full) + bought.half * inn.price(:half)
    total += cost
    text.add("R{i}: buy {bought.full} full and {bought.half} half, ¥{cost.with_commas()}\n{lines}")
    if own_left_over(inn, i, picture) is some(names) {
      text.add("Left over in this room: {names}\n")
    }

    text.add("\n")
  }

  expect total == reader.read_row(summary, "Cost")[1]
  fulls = reader.read_row(summary, "Full mats to buy")[1]
  halves = reader.read_row(summary, "Half mats to buy")[1]
  text.add("In all: buy {fulls} full and {halves} half, ¥{total.with_commas()}\n")
  for at, line in summary {
    if line.starts_with("Left over") or at == summary.size - 1 { text.add("{line}\n") }
  }

  text
}

fn expect_report_reads_back(inn: OddInn, steps: Size) {
  grids = inn.rooms().map(room => room.grid())
  old_layouts = grids.map(grid => OldModule.fill_rows(grid))
  chosen = planner.compare(
    grids,
    old_layouts,
    plan.Inventory {
      stock: plan.BySize { full: inn.names(:full), half: inn.names(:half) },
      own: List.filled_by(grids.size, i => plan.BySize {
        full: inn.own_names(i, :full),
        half: inn.own_names(i, :half),
      }),
    },
    plan.BySize { full: inn.full_price, half: inn.half_price },
    steps,
  )

  text = report_for(inn.text(), steps)
  lines = text.lines()
  var at = 0, old_pictures = List<Picture>(), new_pictures = List<Picture>()
  for i, grid in grids {
    (room, size) = reader.read_room(lines[at..], grid.width, grid.depth)
    expect room.heading == "R{i}: {F64(squares_of(grid, :floor).size) / 2.0}-mat floor"
    expect_shows(room.by_rows, "Old layout", grid, old_layouts[i])
    expect_shows(room.accepted, "New layout", grid, chosen.accepted.layouts[i])
    expect room.accepted.title != "New layout (not valid)"
    expect room.left_over == own_left_over(inn, i, room.accepted)
    old_pictures.push(room.by_rows)
    new_pictures.push(room.accepted)
    at += size
  }

  summary = lines[at..]
  expect summary[0] == "▓ hearth   ░ alcove   X four corners meet   new: a mat to buy"
  old_bill = bill_for(old_pictures, inn, summary, 0)
  new_bill = bill_for(new_pictures, inn, summary, 1)
  is_old_valid = old_pictures.all(picture => picture.title != "Old layout (not valid)")
  saving = old_bill.cost - new_bill.cost
  if is_old_valid { expect saving >= 0 }

  var ending = List<Text>()
  if not new_bill.spare.is_empty() {
    ending.push("Left over from the new layout: {new_bill.spare.join(" ")}")
  }

  if not is_old_valid {
    ending.push("The old layout isn't valid, so it can't be laid.")
  }

  if saving > 0 { ending.push("The new layout saves ¥{saving.with_commas()}.") }
  if saving == 0 { ending.push("The new layout costs the same.") }
  if saving < 0 {
    ending.push("The new layout costs ¥{saving.abs().with_commas()} more.")
  }

  expect summary[9..summary.size - 1].join("\n") == ending.join("\n")
  has_alcove = inn.rooms().any(room => room.alcove is not none)
  cheapest =
    "No valid layout {if has_alcove { "that respects the alcoves " } else { "" }}is cheaper."
  expect (summary.last() == cheapest) == chosen.is_cheapest
  expect order_for(inn.text(), steps) == expected_order(inn, new_pictures, summary)
}

test "a report, read back, shows the accepted mats, each name once, and their bill" (inn: OddInn) {
  set_time_limit(120s)
  expect_report_reads_back(inn, each(0, 20_000))
}

test "a long stock line fills a passage, with nothing to buy" {
  count = each(42, 500)
  names = List.filled_by(count, i => "A{i + 1}")
  text = report_for(
    inn_prices + "stock full {names.join(" ")}\nroom Passage\nfloor 0 0 {2 * count} 1",
    0,
  )
  lines = text.lines()
  (room, _) = reader.read_room(lines, 2 * count, 1)
  for picture in [room.by_rows, room.accepted] {
    expect picture.mats.map(((_, label)) => label) == names
  }

  expect reader.read_row(lines, "Full mats reused") == [count, count]
  expect reader.read_row(lines, "Cost") == [0, 0]
  expect not text.contains("Left over")
}
