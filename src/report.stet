// Writes what the owner reads. The report has both layouts of each room, and then the mats to be
// bought. The order lists the new layout's mats one by one.
import unicode
import ./drawing { Labeled }
import ./extent { Placement }
import ./labels
import ./layout { Grid, Mat, MatSize, follows_custom, follows_rules }
import ./plan { BySize, Inventory, Plan, Room, Stock, has_distinct_names }
import ./planner { Comparison, Proposal }
import ./purchases { Order, Source, is_order_for }

fn yen(amount: Int) -> Text { "¥{amount.with_commas()}" }

// What a drawing's title says after its heading.
fn remark(grid: Grid, mats: [Mat]) -> Str {
  claim (result == " (not valid)") == not follows_rules(grid, mats)
  claim (result == " (points at the alcove)")
    == (follows_rules(grid, mats) and not follows_custom(grid, mats))

  if not layout.is_valid(grid, mats) { return " (not valid)" }
  if layout.respects_alcoves(grid, mats) { "" } else { " (points at the alcove)" }
}

// Returns a picture of each room, under a heading.
fn pictures(
  heading: Str,
  proposal: Proposal,
  grids: [Grid],
  existing: Inventory,
) -> List<List<Text>> {
  proved require has_distinct_names(existing)
    and is_order_for(proposal.order, proposal.layouts, existing)

  var result = List<List<Text>>()
  for i, labeled in labels.by_room(proposal, existing) {
    title = "{heading}{remark(grids[i], proposal.layouts[i])}"
    result.push([title] + drawing.draw(grids[i], labeled))
  }

  result
}

fn room_heading(room: Room, grid: Grid) -> Text {
  area = grid.floor_area()
  scale = if room.is_to_scale { "" } else { " (the gaps between its parts aren't to scale)" }
  "{room.name}: {area / 2}{if area % 2 == 1 { ".5" } else { "" }}-mat floor{scale}"
}

fn legend() -> Text {
  "{drawing.hearth_mark} hearth   {drawing.alcove_mark} alcove   "
    + "{drawing.four_corners_mark} four corners meet   {plan.new_mat}: a mat to buy"
}

fn count_reused(order: Order, size: MatSize) -> Size {
  order.rooms.sum(
    room => room.mats.count(each => each.mat.shape.size == size and each.source != :new)
  )
}

fn purchase_table(by_rows: Order, accepted: Order) -> Text {
  rows: List<List<Text>> = [
    ["", "Old layout", "New layout"],
    ["Full mats reused", "{count_reused(by_rows, :full)}", "{count_reused(accepted, :full)}"],
    ["Half mats reused", "{count_reused(by_rows, :half)}", "{count_reused(accepted, :half)}"],
    ["Full mats to buy", "{by_rows.bought.full}", "{accepted.bought.full}"],
    ["Half mats to buy", "{by_rows.bought.half}", "{accepted.bought.half}"],
    ["Cost", yen(by_rows.cost), yen(accepted.cost)],
  ]

  unicode.format_table(rows, [:left, :right, :right])
}

fn names_on(rooms: [List<Labeled>]) -> Set<Text> {
  var names = Set<Text>()
  for room in rooms {
    for each in room { names.add(each.label) }
  }

  names
}

// Returns a line that lists the mats that aren't laid, or no line if they all are.
fn left_over(place: Str, mats: Stock, laid: Set<Text>) -> List<Text> {
  spare = (mats.full + mats.half).filter(name => not laid.has(name))
  if spare.is_empty() { [] } else { ["Left over {place}: {spare.join(" ")}"] }
}

fn last_line(inn: Plan, comparison: Comparison) -> Str {
  if not comparison.is_cheapest {
    "The search was cut short, so a cheaper layout may exist. Try a larger --steps."
  } else if inn.rooms.any(room => not room.alcoves.is_empty()) {
    "No valid layout that respects the alcoves is cheaper."
  } else {
    "No valid layout is cheaper."
  }
}

fn verdict(inn: Plan, comparison: Comparison) -> List<Text> {
  saving = comparison.by_rows.order.cost - comparison.accepted.order.cost
  var lines = List<Text>()
  if not comparison.is_old_valid {
    lines.push("The old layout isn't valid, so it can't be laid.")
  }

  lines.push(match saving.sign() {
    1 => "The new layout saves {yen(saving)}."
    0 => "The new layout costs the same."
    else => "The new layout costs {yen(-saving)} more."
  })

  lines.push(last_line(inn, comparison))
  lines
}

// `inn` is the plan as it was written, and `fitted` has its rooms as they were gridded.
pub fn write(inn: Plan, fitted: [Room], grids: [Grid], comparison: Comparison) -> Text {
  proved require has_distinct_names(inn.existing)
  proved require is_order_for(comparison.by_rows.order, comparison.by_rows.layouts, inn.existing)
  proved require is_order_for(comparison.accepted.order, comparison.accepted.layouts, inn.existing)

  laid = names_on(labels.by_room(comparison.accepted, inn.existing))
  old_pictures = pictures("Old layout", comparison.by_rows, grids, inn.existing)
  new_pictures = pictures("New layout", comparison.accepted, grids, inn.existing)
  var lines = List<Text>()
  for i, room in fitted {
    lines.push(room_heading(room, grids[i]))
    lines.append(drawing.pair_up(old_pictures[i], new_pictures[i]))
    lines.append(left_over("in this room", inn.existing.own[i], laid))
    lines.push("")
  }

  lines += [legend(), "", purchase_table(comparison.by_rows.order, comparison.accepted.order)]
  lines.append(left_over("from the new layout", inn.existing.stock, laid))
  lines.append(verdict(inn, comparison))
  lines.join("\n") + "\n"
}

fn purchase(bought: BySize<Size>, cost: Int) -> Text {
  "buy {bought.full} full and {bought.half} half, {yen(cost)}"
}

fn order_line(each: Labeled, source: Source, placement: Placement) -> Text {
  at = placement.in_plan(each.mat.x, each.mat.y)
  origin = match source {
    :own(_) => "own "
    :stock(_) => "stock "
    :new => ""
  }

  "  {at.x} {at.y} {each.mat.shape.name} {origin}{each.label}"
}

// `inn` and `fitted` are as for `write`. The mats are placed by the numbers that were written.
pub fn write_order(inn: Plan, fitted: [Room], comparison: Comparison) -> Text {
  proved require has_distinct_names(inn.existing)
  proved require is_order_for(comparison.accepted.order, comparison.accepted.layouts, inn.existing)

  order = comparison.accepted.order
  new_labels = labels.by_room(comparison.accepted, inn.existing)
  laid = names_on(new_labels)
  var lines = List<Text>()
  for i, room in order.rooms {
    lines.push("{inn.rooms[i].name}: {purchase(room.bought, room.cost)}")
    placement = Placement(inn.rooms[i], fitted[i])
    for at, each in new_labels[i] {
      lines.push(order_line(each, room.mats[at].source, placement))
    }

    lines.append(left_over("in this room", inn.existing.own[i], laid))
    lines.push("")
  }

  lines.push("In all: {purchase(order.bought, order.cost)}")
  lines.append(left_over("from the new layout", inn.existing.stock, laid))
  lines.push(last_line(inn, comparison))
  lines.join("\n") + "\n"
}

// The order has no titles to say which rooms point, so these lines go beside it.
pub fn order_warnings(inn: Plan, grids: [Grid], comparison: Comparison) -> List<Text> {
  var warnings = List<Text>()
  for i, room in inn.rooms {
    if layout.respects_alcoves(grids[i], comparison.accepted.layouts[i]) { continue }
    warnings.push("in room {room.name}, a mat points at the alcove")
  }

  warnings
}
