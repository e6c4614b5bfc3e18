// Writes what the owner reads: both layouts of each room, and then the mats to be bought.
import unicode
import ./drawing
import ./labels
import ./layout { Grid, MatSize }
import ./plan { Plan, Room, Stock, has_distinct_names }
import ./planner { Comparison, Proposal, orders_its_mats }
import ./purchases { Order }

fn yen(amount: Int) -> Text { "¥{amount.with_commas()}" }

// Returns a picture of each room, under a heading.
fn pictures(heading: Str, proposal: Proposal, grids: [Grid], stock: Stock) -> List<List<Text>> {
  proved require has_distinct_names(stock) and orders_its_mats(proposal, stock)

  var result = List<List<Text>>()
  for i, labeled in labels.by_room(proposal, stock) {
    is_valid = layout.is_valid(grids[i], proposal.layouts[i])
    title: Text = if is_valid { heading } else { "{heading} (not valid)" }
    result.push([title] + drawing.draw(grids[i], labeled))
  }

  result
}

fn room_heading(room: Room, grid: Grid) -> Text {
  area = grid.floor_area()
  scale = if room.is_to_scale { "" } else { " (the gaps between its parts aren't to scale)" }
  "{room.name}: {area / 2}{if area % 2 == 1 { ".5" } else { "" }}-mat floor{scale}"
}

fn legend() -> Text {
  "{drawing.hearth_mark} hearth   {drawing.alcove_mark} alcove   "
    + "{drawing.four_corners_mark} four corners meet   {plan.new_mat}: a mat to buy"
}

fn count_reused(order: Order, size: MatSize) -> Size {
  order.mats.count(each => each.mat.shape.size == size and each.reused is not none)
}

fn purchase_table(by_rows: Order, accepted: Order) -> Text {
  rows: List<List<Text>> = [
    ["", "Old layout", "New layout"],
    ["Full mats reused", "{count_reused(by_rows, :full)}", "{count_reused(accepted, :full)}"],
    ["Half mats reused", "{count_reused(by_rows, :half)}", "{count_reused(accepted, :half)}"],
    ["Full mats to buy", "{by_rows.bought.full}", "{accepted.bought.full}"],
    ["Half mats to buy", "{by_rows.bought.half}", "{accepted.bought.half}"],
    ["Cost", yen(by_rows.cost), yen(accepted.cost)],
  ]

  unicode.format_table(rows, [:left, :right, :right])
}

fn left_over(order: Order, stock: Stock) -> List<Text> {
  proved require has_distinct_names(stock) and purchases.is_from(order, stock)

  used = Set.of(labels.for_order(order, stock).map(each => each.label))
  (stock.full + stock.half).filter(name => not used.has(name))
}

fn verdict(comparison: Comparison) -> List<Text> {
  saving = comparison.by_rows.order.cost - comparison.accepted.order.cost
  var lines = List<Text>()
  if not comparison.is_old_valid {
    lines.push("The old layout isn't valid, so it can't be laid.")
  }

  lines.push(match saving.sign() {
    1 => "The new layout saves {yen(saving)}."
    0 => "The new layout costs the same."
    else => "The new layout costs {yen(-saving)} more."
  })

  lines.push(
    if comparison.is_cheapest {
      "No valid layout is cheaper."
    } else {
      "The search was cut short, so a cheaper layout may exist. Try a larger --steps."
    }
  )

  lines
}

pub fn write(inn: Plan, grids: [Grid], comparison: Comparison) -> Text {
  proved require has_distinct_names(inn.stock)
  proved require orders_its_mats(comparison.by_rows, inn.stock)
  proved require orders_its_mats(comparison.accepted, inn.stock)

  old_pictures = pictures("Old layout", comparison.by_rows, grids, inn.stock)
  new_pictures = pictures("New layout", comparison.accepted, grids, inn.stock)
  var lines = List<Text>()
  for i, room in inn.rooms {
    lines.push(room_heading(room, grids[i]))
    lines.append(drawing.pair_up(old_pictures[i], new_pictures[i]))
    lines.push("")
  }

  lines += [legend(), "", purchase_table(comparison.by_rows.order, comparison.accepted.order)]
  spare = left_over(comparison.accepted.order, inn.stock)
  if not spare.is_empty() {
    lines.push("Left over from the new layout: {spare.join(" ")}")
  }

  lines.append(verdict(comparison))
  lines.join("\n") + "\n"
}
