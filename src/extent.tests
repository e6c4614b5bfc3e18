fn plan_of(lines: Str) -> Plan { plan.parse("price full 1\nprice half 1\n{lines}") }

fn complaint(lines: Str) -> Text {
  check(plan_of(lines)) catch e { return e.message }
  "accepted"
}

fn too_large(room: Str) -> Text {
  "room {room} takes the plan past 10,000,000 squares, which is the most that can be drawn"
}

test "a plan may have ten million squares, wherever they start" {
  expect complaint("room A\nfloor 0 0 4000 2500") == "accepted"
  expect complaint("room A\nfloor 2147483647 2147483647 1 10000000") == "accepted"
  expect complaint("room A\nfloor 0 0 10000001 1") == too_large("A")
}

test "the rooms share the limit" {
  full = "room A\nfloor 0 0 4000 2000\nroom B\nfloor 0 0 4000 500"
  expect complaint(full) == "accepted"
  expect complaint(full + "\nroom C\nfloor 0 0 1 1\nroom D\nfloor 0 0 1 1") == too_large("C")
}

test "all of a room's bounding rectangle counts" {
  part = each("floor", "alcove", "hearth")
  expect complaint("room A\nfloor 0 0 4000 1\n{part} 0 1 1 2499") == "accepted"
  expect complaint("room A\nfloor 0 0 4000 1\n{part} 0 1 1 2500") == too_large("A")
}

test "the largest numbers don't overflow" {
  most = "2147483647 2147483647"
  expect complaint("room A\nfloor 0 0 {most}\nfloor {most} {most}") == too_large("A")
}

test "a long name lowers the limit" {
  stock = "stock {each("full", "half")} A1 松の間の畳\n"
  expect complaint(stock + "room A\nfloor 0 0 2000 2500") == "accepted"
  expect complaint(stock + "room A\nfloor 0 0 2000 2501")
    == "room A takes the plan past 5,000,000 squares, "
      + "which is the most that can be drawn with mats' names that long"
}
