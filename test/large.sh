#!/bin/sh
# Runs the built program, $PROGRAM, on a large inn, a long stock line, a banquet hall and a floor
# too large to search.
set -eu

relay() {
  { printf 'price full 12000\nprice half 8000\n'; cat; } | "$PROGRAM" > out
}

awk 'BEGIN {
  for (i = 0; i < 500; i++) {
    printf "stock full F%d G%d\nstock half h%d\nroom R%d\n", i, i, i, i
    printf "floor 0 0 %d %d\nalcove 0 0 2 1\nhearth 1 2 1 1\n", 3 + i % 6, 3 + i % 7
  }
}' | relay
grep -qx 'No valid layout that respects the alcoves is cheaper.' out
# Each existing mat is drawn twice: once in an old layout, and once in a new one.
test "$(grep -oE '[FGh][0-9]+' out | sort | uniq -c | awk '$1 == 2' | wc -l)" -eq 1500

# One line of 20,000 names, with only commas between them. The first is laid, and the rest are left.
awk 'BEGIN {
  printf "stock full "
  for (i = 1; i <= 20000; i++) printf "A%d,", i
  printf " ＃ from the shed\nroom Step\nfloor 0 0 2 1\n"
}' | relay
test "$(sed -n 's/^Left over from the new layout: //p' out)" = "$(seq -f 'A%g' -s ' ' 2 20000)"

# A hall of 200 mats.
printf 'room Hall\nfloor 0 0 25 16\n' | relay
grep -qE '^Half mats to buy +16 +4$' out
grep -qx 'No valid layout is cheaper.' out

# A million squares still get a layout.
printf 'room Field\nfloor 0 0 1000 1000\n' | relay
grep -q '^The search was cut short' out
grep -qx 'New layout' out
