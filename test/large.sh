#!/bin/sh
# Runs the built program, $PROGRAM, on a large inn, a banquet hall and a floor too large to search.
set -eu

relay() {
  { printf 'price full 12000\nprice half 8000\n'; cat; } | "$PROGRAM" > out
}

awk 'BEGIN {
  for (i = 0; i < 500; i++) {
    printf "stock full F%d G%d\nstock half h%d\nroom R%d\n", i, i, i, i
    printf "floor 0 0 %d %d\nalcove 0 0 2 1\nhearth 1 2 1 1\n", 3 + i % 6, 3 + i % 7
  }
}' | relay
grep -qx 'No valid layout is cheaper.' out
# Each existing mat is drawn twice: once in an old layout, and once in a new one.
test "$(grep -oE '[FGh][0-9]+' out | sort | uniq -c | awk '$1 == 2' | wc -l)" -eq 1500

# A hall of 200 mats.
printf 'room Hall\nfloor 0 0 25 16\n' | relay
grep -qE '^Half mats to buy +16 +4$' out
grep -qx 'No valid layout is cheaper.' out

# A million squares still get a layout.
printf 'room Field\nfloor 0 0 1000 1000\n' | relay
grep -q '^The search was cut short' out
grep -qx 'New layout' out
