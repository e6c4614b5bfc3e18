#!/bin/sh
# Runs the built program, $PROGRAM, on large inns whose rooms have their own mats.
set -eu

# Takes the number of rooms, the price of a half mat, and whether every other room is a staircase.
# The rest are corridors, which can take any number of halves.
plan() {
  awk -v rooms="$1" -v half="$2" -v stairs="$3" '
    function list(start, prefix, count,  k) {
      for (k = 0; k < count; k++) printf "%s %s%d\n", start, prefix, k
    }
    BEGIN {
      printf "price full 12000\nprice half %d\n", half
      list("stock full", "S", rooms)
      list("stock half", "z", 2 * rooms)
      for (i = 0; i < rooms; i++) {
        printf "room R%d\n", i
        if (stairs && i % 2) {
          for (y = 0; y < 12; y++) printf "floor %d %d 2 1\n", 11 - y, y
        } else {
          printf "floor 0 0 %d 1\n", 24 - i % 7
          list("own full", "F" i "-", i * 5 % 9)
        }
        list("own half", "H" i "-", i * 7 % 20)
      }
    }'
}

# The owner's limit is five seconds. A staircase is among the slowest rooms of 12 mats to search.
for half in 0 6000 8000 13000; do
  plan 100 "$half" 1 > inn.plan
  timeout 5 "$PROGRAM" inn.plan > out
  grep -qx 'No valid layout is cheaper.' out
done

# This takes under a second, but most of a minute if layouts with useless halves are added up too.
plan 1000 1000 0 > inn.plan
timeout 20 "$PROGRAM" --order inn.plan > out
grep -qx 'No valid layout is cheaper.' out
# Each own mat comes once, under its own room.
test "$(awk '/^R/ { room = substr($1, 2, length($1) - 2) }
  $4 == "own" && $5 ~ "^[FH]" room "-" { count++ }
  /^Left over in this room:/ { count += NF - 5 }
  END { print count }' out)" -eq "$(grep -c '^own' inn.plan)"
