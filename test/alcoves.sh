#!/bin/sh
# Runs the built program, $PROGRAM, on large inns and a large floor whose alcoves are in the way.
set -eu

# Takes the number of rooms and the price of a half mat. A room has up to 12 landings of one mat,
# each with an alcove at its end, so that its old layout is valid and points.
landings() {
  awk -v rooms="$1" -v half="$2" 'BEGIN {
    printf "price full 12000\nprice half %d\n", half
    for (i = 0; i < rooms; i++) {
      count = 1 + i % 12
      printf "stock half z%d\nroom R%d\n", i, i
      for (k = 0; k < count; k++) printf "floor 0 %d 2 1\nalcove 2 %d 1 1\n", 2 * k, 2 * k
      for (k = 0; k < i % 7 * count / 7; k++) printf "own full F%d-%d\n", i, k
      for (k = 0; k < i % 5 * count / 2; k++) printf "own half H%d-%d\n", i, k
    }
  }'
}

# The owner's limit is five seconds for 100 rooms. The 1,000 take under a second, but far longer if
# totals with different penalties are never compared.
for half in 0 6000 8000 13000; do
  for rooms in 100 1000; do
    landings "$rooms" "$half" > inn.plan
    timeout "$((rooms > 100 ? 20 : 5))" "$PROGRAM" inn.plan > out
    grep -qx 'No valid layout that respects the alcoves is cheaper.' out
    grep -qE '^The new layout (saves|costs the same)' out
    # Free halves leave nothing to save by pointing.
    test "$half" != 0 || test "$(grep -c 'New layout (' out)" = 0
  done
done

# The choice is hardest when the stock of both sizes is nearly enough.
for fulls in 100 250 400; do
  for halves in 100 300 500; do
    landings 100 8000 > inn.plan
    echo "stock full $(seq -f 'S%g' -s ' ' "$fulls")" >> inn.plan
    echo "stock half $(seq -f 'y%g' -s ' ' "$halves")" >> inn.plan
    timeout 5 "$PROGRAM" inn.plan > out
    grep -qx 'No valid layout that respects the alcoves is cheaper.' out
  done
done

# A million squares are too many to search, and every way to lay bricks points at an alcove.
"$PROGRAM" > out <<'END'
price full 12000
price half 8000
room Field
floor 1 1 1000 1000
alcove 500 1 4 2
alcove 0 300 1 4
END
grep -q '^The search was cut short' out
grep -qx 'New layout' out
