#!/bin/sh
# Runs the built program, $PROGRAM, on the largest plan that's allowed, and on those past it.
set -eu

relay() {
  { printf 'price full 12000\nprice half 8000\n'; cat; } | "$PROGRAM"
}

is_refused() {
  code=0
  relay > out 2> err || code=$?
  test "$code" = 1
  test ! -s out
  grep -q "^relay: room $1 takes the plan past 10,000,000 squares" err
}

# The report takes 500 MB, so only its words are kept.
{ printf 'room Plain\nfloor 0 0 4000 2500\n' | relay; echo "Exit $?"; } | grep '^[A-Z]' > out
grep -qx 'Plain: 5000000-mat floor' out
grep -qx 'New layout' out
grep -qx 'Exit 0' out

printf 'room Plain\nfloor 0 0 4000 2500\nroom Step\nfloor 0 0 1 1\n' | is_refused Step
printf 'room Sea\nfloor 0 0 46340 46340\n' | is_refused Sea
