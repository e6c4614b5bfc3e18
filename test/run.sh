#!/bin/sh
# Runs the built program, $PROGRAM, with its C module. It starts in an empty folder.
set -eu

cat > tea.plan <<'END'
price full 12000
price half 8000
stock full A1 A2 A3
room Tea room
  floor 0 0 3 3
  hearth 1 1 1 1
END
"$PROGRAM" tea.plan > out
grep -qx 'The new layout saves ¥20,000.' out
cat tea.plan | "$PROGRAM" | diff out -

code=0
echo 'hearth 5 5 1 1' | cat tea.plan - | "$PROGRAM" > out 2> err || code=$?
test "$code" = 1
test ! -s out
grep -qx "relay: room Tea room has a hearth that isn't all on its floor" err
