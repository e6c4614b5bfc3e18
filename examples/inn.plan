# Prices of new mats, in yen.
price full 12000
price half 8000

# The mats that are good enough to lay again.
stock full A1 A2 A3 A4 A5 A6 A7 A8
stock full B1 B2 B3 B4 B5 B6
stock half h1 h2 h3

# A rectangle is X Y WIDTH DEPTH, in squares the size of a half mat.
room Tea room
  floor 0 0 3 3
  hearth 1 1 1 1
  alcove 3 0 1 2

room Pine
  floor 0 0 6 4
  alcove 0 0 2 1

room Hearth hall
  floor 0 0 6 5
  floor 6 3 1 2
  hearth 2 2 2 1
