price full 12000
price half 8000
stock full A1 A2 A3

room Tea room
  floor 0 0 3 3
  hearth 1 1 1 1
  alcove 3 0 1 2
