# Relaying the Inn's Mats

`relay` lays tatami in irregular rooms so that four corners never meet, reuses the inn's existing mats, and buys as little as it can. It draws each layout beside the one from the old C module, which fills a room row by row, and compares the mats to be bought.

    stet build -o tmp/relay        # needs a C compiler; keep tmp/relay.foreign beside it
    tmp/relay examples/tea.plan    # or examples/inn.plan, which has three rooms

That plan is:

    price full 12000
    price half 8000
    stock full A1 A2 A3

    room Tea room
      floor 0 0 3 3
      hearth 1 1 1 1
      alcove 3 0 1 2

and it prints:

    Tea room: 4-mat floor
    Old layout                   New layout
    ┌───────────┬─────┬─────┐    ┌───────────┬─────┬─────┐
    │    A1     │ new │░░░░░│    │    A1     │     │░░░░░│
    ├─────┬─────┼─────┤░░░░░│    ├─────┬─────┤ A2  │░░░░░│
    │ new │▓▓▓▓▓│ new │░░░░░│    │     │▓▓▓▓▓│     │░░░░░│
    ├─────┴─────┼─────┼─────┘    │ A3  ├─────┴─────┼─────┘
    │    A2     │ new │          │     │    new    │
    └───────────┴─────┘          └─────┴───────────┘

    ▓ hearth   ░ alcove   X four corners meet   new: a mat to buy

                      Old layout  New layout
    Full mats reused           2           3
    Half mats reused           0           0
    Full mats to buy           0           1
    Half mats to buy           4           0
    Cost                 ¥32,000     ¥12,000

    The new layout saves ¥20,000.
    No valid layout is cheaper.

## The plan
Lengths are in squares the size of a half mat, with X to the right and Y downward. `#` starts a comment. With no file, the plan is read from standard input.

| Line | Meaning |
|-|-|
| `price full YEN`, `price half YEN` | What a new mat costs. Both are needed. |
| `stock full NAME...`, `stock half NAME...` | Existing mats, which may go in any room. |
| `room NAME` | Starts a room. |
| `floor X Y WIDTH DEPTH` | A rectangle of the room. Several make an irregular one, and they may overlap. |
| `alcove X Y WIDTH DEPTH` | Gets no mats. It may be cut out of the floor, or stand beside it. |
| `hearth X Y WIDTH DEPTH` | Gets no mats. It has to be on the floor. |

The exit code is 1 for a mistake in the plan, 2 for a wrong option or a file that can't be read, and 3 if output was lost.

## How far it searches
The search takes at most 100 million steps in each room, which is about two seconds, and `--steps N` changes that. That has been enough to find the cheapest layout for rooms of 100 mats, and of 200 when few halves are wanted. A larger room still gets a valid layout, and the last line says if a cheaper one may exist.

## How sure it is
**Proved:**
- The check of a layout is exact. It passes if and only if each floor square is under one mat, no other square (such as a hearth) is under any, and four mats' corners never meet.
- No existing mat is reused twice, and a mat is bought only when the existing ones of its size have run out. The cost is the price of those that are bought.
- If the old layout is valid in every room, the new one never costs more.

**Checked on every run:** each new layout passes that check before it's accepted. If one didn't, the program would panic and print no layout.

**Only tested:**
- That a valid layout is always found, and that it's the cheapest when the report says so. Small rooms are compared with an exhaustive model.
- Reading the plan, which includes refusing a mat that's listed twice.
- The C module's grid, and looking up a square in it. The proofs take the grid's word for where the floor and hearths are.
- The drawings and the wording of the report.

## Where things are
- legacy/ is the old C module, which still grids the rooms. src/old_module.stet calls it, in a sandbox.
- src/layout.stet has the rules, and src/purchases.stet shares out the existing mats.
- src/search.stet backtracks over one floor, src/menu.stet collects a room's candidates, and src/planner.stet chooses among them for the whole inn.
