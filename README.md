# Relaying the Inn's Mats

`relay` lays tatami in irregular rooms so that four corners never meet, keeps mats from pointing at alcoves, reuses the inn's existing mats, and buys as little as it can. It draws each layout beside the one from the old C module, which fills a room row by row, and compares the mats to be bought.

    stet build -o tmp/relay        # needs a C compiler; keep tmp/relay.foreign beside it
    tmp/relay examples/tea.plan    # or examples/inn.plan, which has three rooms

That plan is:

    price full 12000
    price half 8000
    stock full A1 A2 A3

    room Tea room
      floor 0 0 3 3
      hearth 1 1 1 1
      alcove 3 0 1 2

and it prints:

    Tea room: 4-mat floor
    Old layout                   New layout
    ┌───────────┬─────┬─────┐    ┌───────────┬─────┬─────┐
    │    A1     │ new │░░░░░│    │    A1     │     │░░░░░│
    ├─────┬─────┼─────┤░░░░░│    ├─────┬─────┤ A2  │░░░░░│
    │ new │▓▓▓▓▓│ new │░░░░░│    │     │▓▓▓▓▓│     │░░░░░│
    ├─────┴─────┼─────┼─────┘    │ A3  ├─────┴─────┼─────┘
    │    A2     │ new │          │     │    new    │
    └───────────┴─────┘          └─────┴───────────┘

    ▓ hearth   ░ alcove   X four corners meet   new: a mat to buy

                      Old layout  New layout
    Full mats reused           2           3
    Half mats reused           0           0
    Full mats to buy           0           1
    Half mats to buy           4           0
    Cost                 ¥32,000     ¥12,000

    The new layout saves ¥20,000.
    No valid layout that respects the alcoves is cheaper.

With `--order`, it prints the new layout as a list for the mat maker, in place of that report:

    Tea room: buy 1 full and 0 half, ¥12,000
      0 0 across stock A1
      2 0 down stock A2
      0 1 down stock A3
      1 2 across new

    In all: buy 1 full and 0 half, ¥12,000
    No valid layout that respects the alcoves is cheaper.

Each mat's line has its top left square in the plan's own numbers, how it lies, and `own NAME`, `stock NAME` or `new`. In both the report and the order, a room's unused own mats are listed under that room, and unused stock at the end.

## Alcoves
A full mat *points at* an alcove if the square just beyond either of its short ends is alcove in the same room. A layout that points is still valid, and its title says `(points at the alcove)`.

Each room gets a valid layout in which no mat points, or keeps its old layout if that's valid. A room that has no layout of the first kind may get any valid one. Of all those choices, the new layout is the cheapest for the whole inn, then the one with the fewest rooms that point, and then the one with the fewest halves. So an old layout that points is kept just when it saves money, counting what's saved by laying the other rooms afresh. If a search is cut short, the same rule chooses among the layouts that were found.

The order has no titles, so `--order` names each such room on standard error.

## The plan
Lengths are in squares the size of a half mat, with X to the right and Y downward. `#` or `＃` starts a comment. On a `stock`, `own` or `room` line that mark has to stand alone, with a blank before it and a blank or the line's end after it, so `Tea#1` and `Room #3` are refused. On other lines it may touch a word. With no file, the plan is read from standard input.

| Line | Meaning |
|-|-|
| `price full YEN`, `price half YEN` | What a new mat costs. Both are needed. |
| `stock full NAME...`, `stock half NAME...` | Existing mats, which may go in any room. Blanks or commas (`,` `，` `、` `､`) separate the names. |
| `room NAME` | Starts a room. |
| `own full NAME...`, `own half NAME...` | Existing mats that may go only in this room, which lays them before any of the stock. They're typed as on a stock line. |
| `floor X Y WIDTH DEPTH` | A rectangle of the room. Several make an irregular one, and they may overlap. |
| `alcove X Y WIDTH DEPTH` | Gets no mats. It may be cut out of the floor, or stand beside it. |
| `hearth X Y WIDTH DEPTH` | Gets no mats. It has to be on the floor. |

A stock or own line whose only name is all digits, in either width, is refused, since `stock full 12` may be meant as a count. `stock full 11 12` is two mats. Each size needs its own line, so no mat may be named `full` or `half`, and `stock full A1 half h1` is refused. Nothing else is guessed about a mat's name. `A1-A12`, `A1;A2` and `12枚` are one mat each, and lookalikes from different alphabets, such as a Latin `A1` and a Cyrillic `А1`, are different mats. Names that differ only by case or width are one mat listed twice, whatever their sizes and wherever they're listed. Two characters differ by width just when Unicode lists one as the wide or narrow form of the other. So `ｶﾞ1` and `ガ1` are one mat, while `ｶﾞ1` and `カ゛1` are two, as are `①` and `1`.

The exit code is 1 for a mistake in the plan or one that's too large, 2 for a wrong option or a file that can't be read, and 3 if output was lost, or 141 if that was because a pipe closed.

## How far it searches
The search takes at most 100 million steps in each room, which is about two seconds, and `--steps N` changes that. That's enough to find the cheapest layout for most rooms of 100 mats, and of 200 when few halves are wanted. An odd shape can need more: about one in twenty at 100 mats when many halves are wanted, and a staircase of only 42 mats that climbs to the right. Such a room, or a larger one, still gets a valid layout, and the last line says if a cheaper one may exist. More steps take more memory, up to about 200 MB for each 100 million in the halls that were tried.

Where an alcove is in the way, a shorter search first looks for any layout that respects it, even at `--steps 0`. In 1,200 random rooms of up to 70,000 mats, with the default steps, it found one for every room with one alcove. It gave up on 1 in 150 of those with two, 1 in 50 with three, and 1 in 7 with five. If neither search finds one, the room is searched again without the custom, for as many steps again.

An inn of 100 rooms of up to 12 mats usually takes under a tenth of a second, and about two seconds if they're all the slowest shape that was found.

## How large a plan can be
The rooms' bounding rectangles may have ten million squares in all, or fewer if a mat's name is wider than five columns. Past that, the empty space between a room's parts is closed up, and a plan that's still too large is refused. One room of that size takes 15 to 45 seconds, or about a minute if an alcove is in the way, and 2 to 5 GB.

That limit doesn't bound what the search keeps when very many half mats are wanted, as when a half costs less than half of a full mat. Then 5,000 small rooms take about 1 GB and 10,000 take 3 GB or more, and each corridor of 10,000 squares adds hundreds of megabytes, or less with a lower `--steps`. But with own mats, cutting the search short in hundreds of rooms leaves many more totals to compare. At `--steps 0`, 300 corridors of 12 mats take 25 seconds and 1.5 GB, where the default takes 0.05 seconds.

Choosing which rooms point takes longest when most of them could save by it, and the stock has nearly enough of both sizes. The worst such inns that were tried took a quarter of a second with 100 rooms, but 8 seconds with 300, and one of 1,000 took 16 seconds and 1 GB. An inn of 5,000 rectangular rooms with an alcove each takes about a second. If memory runs out, the exit code is 102 and nothing is printed.

## How sure it is
**Proved:**
- If a plan is accepted, its stock and each room's own mats are just those that were listed for them, each once and in the order listed. Nothing after a `#` or `＃` becomes a mat. Splitting a line into names at blanks and commas is only tested.
- Once the rooms are gridded, each gets a valid layout, whatever its shape and however few the steps. Choosing the layouts always ends and can't panic, unless memory runs out.
- The check of a layout is exact. It passes if and only if each floor square is under one mat, no other square (such as a hearth) is under any, and four mats' corners never meet.
- No existing mat is reused twice, and a room buys a mat only when all its own and all the stock of that size are laid. A room's cost is the price of those that it buys, and the rooms' costs add up to the layout's.
- Each mat in a drawing or the order is labeled `new`, or with the name of a mat of its size from the stock or that room's own. No name is on two mats of the inn's layout, and as many of a room's mats say `new` as its bill has.
- With own mats or without, the new layout never costs more than keeping the old one would, in any or all of the rooms where the old one is valid.
- A room whose old layout is valid and doesn't point at an alcove never gets one that does.
- Once a layout that respects a room's alcoves is found, the room can point only by keeping its old layout. Finding one is only tested.
- No mix of the layouts that the search offers and the valid old ones is cheaper than the new layout, or as cheap with fewer rooms that point, or then with fewer halves. So a room keeps an old layout that points, when it was offered one that doesn't, only if the inn then costs less than with any mix of those offered. That the search offers every layout that could win is only tested.
- A drawing's title is given `(points at the alcove)` just when the layout is valid and one of its mats points, and `(not valid)` just when it isn't valid.
- A plan is refused if two of its mats' names count as the same, or if one counts as `full` or `half`. Which names count as the same is only tested.

The proofs about layouts start from the C module's grid, and take its word for where the floor, hearths and alcoves are. They end at the labeled mats, before any text is written. They compare names byte for byte, and assume that the standard library does as it says.

**Checked on every run:** that the grids, and the old module's mats, are within the limit of ten million, that there's a grid for each room's list of own mats, and that no int overflows in the C module. Only a fault in measuring the plan or in the C module could break that, and the program would panic. The layout from the shorter search around alcoves is checked too, and is used only if it's valid.

**Only tested:**
- That no layout which the search didn't offer is cheaper, or as cheap with fewer rooms that point, unless the report says that it was cut short. Rooms of up to 6 by 6 are compared with a model that lists every layout. A second model covers odd rooms of up to 100 mats, three plain halls of about 200, an inn of 30 rooms, and inns of up to 100 rooms with own mats, or in which most rooms could save by pointing. The same tests check that it has the fewest halves. Which plain rooms of up to 200 mats need no halves is compared with a published rule.
- That a layout that respects the alcoves is found if there is one. Rooms of up to 100 mats are compared with those models, and a script tries a floor of a million squares.
- That the order of the rooms never changes the cost or how many point, even if the search is cut short. Generated inns are shuffled.
- The drawings and the wording of the report. Generated reports are read back, to see that each picture has the accepted mats and the plan's hearths, that each name comes once and in its turn, and that the table, the left-over lines, the titles and the verdict agree with the pictures.
- The text of the order, which is compared with those same pictures, and finding the plan's numbers for a room that was closed up.
- The five seconds for 100 rooms, by a script.
- Splitting a stock or own line into names. Generated lines of up to 600 names are read back, with each kind of comma and comment. Which characters separate names, and which make a count, is tried for each one up to U+FFFF.
- The rest of reading the plan, and which plans are refused. That includes a mark that touches a name, a lone number, stray line breaks, and names that differ only in case, in width or in characters that don't print. Case is tried for each letter up to U+1FFFF, but for the Turkish dotless `ı`. Width is tried for each pair that Unicode lists and that a name may have.
- The C module's grid, and looking up a square in it.
- Measuring a plan, and closing up a room. A script runs the largest plan, and its memory was measured by hand.

## Where things are
- legacy/ is the old C module, which still grids the rooms. src/old_module.stet calls it, in a sandbox.
- src/plan.stet reads the plan.
- src/extent.stet keeps a plan within the limit on its size, and leads back from a grid to the plan's numbers.
- src/layout.stet has the rules, and src/pattern.stet reduces them to a condition on each square.
- src/purchases.stet shares out the existing mats, and src/labels.stet puts their names on them.
- src/search.stet backtracks over one floor, src/repair.stet finds a first layout that respects its alcoves, src/menu.stet collects a room's candidates, and src/planner.stet chooses among them for the whole inn, with src/tally.stet doing the sums.
- src/report.stet writes the report and the order.
- src/proofs/ has the lemmas about the choice and the labels.
