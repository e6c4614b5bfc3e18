# Relaying the Inn's Mats

`relay` is for an inn that is renewing its tatami floors. You give it a plan that lists your rooms, the mats that you already have and the prices of new ones. It works out how to lay each room so that the inn spends as little as it can, and tells you which mats to buy.

A half mat covers one square, and a full mat covers two. A layout is *valid* if it covers each square of the floor once, leaves hearths and alcoves bare, and has no point where the corners of four mats meet.

The inn used to rely on a C module that fills a room row by row. `relay` still runs that module, and draws its *old layout* beside the *new layout* so that you can compare them.

## Running it
You need Stet and a C compiler. These commands build the program and run it on an example:

    stet build -o tmp/relay
    tmp/relay examples/tea.plan

The build also writes tmp/relay.foreign, which has to stay beside the program. The example's plan has one room, and three full mats that can be used again:

    price full 12000
    price half 8000
    stock full A1 A2 A3

    room Tea room
      floor 0 0 3 3
      hearth 1 1 1 1
      alcove 3 0 1 2

The program prints this report:

    Tea room: 4-mat floor
    Old layout                   New layout
    ┌───────────┬─────┬─────┐    ┌───────────┬─────┬─────┐
    │    A1     │ new │░░░░░│    │    A1     │     │░░░░░│
    ├─────┬─────┼─────┤░░░░░│    ├─────┬─────┤ A2  │░░░░░│
    │ new │▓▓▓▓▓│ new │░░░░░│    │     │▓▓▓▓▓│     │░░░░░│
    ├─────┴─────┼─────┼─────┘    │ A3  ├─────┴─────┼─────┘
    │    A2     │ new │          │     │    new    │
    └───────────┴─────┘          └─────┴───────────┘

    ▓ hearth   ░ alcove   X four corners meet   new: a mat to buy

                      Old layout  New layout
    Full mats reused           2           3
    Half mats reused           0           0
    Full mats to buy           0           1
    Half mats to buy           4           0
    Cost                 ¥32,000     ¥12,000

    The new layout saves ¥20,000.
    No valid layout that respects the alcoves is cheaper.

To get the new layout as a list for the mat maker, ask for the order:

    tmp/relay --order examples/tea.plan

It prints this in place of the report:

    Tea room: buy 1 full and 0 half, ¥12,000
      0 0 across stock A1
      2 0 down stock A2
      0 1 down stock A3
      1 2 across new

    In all: buy 1 full and 0 half, ¥12,000
    No valid layout that respects the alcoves is cheaper.

Each mat's line gives its top left square in the plan's own numbers, how it lies, and where it comes from, which is `own NAME`, `stock NAME` or `new`. Both the report and the order list a room's unused own mats under that room, and unused stock at the end.

examples/inn.plan is a larger example, with three rooms. If you name no file, the plan is read from standard input.

The exit code is 1 if the plan has a mistake or is too large, and 2 if an option is wrong or the file can't be read. It's 3 if the output couldn't be written, or 141 if that was because a pipe closed.

## Writing a plan
Lengths are counted in squares, with X running to the right and Y downward.

| Line | Meaning |
|-|-|
| `price full YEN`, `price half YEN` | These say what a new mat costs. Both are needed. |
| `stock full NAME...`, `stock half NAME...` | These list existing mats that may go in any room. Blanks or commas (`,` `，` `、` `､`) separate the names. |
| `room NAME` | This starts a room. |
| `own full NAME...`, `own half NAME...` | These list existing mats that may go only in this room, which lays them before any of the stock. They're typed as on a stock line. |
| `floor X Y WIDTH DEPTH` | This adds a rectangle to the room. Several make an irregular room, and they may overlap. |
| `alcove X Y WIDTH DEPTH` | An alcove gets no mats. It may be cut out of the floor, or stand beside it. |
| `hearth X Y WIDTH DEPTH` | A hearth gets no mats. It has to be on the floor. |

`#` or `＃` starts a comment. On a `stock`, `own` or `room` line that mark has to stand alone, with a blank before it and a blank or the line's end after it, so `Tea#1` and `Room #3` are refused. On other lines it may touch a word.

Each existing mat needs a name of its own. Names that differ only by case or width, such as `A1`, `a1` and `Ａ１`, count as one mat listed twice, and the plan is refused. That holds whatever their sizes and wherever they're listed. Each size needs its own line, so `stock full A1 half h1` is refused. A line whose only name is all digits, in either width, is refused too, since `stock full 12` may be meant as a count, but `stock full 11 12` is two mats. Nothing else is guessed about a name, so `A1-A12`, `A1;A2` and `12枚` are one mat each.

## How it chooses a layout
By custom, a mat shouldn't point at an alcove. A full mat *points* at one if the square just beyond either of its short ends is an alcove of the same room. A layout *respects the alcoves* if none of its mats points. One that points is still valid, and its title says `(points at the alcove)`. The order has no titles, so `--order` names each such room on standard error.

Each room gets a valid layout that respects its alcoves, or keeps its old layout if that's valid. A room that has no layout of the first kind may get any valid one. Of all those choices, the program takes the cheapest for the whole inn, then the one with the fewest rooms that point, and then the one with the fewest half mats. So an old layout that points is kept just when it saves money, counting what's saved by laying the other rooms afresh.

## Limits
The times here are rough, and depend on your machine.

**The search can be cut short.** It takes at most 100 million steps in each room, which is about two seconds, and `--steps N` changes that. More steps also take more memory, up to about 200 MB for each 100 million. The default is enough for most rooms of 100 mats, and of 200 when few halves are wanted, but an odd shape such as a long staircase can run out at about 40 mats. Every room still gets a valid layout, chosen by the same rule from those that were found. It may not be the best, in three ways:
- A cheaper layout may exist. The last line then says that the search was cut short.
- A mat may point at an alcove when it needn't, and the last line then says the same, even if nothing could be cheaper. A shorter search for any layout that respects the alcoves runs even at `--steps 0`, but it sometimes gives up on a large room with several alcoves. If neither search finds one, the room is searched for as many steps again, without the custom.
- The layout may not have the fewest halves. If nothing could be cheaper and no mat points, the last line doesn't mention that the search was cut short. With prices of ¥12,000 and ¥6,000, `floor 0 0 28 20` gets 18 halves, and 6 with `--steps 2000000000`, at the same cost.

**A plan may have ten million squares,** counting the smallest rectangle around each room. If a mat's name is wider than five columns, that limit falls in proportion, since every square is drawn that wide. In a larger plan, each empty strip that crosses a whole room is narrowed to one square, and that room's heading says that it isn't to scale. A plan that's still too large is refused, even with `--order`. One room of the largest size takes up to about a minute, and 2 to 5 GB of memory.

**Numbers are whole, and have a range.** A price is from 0 to 4,294,967,295 yen. A rectangle's numbers go up to 2,147,483,647, from 0 for X and Y, and from 1 for its width and depth.

**A very large inn can be slow, or run out of memory.** With the default steps, an inn of 100 rooms of up to 12 mats gets its cheapest layout within five seconds, whatever its own mats, stock and prices. Thousands of ordinary rooms take about a second. These cases take much more:
- Very many half mats are wanted, as when a half costs less than half of a full mat. Then 10,000 small rooms take about 3 GB, and a single corridor of 6,000 squares can take over 1 GB, or less with a lower `--steps`.
- Hundreds of rooms have their own mats, and `--steps` is so low that their searches are cut short. At `--steps 0`, 300 corridors can take 20 seconds and 1 GB.
- Most rooms could save money by pointing, and the stock has nearly enough of both sizes. Then 300 rooms can take 8 seconds, 1,000 can take 16 seconds and 1 GB or more, and several thousand may take far longer.

If memory runs out, the exit code is 102 and nothing is printed.

## What is proved, and what is only tested
Stet's prover has checked the statements in the first list for every input. `stet prove --thorough` checks them again, and `stet test --thorough --scripts` runs the tests.

### Proved
- If a plan is accepted, its stock and each room's own mats are just those that were listed for them, each once and in the order listed. Nothing after a `#` or `＃` becomes a mat.
- A plan is refused if two of its mats' names count as the same, or if one counts as `full` or `half`.
- Every room gets a valid layout, whatever its shape and however few the steps. Searching and choosing always end, and can't crash unless memory runs out.
- The program calls a layout valid exactly when it is. A title is given `(not valid)` just when its layout isn't valid, and `(points at the alcove)` just when it's valid and one of its mats points.
- No existing mat is reused twice, and a room buys a mat only when all its own and all the stock of that size are laid. A room's cost is the price of those that it buys, and the rooms' costs add up to the layout's.
- Each mat is labeled `new`, or with the name of a mat of its size from the stock or that room's own. No name is on two mats of the inn's layout, and as many of a room's mats say `new` as its bill has.
- The new layout never costs more than keeping the old one would, in any or all of the rooms where the old one is valid.
- A room whose old layout is valid and respects its alcoves never gets one that points. If the search returns a layout that respects them, the room can point only by keeping its old layout, and only if the inn then pays less than with any choice in which no such room points.
- Among the layouts that the search returns and the valid old ones, the program makes the best choice by the rule in "How it chooses a layout". None that the rule allows is cheaper, or as cheap with fewer rooms that point, or equal in both with fewer halves.

The C module turns each room's rectangles into a map of squares, and the proofs about layouts take its word for where the floor, hearths and alcoves are. They end when each mat has its label, before any text is written. They compare names byte for byte, and assume that Stet's standard library does as it says.

### Checked on every run
The program checks that the C module's maps and mats are within the limit of ten million, that it has one map for each room, and that no number overflows in the C module. Only a bug could break that, and the program would then stop with an error. It also checks the layout from the shorter search around alcoves, and uses it only if it's valid.

### Only tested
- It's only tested that the search misses no better layout, unless it's cut short, and so that the last line is right to say that none is cheaper. The tests compare it with slow, separate programs that consider every layout, on odd rooms of up to 100 mats, three plain halls of about 200, and inns of up to 100 rooms. They also compare which plain rooms need no halves with a published rule.
- The same comparisons test that a layout that respects the alcoves is found if there is one. A script also tries a floor of a million squares.
- Generated inns are shuffled, to test that the order of the rooms never changes the cost or how many rooms point, even if the search is cut short.
- The drawings and the wording are tested by reading generated reports back. Each picture has to show the chosen mats, and the table, the left-over lines, the titles, the last lines and the order all have to agree with the pictures.
- Splitting a line into names is only tested, and so is which names count as the same. The tests try nearly every letter's cases, and each pair of widths that Unicode lists and that a name may have.
- The rest of reading a plan is only tested, including which other plans are refused.
- The C module's maps are only tested, and so is looking up a square in one.
- Measuring a plan, narrowing its empty strips and finding the plan's own numbers again for the order are only tested. Scripts run the largest plan, and time the five seconds for 100 rooms. The other times, and the memory, were measured by hand.

## Where things are
The program's modules are in src/, and main.stet takes a plan through them in this order:
1. parser.stet reads the text into the types of plan.stet. names.stet has the rules on names, and listing.stet says what the parser is proved to read.
2. extent.stet keeps the plan within the limit on its size.
3. old_module.stet calls the C module in legacy/, in a sandbox, to map each room and lay its old layout.
4. planner.stet runs the next three steps. layout.stet says what makes a layout valid, and pattern.stet reduces that to a condition on each square.
5. candidates.stet collects each room's layouts, as far as ideal.stet says is worthwhile. search.stet backtracks over the floor, and repair.stet is the shorter search around alcoves.
6. menu.stet says which layouts a room may get, and owners_rule.stet says which are best for the inn. choice.stet picks them, with tally.stet and pruning.stet doing the sums.
7. purchases.stet shares out the existing mats, and works out what to buy.
8. labels.stet puts the names on the mats, drawing.stet draws them, and report.stet writes the report and the order.

The longer proofs are in src/proofs/. A module's tests are beside it, src/cases/ has whole plans with their output, and the scripts in test/ run the built program. NOTES.md has the rules that must always hold, and the finer ones that this page leaves out.
