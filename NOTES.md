# Notes

## Open questions about the spec
- **How large may a plan be?** The spec sets no limit, but memory does. A room of ten million squares (five million mats) fits in 8 GB, so that's the limit for a plan, and a larger one is refused with a message.
- **Does it have to cope with thousands of rooms that want many half mats?** It's taken not to. When a half costs less than half of a full mat, 1,000 rooms take half a second, but 10,000 take 6 GB, and six corridors of 10,000 squares take 3.3 GB. A few times more would run out of memory, with exit code 102. The alternatives are to refuse such plans, or to keep fewer layouts and search for the chosen ones again.
- **Should a stock line be read more warily?** Each word before a `#` is one mat's name. So `Tea#1 Tea#2` is one mat named `Tea`, `12` is one mat and not twelve, `A1,` and `A1` are two, and so are lookalikes from different alphabets. A note after a full-width `＃` is counted as mats too. Each of those changes the bill with no warning. They could be refused, along with any real names that are written that way.
- **Is an alcove matted?** The spec lays mats "around hearths and alcoves", so an alcove is taken to be boarded, and gets no mats. A recess that should be matted is written as more floor.
- **Does a hearth's corner count as one of four?** Only the corners of mats are counted, so three mats may meet at the corner of a hearth or an alcove.
- **Where is the old C module?** None was given, so legacy/ holds one that's written from the spec's description. If the real one turns up, it goes behind src/old_module.c.
- **Do the rooms share the existing mats?** They do: any existing mat may go in any room. A full mat is never cut into halves.

## Rules that must always hold
1. Every square of my floor is covered by exactly one mat.
2. No mat covers a hearth or an alcove, or sticks out of the room.
3. No layout that I'm told to lay has a point where four mats' corners meet.
4. None of my existing mats is counted on twice, and I never buy a mat while one of its size is left over.
5. I never pay more than I would by keeping the old layout, in any or all of the rooms where it's valid.
6. Every room gets a layout, however odd its shape.

## Other rules
- Of the cheapest layouts that are found, one with the fewest half mats is chosen, even if that leaves existing halves unused.
- If an old layout isn't valid, it's still drawn and priced, but the new one may cost more. The other rooms' valid old layouts are still among the choices.
- Existing mats are handed out in the order that they're listed, room by room, in reading order.
- Names of mats, and of rooms, have to differ by more than case, width (`A1` and `Ａ１`) or characters that don't print, such as a zero-width space. No existing mat may be named `new`, in any of those spellings.
- A mat's name has to be visible, and can't have the lines or the shading that rooms are drawn with.
- Lines end with LF or CR LF. Any other line break in the middle of a line is refused, even in a comment.
- Prices are whole yen, from 0 to 4,294,967,295.
- The rooms' bounding rectangles may have 10,000,000 squares in all. If they have more, each empty strip that crosses a whole room is narrowed to one square, and that room's heading says that it isn't to scale. A plan that's still too large is refused.
- If a mat's name is wider than 5 columns, that limit falls in proportion, since every square is drawn that wide.
- A room that's all hearth and alcove is allowed, and gets no mats.
- A room's two drawings are side by side if they fit in 100 columns, and otherwise the old one is above the new.
