# Notes

## Open questions about the spec
May a full mat and a half mat have names that differ only by case, such as `P1` and `p1`? Until now that was refused as a mat listed twice. The ticket on own mats says that every rule about names covers them, and that a plan with no own lines gets the same report as before. But three of its cases accept such a pair, two of them in the stock, while another refuses a full `P2` in one room and a half `ｐ２` in the next.

For now, just what those cases need is accepted. The plan has to have an own line, the two mats have to be both in the stock or both one room's own, and their names may differ only in the case of A to Z. So a stock of `S1` and `s1` is refused again if the plan's last own line is removed. It would be simpler to allow such pairs in every plan, or in none.

## Rules that must always hold
1. Every square of my floor is covered by exactly one mat.
2. No mat covers a hearth or an alcove, or sticks out of the room.
3. No layout that I'm told to lay has a point where four mats' corners meet.
4. None of my existing mats is counted on twice, and I never buy a mat while one of its size that may go in that room is left over.
5. With own mats or without, I never pay more than I would by keeping the old layout, in any or all of the rooms where it's valid.
6. Every room gets a layout, however odd its shape.
7. If my plan is accepted, its existing mats are exactly those that I listed, each once, in my order.
8. Nothing in a comment ever becomes a mat, whichever width of mark I typed.
9. A room's own mat is never laid in another room.
10. The order has exactly the mats of the report's new layout, and its rooms' costs add up to that layout's cost.

## Other rules
- Only mats' corners count toward the four, so three mats may meet at the corner of a hearth or an alcove.
- A recess that should be matted is written as more floor, since an alcove gets no mats.
- A full mat is never cut into halves.
- Of the cheapest layouts that are found, one with the fewest half mats is chosen, even if that leaves existing halves unused.
- If an old layout isn't valid, it's still drawn and priced, but the new one may cost more. The other rooms' valid old layouts are still among the choices.
- In both layouts, a room's places of each size are filled in reading order: by its own mats as listed, then by the stock as listed, room by room, and then by new mats.
- With the default steps, an inn of 100 rooms of up to 12 mats gets its cheapest layout within five seconds, whatever its own mats, stock and prices.
- Names of mats, and of rooms, have to differ by more than case, width (`A1` and `Ａ１`) or characters that don't print, such as a zero-width space, except for the pairs in the open question. No existing mat may be named `new`, in any of those spellings.
- A mat's name has to be visible, and can't have the lines or the shading that rooms are drawn with.
- A blank is any Unicode space, such as a tab or a Japanese space. A comma or a zero-width space isn't one beside a comment's mark, so `stock full A1,# note` is refused, as is `## note` on such a line.
- Commas separate only the names of a stock or own line, so `stock full, A1` is refused, and `stock full 1,000` is two mats. Such a line with commas and no name is refused.
- A lone name is taken for a count only if it has nothing but digits, so `十二`, `⑫` and `12` with a zero-width space are one mat each.
- Lines end with LF or CR LF. Any other line break in the middle of a line is refused, even in a comment.
- Prices are whole yen, from 0 to 4,294,967,295.
- The rooms' bounding rectangles may have 10,000,000 squares in all. If they have more, each empty strip that crosses a whole room is narrowed to one square, and that room's heading says that it isn't to scale. A plan that's still too large is refused.
- If any stock or own mat's name is wider than 5 columns, that limit falls in proportion, since every square is drawn that wide. Both limits apply to `--order` too, though it draws nothing.
- A room that's all hearth and alcove is allowed, and gets no mats.
- A room's two drawings are side by side if they fit in 100 columns, and otherwise the old one is above the new.
