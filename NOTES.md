# Notes

## Open questions about the spec
None.

## Rules that must always hold
1. Every room gets a layout, however odd its shape. It covers each square of my floor with exactly one mat, and no mat covers a hearth or an alcove, or sticks out of the room.
2. No layout that I'm told to lay has a point where four mats' corners meet.
3. If my plan is accepted, its existing mats are exactly those that I listed, each once, in my order. Nothing in a comment becomes a mat, whichever width of mark I typed, and two names that differ only by case or width are never taken for two mats.
4. None of my existing mats is counted on twice, and a room's own mat is never laid in another room. I never buy a mat while one of its size that may go in that room is left over.
5. No way of giving each room a layout that respects its alcoves, or its valid old one, is cheaper than mine, or as cheap with fewer rooms that point. If the search was cut short, that holds among the layouts that were found and all the valid old ones. So with own mats or without, I never pay more than I would by keeping the old layout in any or all of the rooms where it's valid.
6. No mat that I'm told to lay points at an alcove, unless its room keeps its valid old layout, or no layout that respects the room's alcoves was found. Such a room isn't refused, and may get any valid layout.
7. Listing my rooms in another order never changes the total cost, or how many rooms point.
8. A valid layout's title says that it points at the alcove just when one of its mats does.
9. The order has exactly the mats of the report's new layout, and its rooms' costs add up to that layout's cost.

## Other rules
- Only mats' corners count toward the four, so three mats may meet at the corner of a hearth or an alcove.
- A recess that should be matted is written as more floor, since an alcove gets no mats.
- A full mat is never cut into halves.
- The fewest half mats win a tie even if that leaves existing halves unused. Any tie after that, such as which of two like rooms points, may go by the order of the rooms.
- A room that points counts once, however many of its mats do.
- If an old layout isn't valid, it's still drawn and priced, but the new one may cost more. The other rooms' valid old layouts are still among the choices.
- In both layouts, a room's places of each size are filled in reading order: by its own mats as listed, then by the stock as listed, room by room, and then by new mats.
- Characters that don't print, such as a zero-width space, don't make two names differ. Rooms' names have to differ from each other just as mats' names do.
- Case follows Unicode's default rules, so the Turkish `ı` and `I` differ, as do `i` and `İ`. Two characters differ by width just when Unicode lists one as the wide or narrow form of the other. So `ｶﾞ1` and `ガ1` are one mat, while `ｶﾞ1` and `カ゛1` are two, as are `①` and `1`, or a Latin `A1` and a Cyrillic `А1`.
- No existing mat may be named `new`, `full` or `half`, in any spelling that counts as the same. Its name has to be visible, and can't have the lines or the shading that rooms are drawn with.
- A blank is any Unicode space, such as a tab or a Japanese space. A comma or a zero-width space isn't one beside a comment's mark, so `stock full A1,# note` is refused, as is `## note` on such a line.
- Commas separate only the names of a stock or own line, so `stock full, A1` is refused, and `stock full 1,000` is two mats. Such a line with commas and no name is refused.
- A lone name is taken for a count only if it has nothing but digits, so `十二`, `⑫` and `12` with a zero-width space are one mat each.
- Lines end with LF or CR LF. Any other line break in the middle of a line is refused, even in a comment.
- A room that's all hearth and alcove is allowed, and gets no mats.
- A room's two drawings are side by side if they fit in 100 columns, and otherwise the old one is above the new.
