# Reviews

## 2027-01-09, of c08496e

### What was tried
- About 150,000 generated inns of up to four rooms, against a separate model that counts every layout: the order's mats, the bill, the fewest halves, the titles and the warnings. Another 20,000 at `--steps` from 0 to 1,000. Every layout was valid, and every bill, title and warning matched its layout.
- 540 halls with one to five alcoves, the order for the largest plan with two (10 seconds), and 227 inns of 100 small rooms (1.1 seconds at most).
- Every pair of letters that differ by case, as a stock and an own name, and Japanese, Hebrew and emoji names.
- A plan given twice, cut short, through a link, in UTF-16 and with far-apart parts, the report piped back in, and a full disk.

### Bugs
In all three, a mat points at an alcove when neither the ticket nor rule 5 in NOTES.md calls for it. They're rare: 1 in 400 inns of two or three small rooms with a few spare halves, and 1 in 10,000 more varied ones. The title does say that the room points. Each plan starts with `price full 12000` and `price half 8000`, and has the default steps. No right answer below gets cheaper by putting any rooms back to their old layouts, so each meets rule 5.

**1. A room points at its alcove, and the inn pays more than if it didn't.**

    stock half H1 H2
    room Pine
    floor 0 0 4 4
    alcove 4 0 1 2
    room Step
    floor 0 0 2 1
    alcove 2 0 1 1
    own full P1

- Right: ¥84,000, with only Step pointing. Step keeps P1, and Pine has H1, H2 and seven new full mats, none of which points. The program prints that very layout of Pine if Step is left out. README.md lets a room keep an old layout that points only if that saves money.
- Got: ¥88,000, with both rooms titled `New layout (points at the alcove)`. Pine keeps its old layout, which breaks the custom and costs ¥4,000 more. The last line is `No valid layout that respects the alcoves is cheaper.`

**2. A room points at its alcove when it could avoid that at no cost.**

    stock half H1
    room A
    floor 0 0 2 1
    alcove 2 0 1 1
    room B
    floor 0 0 2 1
    alcove 2 0 1 1
    room C
    floor 0 0 3 2

- Right: ¥56,000, with only one room pointing. A has H1 and a new half, B has one full mat, and C has three. Pointing that could be avoided at no cost is what the ticket complains of.
- Got: the same ¥56,000, with both A and B pointing. C has the two halves.

**3. Whether a mat points, and the bill, depend on the order of the rooms.**

    stock half H1 H2 H3 H4
    room A
    floor 0 0 3 2
    room B
    floor 0 0 2 3
    room C
    floor 0 0 2 1
    alcove 2 0 1 1
    own full P1

- Right: ¥60,000, with no mat pointing. A and C each have two of the halves, and B has three full mats. That meets both the ticket and rule 5, so it isn't the clash that NOTES.md asks about. The program prints it if B is listed before A.
- Got: ¥48,000, with P1 pointing at C's alcove.

### Known gaps, for the owner to decide
- **The two open questions in NOTES.md** behave as it says. The second also reaches an ordinary room: `floor 0 0 6 4` with `alcove 6 0 1 4` and `alcove 0 4 6 1`. Two of its new mats point.
- **A large hall can keep an old layout that points just because the search was cut short.** `floor 0 0 26 19` with `alcove 8 18 2 1` points, for ¥2,988,000. With `--steps 1000000000` it doesn't, for ¥2,968,000. The last line does advise more steps. Of 500 halls of 60 to 300 mats, 11 pointed after a search that was cut short, and so did 4 of 40 far larger ones with five alcoves.
- **A search that's cut short can miss the fewest halves, with no warning.** With halves at ¥6,000, `floor 0 0 28 20` gets 18 halves and `No valid layout is cheaper.` With `--steps 2000000000` it gets 6, at the same cost.
- **Turkish names.** `stock full ı1 I1` is taken for two mats, and so is `stock full i1 İ1`, though the ticket says that case never makes two.
- **Fewer steps can be far slower.** 300 corridors with own mats and cheap halves took 18 seconds at `--steps 0`, and under a tenth of a second with the default.

## 2027-01-09, second review, of 26f2bd7

The code is the same as in the review above, and its three bugs are still open.

### What was tried
- Larger rooms and inns, against a new model: 4,500 inns with rooms of up to about 100 mats, 21,000 inns of 10 or 30 rooms, and 9,700 rooms with up to 8 alcoves and 14 hearths. Every layout was valid. In the inns, each bill and number of halves was the least, unless an old layout that points was kept.
- 60,000 inns of 30 rooms, for a room that points needlessly. One had such a room, which led to bug 1.
- 19,000 plans with no alcove, beside the program from before the ticket (d84917b). Each got the same output, and none was noticeably slower.
- 49,000 closed-up plans with alcoves, for the order's numbers and the bill. 10,000 drawings, many with wide or long names, read back against the order. All were right.
- A search for the slowest room of 12 mats with alcoves (2.8 seconds for 100 of them), 600 inns of 100 or 300 rooms, long corridors and staircases, and 500,000 stock names.
- All 225 pairs of characters that Unicode says differ by width, each format character in a name, the largest coordinates, odd `--steps`, and closed standard streams.

### Bugs
Both plans start with `price full 12000` and `price half 8000`.

**1. A room points at its alcove, and the inn buys a mat that it needn't.** This has the same effect as bug 1 above, but with no halves in the stock, so check a fix against both.

    stock full S1 S2 S3 S4 S5 S6
    room Pine
    floor 1 0 4 6
    alcove 0 1 1 4
    own full P1 P2 P3 P4 P5 P6 P7 P8 P9
    own half h1 h2 h3 h4 h5
    room Plum
    floor 1 0 4 3
    alcove 0 2 1 1
    hearth 1 1 2 1

- Right: ¥0, with only Plum pointing. Plum keeps its old layout, with five of the stock. Pine has its nine full mats, four of its halves and the sixth stock mat, none of which points. The program prints that layout of Pine if it's alone with one stock mat. README.md lets a room keep an old layout that points only if that saves money.
- Got: ¥8,000, with both rooms pointing. Pine keeps its old layout and buys a half, while S6 is left over.

**2. Some names that differ only by width are taken for two mats.** It's minor, since few people would type these.

    stock full ﾡ1 ㄱ1
    room A
    floor 0 0 4 1

- Right: refused as listed twice. NOTES.md says that names have to differ by more than width, and U+FFA1 is the half-width form of U+3131.
- Got: exit code 0 and a bill of ¥0, with the one mat laid twice and no warning. The same goes for all 51 half-width Korean letters, and for `A￣` beside `A¯`. The rooms `ﾡ` and `ㄱ` are accepted together too.
- In Japanese, `ｶﾞ1 カ゛1` and `ﾊﾟ1 ハ゜1` are accepted as two mats, where the second has the wide mark as a character of its own (U+309B or U+309C). Unicode doesn't pair those marks by width, but they read as one name, and `ｶﾞ1 ガ1` is refused.

### Known gaps, for the owner to decide
- **The first open question in NOTES.md comes up often in irregular rooms.** At ¥12,000 and ¥8,000, about one in five inns of 30 small irregular rooms kept an old layout that points. None of 32,000 inns of 30 plain rectangles, of 3 to 12 mats, did.
- **Two sizes on one line.** `stock full A1 half h1` is three full mats, one of them named `half`. With `floor 0 0 6 1` nothing is bought, and there's no warning. That follows the rule that nothing is guessed about a name, but the inn would be short on laying day.
