# Reviews

## 2027-01-09, at 600d7c9
**No bug was found.**

### What was tried
All of it was in the built program, on a terminal.
- 315 random lanes, with bends, short turnouts, quotes, ruled-out squares, excused households and
  prices down to $0, against a model written afresh from NOTES.md. The longest reverse and every share
  matched to the cent. No turnout or patch of hedge beat any of the 234 suggestions, and no one or two
  turnouts on offer beat any of the 132 schemes. Taking either gave its price and its reverse.
- 400 runs of 150 random keys. None panicked, every file opened again, and undo took everything back.
- Odd prices and answers in the forms, names that are long, Japanese or emoji, a paste on the map,
  resizing from 1 by 1 to 200 by 60, and paging through a bill of 50 households and 39 turnouts.
- A file that's empty, cut short, doubled, mistyped, replaced or removed while it's open, behind a link,
  or in a missing folder. Ctrl-C, four signals and closing the terminal, each just after an edit.
- A suggestion on about 240 lanes of up to 5 km and 50 households, with woods, hairpins and scattered
  hedges.

### For the owner to decide
README.md or NOTES.md allows each of these, but a user could be hurt by it.
1. **Excusing the last household can leave work that nobody pays for.** On Mill Lane, excuse Dunn, and
   press `g`, Enter and `m`. The scheme costs $25,200.00, but the shares come to $21,600.00, with
   $3,600.00 listed as unshared. Goals of 15 and 20 leave the same gap. The ticket says that the total
   stays the same, and SPEC.md says that nobody pays beyond their own driveway. This is the open
   question in NOTES.md. The scheme's own line gives no warning, and only its bill does.
2. **A scheme isn't always the cheapest way to a goal,** since it only uses turnouts that fit everyone
   who passes. On Mill Lane, a goal of 110 gives a 12 m turnout for $3,600.00, though a 10 m one at
   160 m meets it for $3,000.00. The trim that `s` offers second gets to 135 m for $840.00. Nothing on
   the screen says that shorter turnouts and trims weren't tried.
3. **One arrow key can rub out most of a half-drawn route, with no undo.** On Mill Lane, press `L` at
   40 m, and go down 4, right 3, up 1 and left 3. The last step touches the route, and the loop's 7
   squares go at once, however long the loop is. `u` is refused until the route is finished.
4. **Drawing on a very long lane falls far behind the keys,** since each square of a stroke takes as
   long as an edit. With 50 households, two straights of 2.5 km and a hedge running diagonally out from
   inside the bend, planting 100 squares of hedge took 34 s. On the slowest lane, which winds among
   clumps of hedge, 20 squares took 15 s. A suggestion took 4.7 s there, where the slowest in README.md
   is 2.5 s.
