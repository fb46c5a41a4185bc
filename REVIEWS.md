# Reviews

## 2027-01-09, at 600d7c9
**No bug was found.**

### What was tried
All of it was in the built program, on a terminal.
- 315 random lanes, with bends, short turnouts, quotes, ruled-out squares, excused households and
  prices down to $0, against a model written afresh from NOTES.md. The longest reverse and every share
  matched to the cent. No turnout or patch of hedge beat any of the 234 suggestions, and no one or two
  turnouts on offer beat any of the 132 schemes. Taking either gave its price and its reverse.
- 400 runs of 150 random keys. None panicked, every file opened again, and undo took everything back.
- Odd prices and answers in the forms, names that are long, Japanese or emoji, a paste on the map,
  resizing from 1 by 1 to 200 by 60, and paging through a bill of 50 households and 39 turnouts.
- A file that's empty, cut short, doubled, mistyped, replaced or removed while it's open, behind a link,
  or in a missing folder. Ctrl-C, four signals and closing the terminal, each just after an edit.
- A suggestion on about 240 lanes of up to 5 km and 50 households, with woods, hairpins and scattered
  hedges.

### For the owner to decide
README.md or NOTES.md allows each of these, but a user could be hurt by it.
1. **Excusing the last household can leave work that nobody pays for.** On Mill Lane, excuse Dunn, and
   press `g`, Enter and `m`. The scheme costs $25,200.00, but the shares come to $21,600.00, with
   $3,600.00 listed as unshared. Goals of 15 and 20 leave the same gap. The ticket says that the total
   stays the same, and SPEC.md says that nobody pays beyond their own driveway. This is the open
   question in NOTES.md. The scheme's own line gives no warning, and only its bill does.
2. **A scheme isn't always the cheapest way to a goal,** since it only uses turnouts that fit everyone
   who passes. On Mill Lane, a goal of 110 gives a 12 m turnout for $3,600.00, though a 10 m one at
   160 m meets it for $3,000.00. The trim that `s` offers second gets to 135 m for $840.00. Nothing on
   the screen says that shorter turnouts and trims weren't tried.
3. **One arrow key can rub out most of a half-drawn route, with no undo.** On Mill Lane, press `L` at
   40 m, and go down 4, right 3, up 1 and left 3. The last step touches the route, and the loop's 7
   squares go at once, however long the loop is. `u` is refused until the route is finished.
4. **Drawing on a very long lane falls far behind the keys,** since each square of a stroke takes as
   long as an edit. With 50 households, two straights of 2.5 km and a hedge running diagonally out from
   inside the bend, planting 100 squares of hedge took 34 s. On the slowest lane, which winds among
   clumps of hedge, 20 squares took 15 s. A suggestion took 4.7 s there, where the slowest in README.md
   is 2.5 s.

## 2027-01-09, at 426f045
**Two bugs were found.** Both lose something that the user typed. No figure was wrong.

### Bugs
1. **Alt and a letter throws away a half-drawn route, or an open form.** Many Mac terminals send Alt-b
   for Option-Left, the usual key for going back a word.
   - *Input:* on Mill Lane, press `]` 8 times and `L`, go down 4 and right 3, and press Alt-b (the bytes
     `1b 62`).
   - *Right answer:* the route stays, and nothing changes. Rule 8 in NOTES.md says that a route is only
     lost if I cancel it, rub it out or quit, and that only the arrows, Esc, `?` and `q` work meanwhile.
   - *What it did:* all 7 squares went, and a building was drawn at the cursor. `u` took back the
     building, and then said "There's nothing to undo." Alt-Right loses the route too if the terminal
     sends it as `1b 1b 5b 43`, but not as xterm sends it.
   - *In a form:* open Bell's driveway with `d`, press Alt-b to go back a word, type `The ` and press
     Enter. The name should be edited, or Alt-b ignored. Instead the form closed, the letters ran as
     commands, and Bell's driveway was erased and the plan saved without it. `u` brings Bell back, if
     that's noticed before quitting.
2. **Closing the terminal while a long lane is catching up skips the last save,** and can lose an edit
   that's already on the screen. SIGTERM does the same.
   - *Input:* a lane that goes 500 squares right and 500 down, with a household every 20 squares, and
     400 squares of hedge running down and left from x 499, y 1. An edit there takes 0.36 s. Go right 3
     and press `t`. As soon as the turnout shows, send 3 Downs, `h` and 40 Rights at once. Close the
     terminal 3 s later.
   - *Right answer:* the file has the turnout, at least. Rule 7 says that my drawing isn't lost, and
     NOTES.md says that it's saved at the end, or else printed, with exit code 1. With `q` in place of
     closing, the turnout and all 41 squares of hedge are saved.
   - *What it did:* the screen showed the turnout and "Cost $3,600.00", but the file had neither it nor
     any of the new hedge, in 4 runs of 4. After SIGTERM, it ends in 5 s with "stopped: the grace period
     after a signal ran out", and prints no plan.
   - It happens at a keyboard's pace too. On straights of 440 squares, with a hedge down the inside of
     the second, press `h`, hold Right for a second and close the terminal. Two squares were on the
     screen, and one was saved. It depends on the machine's speed, and on about 5 s of keys being queued.

### For the owner to decide
The last review's four points still stand, since no code has changed.
- **Esc and then `[` are both lost if they're typed while the program is busy,** and so are the `[`s
  after them. On the lane of bug 2, press `s`, and then Esc and `[` three times, a quarter of a second
  apart. The suggestion is still on offer afterwards, so Enter would take it. A terminal sends the same
  bytes to begin an arrow key, so this may only be curable by giving `[` another key.

### What was tried
All of it was in the built program, on a terminal, and nothing else went wrong.
- What the screen says and draws, at 4,684 squares of 200 random lanes, against a fresh model: who
  meets, how far apart, who gives way and where, the drivers' marks, the trail and the bar under the map.
- 120 runs of random keys and forms, each sent both all at once and one by one. The files and screens
  were the same, apart from Esc and `[`. One form over another, and 5,000 arrows typed ahead.
- Function keys, arrows with Shift, Ctrl or Alt, control keys and bad bytes, in the middle of a route.
- Signals, Ctrl-C and closing the terminal with keys still queued, and 60 kills around the time of a save.
- A file that's private, hard-linked, behind a dangling or looping link, oddly named, a folder, or over
  the limit on a file's size. Hand edits: a byte-order mark, CRLF, repeated or unknown keys, fractions of
  a cent, a trim at the paper's edge, and escape codes in a name.
