# Passing Places
Passing Places is for neighbors who share a one-track lane, and are tired of meeting nose to nose. You
draw the lane in the terminal, with its driveways, hedges and buildings. The program finds where
approaching drivers first see each other, and how far one of them must back up. It suggests the most
helpful turnout to build or hedge to trim, and divides the cost among the households that pass the work.

## An example
You need Stet, and a terminal of 80 by 24 or larger. Build the program, and open a copy of Mill Lane,
since the file is saved as you go.

    stet build
    cp examples/mill-lane.json tmp/lane.json
    tmp/main tmp/lane.json

The public road is on the left, each square is 5 m, and four households live along the lane. The top
line says "Longest reverse 150 m".

**1. Press `s` for a suggestion.** The map marks it with `**`, and the lines below say what it would do.

    ┃             ▒▒▒▒▒▒▒▒▒▒▒▒▒▒▒▒▒▒▒▒▒▒▒▒                      ▓▓▓▓
    ┃         ▓▓▓▓▒▒╔═════════════════╗ ▒▒  .         .         ▓▓▓▓      .
    ┃         ▓▓▓▓Am║ ▒▒▒▒▒▒▒▒▒▒▒▒▒▒▒▒║ ▒▒          ▒▒▒▒▒▒▒▒▒▒▒▒Co▒▒▒▒▒▒▒▒▒▒
    ┃             ▒▒║ ▒▒            ▒▒║ ▒▒          ▒▒╔═════════════════╗ ▒▒
    ┃             ▒▒║ ▒▒            ▒▒║ ▒▒          ▒▒║ ▒▒▒▒▒▒▒▒▒▒▒▒▒▒▒▒║ ▒▒
    ┃ ▒▒▒▒▒▒▒▒▒▒▒▒▒▒║ ▒▒            ▒▒║ ▒▒          ▒▒║ ▒▒            ▒▒║ ▒▒
    ┣═══════════════╝ ▒▒.         . ▒▒║ ▒▒▓▓▓▓      ▒▒║ ▒▒      .     ▒▒║ ▒▒
    ┃ ▒▒▒▒▒▒▒▒▒▒▒▒▒▒▒▒▒▒            ▒▒║ Be▓▓▓▓      ▒▒║ ▒▒            ▒▒║ ▒▒
    ┃                               ▒▒║ ▒▒          ▒▒║ ▒▒            ▒▒║ ▒▒
    ┃                               ▒▒║ ▒▒          ▒▒║ ▒▒            ▒▒Du▓▓
    ┃                               ▒▒║ ▒▒▒▒▒▒▒▒▒▒▒▒▒▒║ ▒▒            ▓▓▓▓▓▓
    ┃         .         .         . ▒▒╚═════**════════╝ ▒▒      .     ▓▓▓▓▓▓
    ┃                               ▒▒▒▒▒▒▒▒▒▒▒▒▒▒▒▒▒▒▒▒▒▒

    Most helpful: Add a 12 m turnout at 175 m, for $3,600.00.
    The longest reverse falls to 65 m, with 50% less reversing in all.

**2. Press Enter to add it to the plan.** The top line changes.

    Passing Places   Longest reverse 65 m (was 150 m)   Cost $3,600.00

**3. Press `m` to see who pays.** Ames and Bell turn off before the turnout, so they pay nothing.

    ╭ Who pays what ─────────────────────────────────────────────────────╮
    │ Household                           Driveway at              Share │
    │ Ames                                       60 m              $0.00 │
    │ Bell                                      140 m              $0.00 │
    │ Cole                                      265 m          $1,800.00 │
    │ Dunn                                      310 m          $1,800.00 │
    │ Total                                                    $3,600.00 │
    │                                                                    │
    │ Work                                  Shared by               Cost │
    │ 12 m turnout at 175 m                         2          $3,600.00 │
    │                                                                    │
    │ p prices  PgDn more  Esc back                                      │
    ╰────────────────────────────────────────────────────────────────────╯

**4. Press `q` to quit.**

## Your own lane
Name a file that doesn't exist yet, and the screen tells you what to draw first. Then ask for one
suggestion at a time, or for a *scheme*, which plans all the turnouts at once.

| Key | What it does |
|-|-|
| arrows | Move, and draw if a pen is down. Enter or Esc lifts the pen. |
| `l` | Draw the lane from its end. Going back rubs it out. |
| `L` | Draw a new route from the cursor, until it rejoins the lane. Esc cancels it. |
| `h` `b` | Draw a hedge, or a building. `H` hedges both sides of the whole lane. |
| `d` | Add or edit a driveway beside the lane: the household's name, its longest vehicle, and whether it pays a share. |
| `t` | Add a turnout on the lane. Press it again to set its length, or a quoted cost. |
| `n` | Rule out turnouts on this square of the lane, as for a ditch, or allow them again. |
| `c` | Trim hedges below eye level. |
| `x` `e` | Erase what's here, or whatever the cursor crosses. Delete does the same as `x`. |
| `u` `r` | Undo and redo. |
| `[` `]` `w` | Follow the lane to see the worst meeting at each square, or go to the worst of all. |
| `s` | Suggest the most helpful turnout or trim. Press it again for the best of the other kind, or Enter to take it. |
| `g` | Plan a scheme for a longest reverse or a budget. While it's shown, `[` and `]` visit its turnouts, `m` shows who would pay, `n` works it out again without that square, and Enter takes it. |
| `m` `p` | Show who pays what, or set the prices. The ones it starts with are only guesses. |
| `?` `q` | Show the help, which explains the map's marks, and quit. |

To excuse a household from paying, answer `no` to "Pays a share" in its driveway's form. It still drives
the lane, and the neighbors who pass each job make up its part. Work that only excused households pass is
billed to nobody, and is listed under the total as unshared.

NOTES.md says what the program assumes about drivers, and how it ranks suggestions and schemes.

## Limits
**Esc.** A terminal sends Alt as Esc and the key, so an Esc that arrives together with another key isn't
taken for Esc. Esc and the next key may therefore be lost if you type them while the program is busy. Alt
with a key does nothing on the map, and in a form it can only edit the text, as Alt-b goes back a word.

**Long lanes.** On a lane of 5 km with 50 households, an edit usually takes under a quarter of a second,
and a suggestion about a second. With one bend between two straights of 2.5 km, they can take about 1.2 s
and 2.5 s, and the slowest suggestion that was found took 4.7 s. A scheme usually takes under a tenth of a
second, though taking it, or ruling out a square, is an edit. Each square of a stroke takes as long as an
edit, so drawing on a very long lane falls behind the keys.

## What's proved
`stet prove` proves these for every plan, with drivers who behave as NOTES.md says. They're about what
the program works out, and not about how it's shown. Some indexes and sums are checked as it runs, and
would panic rather than give a wrong figure.

**The drawing** (src/plan.stet, src/app.stet)
- The lane is one unbroken line from the road. It never crosses itself, and no hedge or building is on it.
- Every driveway is beside the lane, and every turnout and ruled-out square is on it.
- An edit that's refused changes nothing, and every change to the plan is marked as needing to be saved.
- Undo and redo step through the plans that were kept, and lose none of them.
- The meetings and the bill are never left over from an earlier plan.
- A move keeps a half-drawn route, extends it, rubs out just its last square, or makes it part of the lane.
- Apart from moving, canceling and submitting a form, no command touches that route, the cursor or the plan.

**Meetings** (src/sight.stet, src/passing.stet, src/survey.stet)
- Two drivers first see each other at the first moment that no building or untrimmed hedge is between them.
- A driver only gives way at the road, their own driveway, or a turnout that their vehicle fits.
- Neither driver could reach such a place with less backing up.
- A turnout that's too short for both vehicles doesn't change how far either backs up.
- Nobody has to back up farther than the longest reverse, and unless it's 0, somebody has to go that far.
- The meeting that's kept for each square can happen, and is the worst there.
- Excusing a household changes no meeting, and no reverse.

**The bill** (src/bill.stet, src/shares.stet, src/plan.stet)
- The shares and the unshared amounts add up, to the cent, to the cost of all the turnouts and trims.
- What's unshared is just the work that nobody passes, and the work that only excused households pass.
- Each household has one line on the bill, and an excused household's comes to nothing.
- Each turnout and trimmed square is split equally, to within a cent, among the households that pass it
  and aren't excused.
- Nobody pays more than the cost of the work up to their own driveway.
- Unless it's past the lane's end, a trim counts at the nearest square of the lane. In a tie, a square that
  some household drives on wins.

**Suggestions and schemes** (src/offer.stet, src/advice.stet, src/trims.stet, src/scheme.stet)
- Their work is at the going prices, and a lengthened turnout's quote goes up by just that much.
- They never add or lengthen a turnout on a square that's ruled out.
- The amount that nobody would pay for is just what taking one adds to the work that only the excused pass.
- When `s` tries to open a view, it finds just the hedges that block it, and only gives up if no one trim
  could open it.
- A scheme is within its budget. It changes only the turnouts on its own squares, and shortens none.
- Taking a scheme gives just the longest reverse and the bill that it came with, and adds just its price.
- Of the turnouts that it may use, a scheme is the cheapest choice within the budget that meets the goal.
  If none does, it's the cheapest that comes closest. It only uses turnouts that fit everyone who passes, so
  a shorter turnout or a trim can sometimes meet the goal for less.
- If the goal isn't met yet and some such choice would shorten the longest reverse, there is a scheme.

The compiler also checks that only `PlanFile.save` writes a file.

## What's only tested
`stet test --scripts` tests these, mostly on random lanes and against a slow, plain model of the rules.

**The drawing**
- An edit that's allowed is accepted and does what it should, and a whole stroke is undone at once.
- `t` adds no turnout on a ruled-out square, and the mark stays until it's lifted or leaves the lane.
- Only Esc cancels a half-drawn route, an arrow can't cross it, and no form can be open over it.

**Meetings and the bill**
- The right driver gives way in a tie, which is tested by an example.
- The program tells correctly which trims are past the lane's end.
- The odd cents go to the right households, and work beyond a driveway moves none of that household's.
- Each line in the list of work has the right cost, and says how many share it.
- Excusing a household changes nothing else in the plan, no job, and nothing that `s` or `g` offers.

**Suggestions and schemes**
- A suggestion is allowed, helps as much as it says, and adds its price to the cost.
- No other turnout or patch of hedge would help more, and the cheaper wins a tie. That covers which views
  are tried, which hedges may be cut, and that each meeting counts once. A tie between two trims is tested
  by an example.
- Every square of a suggested trim is needed.
- A scheme overlooks no square, makes no turnout longer than it has to be for everyone who passes, and
  breaks its ties as NOTES.md says. Every set of turnouts is tried, on lanes with up to seven squares open.
- Somebody passes all the work that's offered.

**The screen and the file**
- The keys and the forms do what they should, and the right keys keep or drop an offer. Alt is tried with
  each key, on each kind of screen.
- The figures, the drivers and their names are shown correctly, with no words cut off at 80 by 24.
- A file's numbers and layout are checked whenever it's opened. Even on a failing disk, the file is always
  a whole plan, and one that can't be read, or that somebody else has changed, isn't overwritten.
- An edit that was shown is saved, or else printed, after the terminal closes or SIGTERM, whatever slow
  work is waiting. test/closing.py does that to the built program.
