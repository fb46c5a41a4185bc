# Passing Places
Draw a shared one-track lane in the terminal, with its driveways, hedges and buildings. The program
finds where approaching drivers first see each other and how far one must back up. It suggests the
most helpful next turnout or hedge to trim, or plans all the turnouts at once for a goal or a budget.
It divides the cost among the households that pass the work, apart from any that are excused.

    Passing Places   Longest reverse 65 m (was 150 m)   Cost $3,600.00
    ┃             ▒▒▒▒▒▒▒▒▒▒▒▒▒▒▒▒▒▒▒▒▒▒▒▒                      ▓▓▓▓
    ┃         ▓▓▓▓▒▒╔═════════════════╗ ▒▒  .         .         ▓▓▓▓      .
    ┃         ▓▓▓▓Am║ ▒▒▒▒▒▒▒▒▒▒▒▒▒▒▒▒║ ▒▒          ▒▒▒▒▒▒▒▒▒▒▒▒Co▒▒▒▒▒▒▒▒▒▒
    ┃             ▒▒║ ▒▒            ▒▒║ ▒▒          ▒▒><════════════════╗ ▒▒
    ┃             ▒▒║ ▒▒            ▒▒║ ▒▒          ▒▒• ▒▒▒▒▒▒▒▒▒▒▒▒▒▒▒▒║ ▒▒
    ┃ ▒▒▒▒▒▒▒▒▒▒▒▒▒▒║ ▒▒            ▒▒║ ▒▒          ▒▒• ▒▒            ▒▒║ ▒▒
    ┣═══════════════╝ ▒▒.         . ▒▒║ ▒▒▓▓▓▓      ▒▒• ▒▒      .     ▒▒║ ▒▒
    ┃ ▒▒▒▒▒▒▒▒▒▒▒▒▒▒▒▒▒▒            ▒▒║ Be▓▓▓▓      ▒▒• ▒▒            ▒▒║ ▒▒
    ┃                               ▒▒║ ▒▒          ▒▒• ▒▒            ▒▒║ ▒▒
    ┃                               ▒▒║ ▒▒          ▒▒• ▒▒            ▒▒Du▓▓
    ┃                               ▒▒║ ▒▒▒▒▒▒▒▒▒▒▒▒▒▒• ▒▒            ▓▓▓▓▓▓
    ┃         .         .         . ▒▒╚═════12• • • • • ▒▒      .     ▓▓▓▓▓▓
    ┃                               ▒▒▒▒▒▒▒▒▒▒▒▒▒▒▒▒▒▒▒▒▒▒
    Cole (in, 10 m) and Dunn (out, 12 m) first see each other nose to nose.
    Worst here: Cole backs up 65 m to the turnout at 175 m.

## Running it
    stet build
    cp examples/mill-lane.json tmp/lane.json
    tmp/main tmp/lane.json

Press `s` for a suggestion or `g` for a whole scheme, Enter to take it, and `m` to see who pays. The
plan is saved in the file as you go. To draw your own lane, name a file that doesn't exist yet. The
public road is on the left, and each square is 5 m. It's made for a terminal of 80 by 24 or larger.

| Key | What it does |
|-|-|
| arrows | Move, and draw if a pen is down. Enter or Esc lifts the pen. |
| `l` | Draw the lane from its end. Going back rubs it out. |
| `L` | Redraw the lane from the cursor, until the new route rejoins it. Going back rubs out a square, and Esc cancels it. |
| `h` `b` | Draw a hedge, or a building. `H` hedges both sides of the whole lane. |
| `d` | Add or edit a driveway beside the lane: the household's name, its longest vehicle, and whether it pays a share. |
| `t` | Add a turnout on the lane. Press it again to set its length, or a quoted cost. |
| `n` | Rule out turnouts on this square of the lane, as for a ditch, or allow them again. |
| `c` | Trim hedges below eye level. |
| `x` `e` | Erase what's here, or whatever the cursor crosses. |
| `u` `r` | Undo and redo. |
| `[` `]` `w` | Follow the lane to see the worst meeting at each square, or go to the worst of all. |
| `s` | Suggest the most helpful turnout or trim. Press it again for the best of the other kind. |
| `g` | Plan all the turnouts for a longest reverse or a budget. While the scheme is shown, `[` and `]` visit its turnouts, `m` shows who would pay, and `n` works it out again without that square. |
| `m` `p` | Show who pays what, or set the prices. The ones it starts with are only guesses. |
| `?` `q` | Help, and quit. |

Alt with a key does nothing on the map, and in a form it can only edit the text, as Alt-b goes back a
word. A terminal sends Alt as Esc and the key, so an Esc that arrives together with another key isn't
Esc. That has a limit: Esc and the next key may be lost if they're typed while the program is busy.

Answer `no` to "Pays a share" to excuse a household. It still drives the lane, and the neighbors who
pass each job make up its part. Work that only excused households pass is billed to nobody, and is
listed under the total as unshared. A suggestion or a scheme says how much of its price that would be.

NOTES.md says what it assumes about drivers, and how it ranks suggestions and schemes.

## What's proved
These hold for every plan, with drivers who behave as NOTES.md says. They're about what the program
works out. Reading the keys and the forms, showing the answers and saving the file are only tested.
- **The drawing** (src/plan.stet). Whatever is edited, the lane is one unbroken line from the road
  that never crosses itself, and no hedge or building stands on it. Every driveway is beside it, and
  every turnout and ruled-out square is on it. An edit that's refused changes nothing.
- **Sight** (src/sight.stet, src/proofs/survey.stet). Where two drivers first see each other, the
  line between them touches no hedge or building in the plan, apart from hedges that are to be
  trimmed. At every earlier moment since both were on the lane, it touched one.
- **Turnouts** (src/passing.stet, src/proofs/survey.stet). The driver who gives way goes to the road,
  their own driveway or a turnout of the plan that their vehicle fits, and neither driver could reach
  such a place with less backing up. A turnout that's too short for both vehicles doesn't change how
  far anyone backs up.
- **The longest reverse** (src/survey.stet). Whichever two drivers meet, with any head start, one can
  give way without backing up farther than that. Unless it's 0, there's a meeting in which somebody
  has to back up just that far. The meeting that's kept for each square can happen, and is the worst
  there.
- **The bill adds up** (src/bill.stet, src/proofs/bill.stet). The shares and the unshared amounts add up,
  to the cent, to the cost of all the plan's turnouts and trims, at their quotes or the going prices.
  What's unshared is just the work beyond every driveway, and the work that only excused households
  pass.
- **Shares** (src/shares.stet, src/proofs/bill.stet). Each household has one line on the bill. Each
  turnout and trimmed square is split equally, to within a cent, among the households that pass it and
  aren't excused. Nobody pays more than the cost of the work up to their own driveway, so a household
  that passes no work pays nothing.
- **Where a trim counts** (src/plan.stet). A trim is billed at the nearest square of the lane. In a tie,
  a square that some household drives on wins. The exception is a trim past the lane's end, which is
  billed to nobody. Telling which trims those are is only tested.
- **Excused households** (src/proofs/bill.stet, src/proofs/survey.stet). An excused household's line on
  the bill, or on a scheme's, comes to nothing. Two plans that differ only in who's excused have the
  same meetings and reverses.
- **Which hedges block a view** (src/trims.stet). When `s` tries to open the view between two squares of
  the lane, it finds just the hedges that block it. It only gives up on a blocked view if no one trim
  could open it. The rest is only tested: which views it tries, which hedges may be cut, and which
  squares it finally suggests.
- **A suggestion's price** (src/advice.stet). Each meter of turnout that it adds, and each square that
  it trims, is priced at the going price. A turnout's quote goes up by just that much.
- **Ruled-out squares** (src/advice.stet, src/scheme.stet, src/app.stet). No suggestion or scheme that's
  on offer adds or lengthens a turnout on one.
- **Taking a scheme** (src/scheme.stet, src/app.stet). It's within its budget, and at the going prices.
  It changes nothing but the turnouts on its own squares, and shortens none. Taking it gives just the
  longest reverse and the bill that it came with, and the plan's turnouts cost just its price more.
- **What an offer leaves unpaid** (src/app.stet). The amount that's worked out for a suggestion or a
  scheme is just what taking it adds to the bill's line for work that only the excused pass.
- **The best scheme** (src/cover.stet, src/scheme.stet). A scheme is the best choice, within the budget,
  of the turnouts that it may use. If any choice meets the goal, it's the cheapest that does. Otherwise
  it comes closest, and is the cheapest that comes so close. There's always a scheme if the goal isn't
  met yet and some choice would shorten the longest reverse. It may only use turnouts that fit everyone
  who passes them, so a shorter turnout or a trim can sometimes meet the goal for less. That it
  overlooks no square, and makes no turnout longer than the longest vehicle that passes it, is only
  tested.
- **Edits and undo** (src/app.stet). The meetings and the bill are never left over from an earlier plan.
  Undo and redo step through the plans that were kept, and lose none of them. Every change to the plan
  is marked as needing to be saved.
- **A half-drawn route** (src/app.stet). Only moving and canceling change it. A move keeps it, draws it
  further, rubs out just its last square as the cursor goes back to the one before, or makes all of it
  part of the lane. Meanwhile no other command moves the cursor, edits the plan, undoes or redoes. That
  only Esc cancels it, that an arrow onto any other square of it is refused, and that no form can be
  open to edit the plan under it, is only tested.

The proofs are about calls that return. Some indexes and sums are checked at run time, and would
panic rather than give a wrong figure. The compiler checks that only `PlanFile.save` writes a file.

## What's only tested
- That a suggestion helps as it says, adds its price to the cost, is allowed, and is the best, with the
  cheaper one winning a tie. All the other turnouts and patches are tried on random lanes, with quotes
  and prices, and weighed by a plain model. Which hedges are on offer, and which views are tried, is
  part of that. A tie between two trims is only tested by an example. Each square of a suggested trim
  is left standing in turn, to see that it's needed.
- Which turnouts a scheme may use, how its ties are broken, and that somebody passes all of it. On
  random lanes with up to seven squares left open, every set of turnouts is tried against the rule.
- That `t` adds no turnout on a ruled-out square, that a mark stays until it's lifted or its square
  leaves the lane, and which keys keep a scheme or drop it.
- That each meeting counts once when suggestions are ranked, against a model that drives each pair
  of vehicles at each other. Who gives way in a tie is tested by an example.
- Who gets the odd cents, and that work beyond a driveway doesn't move even one of that household's.
- Each line in the list of work, and how many share it, though their total is proved.
- That excusing a household changes nothing else in the plan, no job, and nothing that `s` or `g`
  offers.
- That an edit which is allowed is accepted and does what it should, and where a stroke of undo
  starts and ends.
- Putting the figures, the drivers and their names on the screen, with no words cut off at 80 by 24,
  and the keys and the forms. Alt is tried with each key, on each kind of screen.
- Saving and opening, on a simulated disk that fails too: the file is always a whole plan, and one
  that can't be read, or that somebody else has changed, isn't overwritten.
- That an edit which was shown is saved, or else printed, after the terminal closes or SIGTERM, with
  each kind of slow work waiting. test/closing.py does that to the built program.

A file's numbers and layout are checked whenever it's opened. On a lane of 5 km with 50 households,
an edit usually takes under a quarter of a second, and a suggestion about a second. The slowest that
was found, with one bend between two straights of 2.5 km, takes about 1.2 s and 2.5 s. A scheme takes
under a tenth of a second on all of them. Taking it, or ruling out a square, is an edit. Each
square of a stroke takes as long as an edit, so drawing on a very long lane falls behind the keys.
