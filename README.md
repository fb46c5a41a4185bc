# Passing Places
Draw a shared one-track lane in the terminal, with its driveways, hedges and buildings. The program
finds where approaching drivers first see each other and how far one must back up. It suggests the
most helpful next turnout or hedge to trim, and divides the cost among the households that pass it.

    Passing Places   Longest reverse 65 m (was 150 m)   Cost $3,600.00
    ┃             ▒▒▒▒▒▒▒▒▒▒▒▒▒▒▒▒▒▒▒▒▒▒▒▒                      ▓▓▓▓
    ┃         ▓▓▓▓▒▒╔═════════════════╗ ▒▒  .         .         ▓▓▓▓      .
    ┃         ▓▓▓▓Am║ ▒▒▒▒▒▒▒▒▒▒▒▒▒▒▒▒║ ▒▒          ▒▒▒▒▒▒▒▒▒▒▒▒Co▒▒▒▒▒▒▒▒▒▒
    ┃             ▒▒║ ▒▒            ▒▒║ ▒▒          ▒▒><════════════════╗ ▒▒
    ┃             ▒▒║ ▒▒            ▒▒║ ▒▒          ▒▒• ▒▒▒▒▒▒▒▒▒▒▒▒▒▒▒▒║ ▒▒
    ┃ ▒▒▒▒▒▒▒▒▒▒▒▒▒▒║ ▒▒            ▒▒║ ▒▒          ▒▒• ▒▒            ▒▒║ ▒▒
    ┣═══════════════╝ ▒▒.         . ▒▒║ ▒▒▓▓▓▓      ▒▒• ▒▒      .     ▒▒║ ▒▒
    ┃ ▒▒▒▒▒▒▒▒▒▒▒▒▒▒▒▒▒▒            ▒▒║ Be▓▓▓▓      ▒▒• ▒▒            ▒▒║ ▒▒
    ┃                               ▒▒║ ▒▒          ▒▒• ▒▒            ▒▒║ ▒▒
    ┃                               ▒▒║ ▒▒          ▒▒• ▒▒            ▒▒Du▓▓
    ┃                               ▒▒║ ▒▒▒▒▒▒▒▒▒▒▒▒▒▒• ▒▒            ▓▓▓▓▓▓
    ┃         .         .         . ▒▒╚═════12• • • • • ▒▒      .     ▓▓▓▓▓▓
    ┃                               ▒▒▒▒▒▒▒▒▒▒▒▒▒▒▒▒▒▒▒▒▒▒
    Cole (in, 10 m) and Dunn (out, 12 m) first see each other nose to nose.
    Worst here: Cole backs up 65 m to the turnout at 175 m.

## Running it
    stet build
    cp examples/mill-lane.json tmp/lane.json
    tmp/main tmp/lane.json

Press `s` for a suggestion, Enter to take it, and `m` to see who pays. The plan is saved in the file
as you go. To draw your own lane, name a file that doesn't exist yet. The public road is on the left,
and each square is 5 m. It's made for a terminal of 80 by 24 or larger.

| Key | What it does |
|-|-|
| arrows | Move, and draw if a pen is down. Enter or Esc lifts the pen. |
| `l` | Draw the lane from its end. Going back rubs it out. |
| `L` | Redraw the lane from the cursor, until the new route rejoins it. |
| `h` `b` | Draw a hedge, or a building. `H` hedges both sides of the whole lane. |
| `d` | Add or edit a driveway beside the lane: the household's name and its longest vehicle. |
| `t` | Add a turnout on the lane. Press it again to set its length, or a quoted cost. |
| `c` | Trim hedges below eye level. |
| `x` `e` | Erase what's here, or whatever the cursor crosses. |
| `u` `r` | Undo and redo. |
| `[` `]` `w` | Follow the lane to see the worst meeting at each square, or go to the worst of all. |
| `s` | Suggest the most helpful turnout or trim. Press it again for the best of the other kind. |
| `m` `p` | Show who pays what, or set the prices. The ones it starts with are only guesses. |
| `?` `q` | Help, and quit. |

NOTES.md says what it assumes about drivers, and how it ranks suggestions.

## What's proved
- **Sight** (src/sight.stet). Given the squares that block the view, two drivers can see each other
  exactly when the line between them touches none of those. Their first sighting is the earliest
  such moment as they approach, or else when they're bumper to bumper.
- **Turnouts** (src/passing.stet). The driver who gives way goes to the road, their own driveway or a
  turnout that their vehicle fits, and neither driver could reach such a place with less backing up. A
  turnout that's too short for both vehicles doesn't change how far anyone backs up.
- **Shares** (src/shares.stet). Given each job's place and cost, the shares add up to the cent to the
  cost of the jobs that anyone passes. A household pays an equal part of each job that it passes, to
  within a cent a job, and never more than those jobs cost. So if it passes none, it pays nothing.

## What's only tested
- Turning the drawing into those inputs: the blocking squares, the distances, and each job's place
  and price.
- That the longest reverse covers every pair of vehicles and every timing. It's compared with a plain
  model that drives each pair at each other on random lanes.
- That a suggestion does what it says and is the best, by trying all the others on random lanes.
- That work beyond a driveway doesn't even move an odd cent of that household's share.
- The screen, the keys, undo and saving.

A file's numbers and layout are checked whenever it's opened. On a lane of 5 km with 50 households,
an edit takes up to a quarter of a second, and a suggestion about a second.
