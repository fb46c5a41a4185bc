# Notes

## Open questions
None.

## Rules that must always hold
1. A turnout counts only for vehicles short enough to fit in it.
2. Drivers never see through a hedge or a building.
3. Cost shares add up to the cent.
4. A household pays nothing for work beyond its own driveway.
5. Nobody has to back up farther than the longest reverse that's shown, and somebody has to back up
   that far.
6. A suggestion helps as much as it says, and no other one turnout or trim that may be suggested
   would help more.
7. My drawing isn't lost: an edit can be undone, one that I've seen on the screen outlasts closing the
   terminal, and a file that can't be read is never overwritten.
8. A route that I'm drawing is only lost if I cancel it, rub it out square by square, or quit.
9. Suggested work is never priced below the going price.
10. A scheme stays within my budget, and its price, longest reverse and shares are just what I get by
    taking it.
11. No other scheme within the budget meets my goal for less, or comes closer to one that's missed.
12. Nothing suggests building or lengthening a turnout on a square that's ruled out.
13. An excused household pays nothing, and excusing it changes no meeting and no reverse.
14. An offer, which is a suggestion or a scheme, says exactly how much of its price nobody would pay.

## Other rules
**The map**
- The lane doesn't branch. Distances count its squares, so a slanting lane that's drawn as steps
  measures longer than it is.
- The lane and a driveway replace a hedge. The lane can't be taken away from a driveway or a turnout.
- A driveway that touches the lane twice joins it on the side nearer the road.
- Households have different names. Lengths are whole meters from 1 to 100, and prices are from $0 to
  $1,000,000.
- A new turnout is as long as the longest vehicle that passes it. It shows its length, or `T+` for 100 m,
  unless a driver of the meeting that's shown is on it. Then it shows `T` and their heading, or `TX` if
  both are.
- A square that's ruled out shows `//`, unless a turnout or a driver is on it. The line under the map
  says so either way. A turnout that's already there counts, and can be edited or erased. Erasing leaves
  the mark.
- Once a route has a square of its own, and until it rejoins the lane, only the arrows, Esc, `?` and `q`
  work, and any other key for the map says to finish or cancel it. Going back to the square just before
  rubs out one square. An arrow onto any other square of it, its first included, moves nothing, and says
  "The route is already there."

**Meetings**
- Each household drives its longest vehicle between the road and its driveway. A visitor's car of 5 m
  drives to the last driveway, and pays nothing. Its driver is called "a visitor", or "A visitor" at
  the start of a sentence or after a colon. A household's name is shown as it's written, even if it's
  "A visitor".
- Two drivers approach at the same speed, with any head start, and react at their first glimpse of
  each other, however far off. A hedge or a building fills its square, and a line of sight that grazes
  its corner is blocked.
- If either can pull aside anywhere between them, nobody backs up. Otherwise the one with less far to
  go backs up, and in a tie that's the one who's driving out.
- A neighbor's driveway isn't a passing place. If its owner agrees, put a turnout with a quote of 0 on
  that square.
- The public road fits every vehicle. A turnout holds one vehicle, and queues aren't considered.

**Suggestions**
- The most helpful work leaves the shortest longest reverse, then the fewest meetings that are that
  bad, then the least backing up in all. Cost only breaks a tie. A meeting counts once for each
  driver going out and each head start, with whoever makes it worst coming in.
- A suggested trim lies within 20 m, across and down, of one hedge square that a household passes.
  Squares that it doesn't need are spared one at a time, so a different set of them could, rarely, do
  as well for less.
- A turnout is only suggested where there's open ground or a hedge beside the lane. One that's too
  short may be lengthened, unless that would take its quote over $1,000,000.
- A suggestion stays through the arrows and `s`. Any other key for the map but Enter drops it.

**Schemes**
- A goal is whole meters from 0 to 10,000, and a budget is written as a price is. A blank goal is 0, but
  isn't said to be missed. A blank budget is no limit, and a budget covers only what the scheme adds.
- A scheme adds or lengthens turnouts where a suggestion could. Each becomes as long as the longest
  vehicle that passes it, the visitor's included. The form for `g` says that a shorter turnout or a trim
  may meet the goal for less.
- Of schemes that cost the same, the one with the shorter longest reverse wins, then the one with fewer
  turnouts, then the one whose first differing turnout is farther from the road.
- None is shown if the goal is already met, or if none would shorten the longest reverse.
- It stays through the arrows, `[`, `]`, `m`, `?` and `n`, which leaves the cursor where it is. Enter adds
  it as one step of undo. Any other key for the map drops it, and so does `p` on its bill.
- `]` and `[` count from the cursor, and do nothing if there's no turnout that way. From off the lane
  they count from its nearest square, and go to a turnout that's on that one.

**Costs**
- A household passes work that's on the square where its driveway joins.
- A trim that's equally near to several squares of the lane is at the farthest from the road that some
  household drives on. So a household on a hairpin's first arm doesn't share a hedge between the arms, if
  somebody passes it on the second. A trim that's nearest to the lane's last square, and ahead of it, is
  beyond every driveway.
- All the trims that the same households pass are one job, whoever is excused.
- "Shared by" counts the households that pay for a job. Its odd cents go to those that are farthest from
  the road.
- The bill's total leaves out the two kinds of unshared work, and each has a line of its own. The cost at
  the top of the screen only leaves out the work that nobody passes.

**Excusing a household**
- "Pays a share" takes `yes`, `y`, `no` or `n`, in either case, and blank means yes. It opens with `no`
  for an excused household, and blank for any other.
- An excused household has "Excused" for its amount on the bill, and under the map when the cursor is on
  its driveway.
- While an offer is shown, a line under the map says what taking it would add to the work that only the
  excused pass, unless that's $0.00.

**Saving**
- The plan is saved half a second after a change, once the program has caught up with the keys, and at
  the end. An unfinished route, an offer that wasn't taken and the steps of undo aren't saved.
- Closing the terminal, or a signal such as SIGTERM, ends the program at once. The key that it's working
  on and those that are waiting are dropped, and the rest is saved. `q` and Ctrl-C come after all the
  keys before them.
- A plan that can't be saved at the end is printed, and the exit code is 1.
