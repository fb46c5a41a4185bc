# Notes

## Open questions
None.

## Rules that must always hold
1. A turnout counts only for vehicles short enough to fit in it.
2. Drivers never see through a hedge or a building.
3. Cost shares add up to the cent.
4. A household pays nothing for work beyond its own driveway.
5. Nobody has to back up farther than the longest reverse that's shown, and somebody has to back up
   that far.
6. A suggestion helps as much as it says, and no other one turnout or trim that may be suggested
   would help more.
7. My drawing isn't lost: an edit can be undone, and a file that can't be read is never overwritten.
8. A route that I'm drawing is only lost if I cancel it, rub it out square by square, or quit.
9. Suggested work is never priced below the going price.
10. A scheme stays within my budget, and its price, longest reverse and shares are just what I get by
    taking it.
11. No other scheme within the budget meets my goal for less, or comes closer to one that's missed.
12. Nothing suggests building or lengthening a turnout on a square that's ruled out.
13. An excused household pays nothing.
14. Excusing a household changes no meeting, and no reverse.
15. An offer says exactly how much of its price nobody would pay.
16. An edit that I've seen on the screen outlasts closing the terminal.

## Other rules
**The map**
- The lane doesn't branch or cross itself. Distances count its squares, so a slanting lane that's
  drawn as steps measures longer than it is.
- A turnout shows its length, unless a driver of the meeting that's shown is on it. Then it shows `T`
  and their heading (`T>`, `T<`, `T^` or `Tv`), or `TX` if both are.
- A hedge or a building fills its square, and a line of sight that grazes its corner is blocked.
- The lane and a driveway replace a hedge. The lane can't be taken away from a driveway or a turnout.
- Once a new route has a square of its own, and until it rejoins the lane, only the arrows, Esc, `?`
  and `q` work. Any other key for the map changes nothing, and says to finish or cancel the route. An
  unfinished route isn't saved.
- Going back to the square just before rubs out one square of a route. An arrow onto any other square of
  it, its first included, moves nothing, and says "The route is already there."
- A square that's ruled out shows `//`, unless a turnout or a driver is on it. The line under the map
  says so either way. `t` won't add a turnout there, but one that's there counts, and can be edited or
  erased. Erasing leaves the mark, and a square that leaves the lane loses it.
- A driveway that touches the lane twice joins it on the side nearer the road.
- Households have different names. Lengths are whole meters from 1 to 100, and prices are from $0 to
  $1,000,000.
- "Pays a share" takes `yes`, `y`, `no` or `n`, in either case, and blank means yes. It opens with `no`
  for an excused household, and blank for any other. The line under the map adds "Excused." on an
  excused household's driveway.

**Meetings**
- Each household drives its longest vehicle between the road and its driveway. A visitor's car of 5 m
  drives to the last driveway, and pays nothing. Its driver is called "a visitor", or "A visitor" at
  the start of a sentence or after a colon. A household's name is shown as it's written, even if it's
  "A visitor".
- Two drivers approach at the same speed, with any head start, and react at their first glimpse of
  each other, however far off.
- If either can pull aside anywhere between them, nobody backs up. Otherwise the one with less far to
  go backs up to a place that their own vehicle fits, and in a tie that's the one who's driving out.
- A driver may pull into their own driveway, but a neighbor's isn't a passing place. If its owner
  agrees, put a turnout with a quote of 0 on that square.
- The public road fits every vehicle. A turnout holds one vehicle, and queues aren't considered.
- A new turnout is as long as the longest vehicle that passes it.

**Suggestions**
- The most helpful work leaves the shortest longest reverse, then the fewest meetings that are that
  bad, then the least backing up in all. Cost only breaks a tie. A meeting counts once for each
  driver going out and each head start, with whoever makes it worst coming in.
- A suggested trim lies within 20 m, across and down, of one hedge square that a household passes. It
  would help less if any one of its squares were left standing. Squares are spared one at a time, so
  a different set of them could, rarely, do as well for less.
- A turnout is only suggested where there's open ground or a hedge beside the lane. One that's too
  short may be lengthened, which adds the extra meters to its quote at the going price. That isn't
  suggested if it would take the quote over $1,000,000.

**Schemes**
- A goal is whole meters from 0 to 10,000, and a budget is written as a price is, up to $1,000,000. A
  blank goal is 0, but isn't said to be missed. A blank budget is no limit.
- A scheme keeps the plan's work, and trims nothing. It adds or lengthens turnouts where a suggestion
  could, at the same prices. Each becomes as long as the longest vehicle that passes it, the
  visitor's included. The budget covers only what it adds. The form for `g` says that a shorter turnout
  or a trim may meet the goal for less.
- Within the budget, it's the cheapest that meets the goal, or else the cheapest of those that leave
  the shortest longest reverse. Ties go to the shorter longest reverse, then to fewer turnouts, then
  to the one whose first differing turnout is farther from the road.
- None is shown if the goal is already met, or if none would shorten the longest reverse.
- It stays through the arrows, `[`, `]`, `m` and `?`, and `n` works it out again, leaving the cursor
  where it is. Enter adds it, as one step of undo, and until then it isn't saved. Any other key for the
  map drops it, and so does `p` on its bill.
- `]` and `[` count from the cursor, and do nothing if there's no turnout that way. From off the lane
  they count from its nearest square, and go to a turnout that's on that one.

**Costs**
- A job is divided equally among the households that pass it and aren't excused, and "Shared by" counts
  only those. A household passes work that's on the square where its driveway joins.
- An excused household keeps its line on the bill, with "Excused" for an amount. It still drives the
  lane and passes the work, so the jobs, their places, and what `s` and `g` offer don't depend on who's
  excused.
- Nobody is billed for work that only excused households pass. It's listed as unshared, on a line of
  its own, and left out of the bill's total. The cost at the top of the screen is that of all the work
  that somebody passes, so it includes this.
- While a suggestion or a scheme is shown, a line under the map says what taking it would add to that
  unshared line, unless that's $0.00. What's unshared already doesn't count.
- Work beyond the last driveway is listed as unshared, left out of the total, and never suggested.
- A trim is at the nearest square of the lane, or in a tie the farthest from the road that some
  household drives on. One that's nearest to the lane's last square, and ahead of it, is beyond every
  driveway.
- So a household on a hairpin's first arm doesn't share a hedge between the arms, if somebody passes
  it on the second.
- All the trims that the same households pass are one job.
- A job's odd cents go to the paying households that are farthest from the road.

**The file**
- It's saved half a second after a change, once the program has caught up with the keys, and at the
  end. Undo doesn't outlast the program.
- Closing the terminal, or a signal such as SIGTERM, ends the program at once. The key that it's working
  on and those that are waiting are dropped, and the rest is saved. `q` and Ctrl-C come after all the
  keys before them.
- If something else has changed the file, it isn't overwritten. A plan that can't be saved at the end
  is printed, and the exit code is 1.
