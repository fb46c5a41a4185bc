# Notes

## Open questions
- **Is a neighbor's driveway a passing place?** The spec doesn't say. Here it isn't: a driver may use
  only their own. If its owner agrees, put a turnout with a quote of 0 on that square.
- **Who pays for work beyond the last driveway?** Shares must add up, and nobody may pay for work
  beyond their own driveway, so both can't hold there. Such work is listed as unshared, left out of
  the total, and never suggested.
- **Is a cost divided equally, or by use?** Here it's equally, among the households that pass it.

## Rules that must always hold
1. A turnout counts only for vehicles short enough to fit in it.
2. Drivers never see through a hedge or a building.
3. Cost shares add up to the cent.
4. A household pays nothing for work beyond its own driveway.
5. Nobody has to back up farther than the longest reverse that's shown, and somebody has to back up
   that far.
6. A suggestion helps as much as it says, and no other turnout or trim would help more.
7. My drawing isn't lost: an edit can be undone, and a file that can't be read is never overwritten.
