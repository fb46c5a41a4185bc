// Divides the cost of the work among the households. A household is known here by its `home`, which
// is how far its driveway is from the road, and it passes all the work up to and including that
// square.

pub data Work { at: Size, cents: Size }

pub type Division { pub readonly shares: List<Int>, pub readonly total: Int }
  // The shares add up to the cent.
  claim @shares.sum() == @total

spec fn payers(work: Work, homes: [Size]) -> Int { homes.count(home => home >= work.at) }

// An equal part of the work's cost for a household that passes it, rounded down.
spec fn least_share(work: Work, homes: [Size], home: Size) -> Int {
  if home >= work.at { work.cents / max(payers(work, homes), 1) } else { 0 }
}

spec fn most_share(work: Work, homes: [Size], home: Size) -> Int {
  if home >= work.at { least_share(work, homes, home) + 1 } else { 0 }
}

// Returns a share for each of `homes`. Work that nobody passes is left out.
pub fn divide(works: [Work], homes: [Size]) -> Division {
  claim result.shares.size == homes.size
  claim result.total == works.sum(work => if payers(work, homes) > 0 { work.cents } else { 0 })
  claim every i in 0..homes.size {
    works.sum(work => least_share(work, homes, homes[i])) <= result.shares[i]
      and result.shares[i] <= works.sum(work => most_share(work, homes, homes[i]))
  }

  // Nobody is billed for more than the whole cost of the work that they pass.
  claim every i in 0..homes.size {
    0 <= result.shares[i] <= works.sum(work => if work.at <= homes[i] { work.cents } else { 0 })
  }

  var shares = List.filled(homes.size, 0), total = 0
  for done, work in works {
    invariant every i in 0..homes.size {
      works[..done].sum(each => least_share(each, homes, homes[i])) <= shares[i]
        and shares[i] <= works[..done].sum(each => most_share(each, homes, homes[i]))
    }

    invariant every i in 0..homes.size {
      0 <= shares[i] <= works[..done].sum(each => if each.at <= homes[i] { each.cents } else { 0 })
    }

    total += charge(edit shares, work, homes)
  }

  Division { shares, total }
}

// Adds one piece of work to the shares, and returns how much was charged. The odd cents go to the
// first of the households that pass it.
fn charge(edit shares: List<Int>, work: Work, homes: [Size]) -> Int {
  require shares.size == homes.size
  claim shares.size == homes.size and shares.sum() == (old shares).sum() + result
  claim result == if payers(work, homes) > 0 { work.cents } else { 0 }
  claim every i in 0..homes.size {
    added = shares[i] - (old shares)[i]
    least_share(work, homes, homes[i]) <= added <= most_share(work, homes, homes[i])
      and 0 <= added <= work.cents
  }

  count = homes.count(home => home >= work.at)
  if count == 0 { return 0 }

  (part, odd_cents) = (work.cents / count, work.cents % count)
  var charged = 0
  for at, home in homes {
    invariant shares.size == homes.size and charged == homes[..at].count(each => each >= work.at)
    invariant shares.sum() == (old shares).sum() + charged * part + min(charged, odd_cents)
    invariant every i in at..homes.size { shares[i] == (old shares)[i] }
    invariant every i in 0..at {
      added = shares[i] - (old shares)[i]
      if homes[i] >= work.at { part <= added <= part + min(odd_cents, 1) } else { added == 0 }
    }

    if home < work.at { continue }
    shares[at] += if charged < odd_cents { part + 1 } else { part }
    charged += 1
  }

  work.cents
}
