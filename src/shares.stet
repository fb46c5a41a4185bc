// Divides the cost of the work among the households. A household is known here by its `home`, which
// is how far its driveway is from the road, and it passes all the work up to and including that
// square.
part proofs/shares

pub data Work { at: Size, cents: Size }

pub type Division { pub readonly shares: List<Int>, pub readonly total: Int }
  // The shares add up to the cent.
  claim @shares.sum() == @total

pub spec fn payers(work: Work, homes: [Size]) -> Int { homes.count(home => home >= work.at) }

// An equal part of the work's cost for a household that passes it, rounded down.
spec fn least_share(work: Work, homes: [Size], home: Size) -> Int {
  if home >= work.at { work.cents / max(payers(work, homes), 1) } else { 0 }
}

spec fn most_share(work: Work, homes: [Size], home: Size) -> Int {
  if home >= work.at { least_share(work, homes, home) + 1 } else { 0 }
}

spec fn shared_part(work: Work, homes: [Size]) -> Int {
  if payers(work, homes) > 0 { work.cents } else { 0 }
}

spec fn passed_part(work: Work, home: Size) -> Int {
  if work.at <= home { work.cents } else { 0 }
}

// The cost of the work that somebody passes.
pub spec fn shared_cost(works: [Work], homes: [Size]) -> Int {
  works.sum(work => shared_part(work, homes))
}

pub spec fn cost_up_to(works: [Work], home: Size) -> Int {
  works.sum(work => passed_part(work, home))
}

pub spec fn cost_beyond(works: [Work], homes: [Size]) -> Int {
  works.sum(work => if homes.all(home => home < work.at) { work.cents } else { 0 })
}

// Each household pays an equal part of the work that it passes, give or take a cent for each piece.
// Nobody is billed for more than the whole cost of that work.
pub spec fn Division.is_fair(self, works: [Work], homes: [Size]) -> Bool {
  @shares.size == homes.size and @total == shared_cost(works, homes) and every i, home in homes {
    works.sum(work => least_share(work, homes, home)) <= @shares[i]
      and @shares[i] <= works.sum(work => most_share(work, homes, home))
      and 0 <= @shares[i] <= cost_up_to(works, home)
  }
}

// Whether a division that's fair for `jobs` is fair for `parts` too, and they cost the same.
pub spec fn stands_for(jobs: [Work], parts: [Work], homes: [Size]) -> Bool {
  jobs.sum(work => work.cents) == parts.sum(work => work.cents)
    and shared_cost(jobs, homes) == shared_cost(parts, homes)
    and every home in homes { is_as_close(jobs, parts, homes, home) }
}

spec fn is_as_close(jobs: [Work], parts: [Work], homes: [Size], home: Size) -> Bool {
  parts.sum(work => least_share(work, homes, home))
      <= jobs.sum(work => least_share(work, homes, home))
    and jobs.sum(work => most_share(work, homes, home))
      <= parts.sum(work => most_share(work, homes, home))
    and cost_up_to(jobs, home) == cost_up_to(parts, home)
}

// Returns a share for each of `homes`. Work that nobody passes is left out.
pub fn divide(works: [Work], homes: [Size]) -> Division {
  claim result.is_fair(works, homes)

  var shares = List.filled(homes.size, 0), total = 0
  for work in works { total += charge(edit shares, work, homes) }

  Division { shares, total }
}

// Adds one piece of work to the shares, and returns how much was charged. The odd cents go to the
// first of the households that pass it.
fn charge(edit shares: List<Int>, work: Work, homes: [Size]) -> Int {
  require shares.size == homes.size
  claim shares.size == homes.size and shares.sum() == (old shares).sum() + result
  claim result == if payers(work, homes) > 0 { work.cents } else { 0 }
  claim every i in 0..homes.size {
    added = shares[i] - (old shares)[i]
    least_share(work, homes, homes[i]) <= added <= most_share(work, homes, homes[i])
      and 0 <= added <= work.cents
  }

  count = homes.count(home => home >= work.at)
  if count == 0 { return 0 }

  (part, odd_cents) = (work.cents / count, work.cents % count)
  var charged = 0
  for at, home in homes {
    invariant shares.size == homes.size and charged == homes[..at].count(each => each >= work.at)
    invariant shares.sum() == (old shares).sum() + charged * part + min(charged, odd_cents)
    invariant every i in at..homes.size { shares[i] == (old shares)[i] }
    invariant every i in 0..at {
      added = shares[i] - (old shares)[i]
      if homes[i] >= work.at { part <= added <= part + min(odd_cents, 1) } else { added == 0 }
    }

    if home < work.at { continue }
    shares[at] += if charged < odd_cents { part + 1 } else { part }
    charged += 1
  }

  work.cents
}
