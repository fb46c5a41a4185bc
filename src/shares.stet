// Divides the cost of the work among the households that pay.
part proofs/shares

pub data Work { at: Size, cents: Size }

// A household whose driveway is `at` squares from the road. It passes all the work up to and
// including that square.
pub data Home { at: Size, is_excused: Bool = false }

pub fn Home.pays_for(self, work: Work) -> Bool { @at >= work.at and not @is_excused }

pub type Division { pub readonly shares: List<Int>, pub readonly total: Int }
  // The shares add up to the cent.
  claim @shares.sum() == @total

spec fn is_payer(home: Home, work: Work) -> Bool { not home.is_excused and work.at <= home.at }

pub spec fn passer_count(work: Work, homes: [Home]) -> Int {
  homes.count(home => home.at >= work.at)
}

pub spec fn payer_count(work: Work, homes: [Home]) -> Int {
  homes.count(home => is_payer(home, work))
}

// An equal part of the work's cost for a household that pays for it, rounded down.
spec fn least_share(work: Work, homes: [Home], home: Home) -> Int {
  if is_payer(home, work) { work.cents / max(payer_count(work, homes), 1) } else { 0 }
}

spec fn most_share(work: Work, homes: [Home], home: Home) -> Int {
  if is_payer(home, work) { least_share(work, homes, home) + 1 } else { 0 }
}

spec fn shared_part(work: Work, homes: [Home]) -> Int {
  if payer_count(work, homes) > 0 { work.cents } else { 0 }
}

spec fn unpassed_part(work: Work, homes: [Home]) -> Int {
  if homes.all(home => home.at < work.at) { work.cents } else { 0 }
}

spec fn part_up_to(work: Work, home: Home) -> Int {
  if work.at <= home.at { work.cents } else { 0 }
}

// The cost of the work that some paying household passes.
pub spec fn shared_cost(works: [Work], homes: [Home]) -> Int {
  works.sum(work => shared_part(work, homes))
}

pub spec fn cost_up_to(works: [Work], home: Home) -> Int {
  works.sum(work => part_up_to(work, home))
}

// The cost of the work that no household passes.
pub spec fn unpassed_cost(works: [Work], homes: [Home]) -> Int {
  works.sum(work => unpassed_part(work, homes))
}

// The cost of the work that's passed, but only by households that are excused.
pub spec fn excused_only_cost(works: [Work], homes: [Home]) -> Int {
  works.sum(work => {
    is_passed = homes.any(home => home.at >= work.at)
    if is_passed and homes.all(home => home.at < work.at or home.is_excused) {
      work.cents
    } else {
      0
    }
  })
}

// Each household that isn't excused pays an equal part of the work that it passes, give or take a
// cent for each piece. Nobody is billed for more than the whole cost of that work.
pub spec fn Division.is_fair(self, works: [Work], homes: [Home]) -> Bool {
  @shares.size == homes.size and @total == shared_cost(works, homes) and every i, home in homes {
    works.sum(work => least_share(work, homes, home)) <= @shares[i]
      and @shares[i] <= works.sum(work => most_share(work, homes, home))
      and 0 <= @shares[i] <= cost_up_to(works, home)
  }
}

// Whether a division that's fair for `jobs` is fair for `parts` too, and they cost the same.
pub spec fn stands_for(jobs: [Work], parts: [Work], homes: [Home]) -> Bool {
  jobs.sum(work => work.cents) == parts.sum(work => work.cents)
    and shared_cost(jobs, homes) == shared_cost(parts, homes)
    and unpassed_cost(jobs, homes) == unpassed_cost(parts, homes)
    and every home in homes { is_as_close(jobs, parts, homes, home) }
}

spec fn is_as_close(jobs: [Work], parts: [Work], homes: [Home], home: Home) -> Bool {
  parts.sum(work => least_share(work, homes, home))
      <= jobs.sum(work => least_share(work, homes, home))
    and jobs.sum(work => most_share(work, homes, home))
      <= parts.sum(work => most_share(work, homes, home))
    and cost_up_to(jobs, home) == cost_up_to(parts, home)
}

// Returns a share for each of `homes`. Work that no paying household passes is left out.
pub fn divide(works: [Work], homes: [Home]) -> Division {
  claim result.is_fair(works, homes)

  var shares = List.filled(homes.size, 0), total = 0
  for work in works { total += charge(edit shares, work, homes) }

  Division { shares, total }
}

// Adds one piece of work to the shares, and returns how much was charged. The odd cents go to the
// first of the households that pay for it.
fn charge(edit shares: List<Int>, work: Work, homes: [Home]) -> Int {
  require shares.size == homes.size
  claim shares.size == homes.size and shares.sum() == (old shares).sum() + result
  claim result == if payer_count(work, homes) > 0 { work.cents } else { 0 }
  claim every i in 0..homes.size {
    added = shares[i] - (old shares)[i]
    least_share(work, homes, homes[i]) <= added <= most_share(work, homes, homes[i])
      and 0 <= added <= work.cents
  }

  count = homes.count(home => home.pays_for(work))
  if count == 0 { return 0 }

  (part, odd_cents) = (work.cents / count, work.cents % count)
  var charged = 0
  for at, home in homes {
    invariant shares.size == homes.size and charged == payer_count(work, homes[..at])
    invariant shares.sum() == (old shares).sum() + charged * part + min(charged, odd_cents)
    invariant every i in at..homes.size { shares[i] == (old shares)[i] }
    invariant every i in 0..at {
      added = shares[i] - (old shares)[i]
      if is_payer(homes[i], work) { part <= added <= part + min(odd_cents, 1) } else { added == 0 }
    }

    if not home.pays_for(work) { continue }
    shares[at] += if charged < odd_cents { part + 1 } else { part }
    charged += 1
  }

  work.cents
}
