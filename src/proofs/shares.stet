// Why pieces of work that the same households pass can be billed as one job.
part of shares

pub proof fn merging_is_fair(job: Work, parts: [Work], homes: [Home]) {
  require parts.size > 0, job.cents == parts.sum(part => part.cents)
  require every part in parts {
    part.at <= job.at and passer_count(part, homes) == passer_count(job, homes)
  }

  claim stands_for([job], parts, homes)

  count = max(payer_count(job, homes), 1)
  rounding(parts, count)
  prove every part in parts {
    payer_count(part, homes) == payer_count(job, homes)
      and every home in homes { (home.at >= part.at) == (home.at >= job.at) }
  } by {
    same_passers(part, job, homes)
  }

  prove every home in homes { is_as_close([job], parts, homes, home) } by {
    if is_payer(home, job) {
      sum_same(parts, work => least_share(work, homes, home), work => work.cents / count)
      sum_same(parts, work => most_share(work, homes, home), work => work.cents / count + 1)
    }
  }
}

// If as many households pass two places, then they're the same ones, and so as many of them pay.
proof fn same_passers(near: Work, far: Work, homes: [Home]) {
  require near.at <= far.at
  claim passer_count(near, homes) >= passer_count(far, homes)
  claim if passer_count(near, homes) == passer_count(far, homes) {
    payer_count(near, homes) == payer_count(far, homes)
      and every home in homes { (home.at >= near.at) == (home.at >= far.at) }
  }
}

// Rounding once is at least as close as rounding each part.
proof fn rounding(parts: [Work], count: Int) {
  require count > 0, parts.size > 0
  claim parts.sum(part => part.cents / count) <= parts.sum(part => part.cents) / count
  claim parts.sum(part => part.cents) / count + 1 <= parts.sum(part => part.cents / count + 1)

  if parts.size > 1 { rounding(parts[..parts.size - 1], count) }
}

// The work that this many households pass.
pub spec fn group_of(parts: [Work], homes: [Home], count: Int) -> [Work] {
  parts.filter(part => passer_count(part, homes) == count)
}

// If each of `jobs` stands for one group of `parts`, then together they stand for all of them.
pub proof fn grouping_is_fair(jobs: [Work], counts: [Int], parts: [Work], homes: [Home]) {
  require jobs.size == counts.size, counts.all_distinct(count => count)
  require every part in parts { counts.has(passer_count(part, homes)) }
  require every i, job in jobs { stands_for([job], group_of(parts, homes, counts[i]), homes) }
  claim stands_for(jobs, parts, homes)

  compare_sums(jobs, counts, parts, homes, work => work.cents)
  compare_sums(jobs, counts, parts, homes, work => shared_part(work, homes))
  compare_sums(jobs, counts, parts, homes, work => unpassed_part(work, homes))
  prove every home in homes { is_as_close(jobs, parts, homes, home) } by {
    compare_sums(jobs, counts, parts, homes, work => least_share(work, homes, home))
    compare_sums(jobs, counts, parts, homes, work => most_share(work, homes, home))
    compare_sums(jobs, counts, parts, homes, work => part_up_to(work, home))
  }
}

proof fn compare_sums(
  jobs: [Work],
  counts: [Int],
  parts: [Work],
  homes: [Home],
  f: fn(Work) -> Int,
) {
  require jobs.size == counts.size, counts.all_distinct(count => count)
  require every part in parts { counts.has(passer_count(part, homes)) }
  claim if every i, job in jobs { f(job) <= group_of(parts, homes, counts[i]).sum(f) } {
    jobs.sum(f) <= parts.sum(f)
  }

  claim if every i, job in jobs { f(job) >= group_of(parts, homes, counts[i]).sum(f) } {
    jobs.sum(f) >= parts.sum(f)
  }

  groups_add_up(counts, parts, homes, f)
  termwise(jobs, counts, f, count => group_of(parts, homes, count).sum(f))
}

proof fn groups_add_up(counts: [Int], parts: [Work], homes: [Home], f: fn(Work) -> Int) {
  require counts.all_distinct(count => count)
  claim counts.sum(count => group_of(parts, homes, count).sum(f))
    == parts.sum(part => if counts.has(passer_count(part, homes)) { f(part) } else { 0 })

  if counts.last() is some(last) { groups_add_up(counts[..counts.size - 1], parts, homes, f) }
}

proof fn termwise<A: Exact, B: Exact>(a: [A], b: [B], f: fn(A) -> Int, g: fn(B) -> Int) {
  require a.size == b.size
  claim if every i in 0..a.size { f(a[i]) <= g(b[i]) } { a.sum(f) <= b.sum(g) }
  claim if every i in 0..a.size { f(a[i]) >= g(b[i]) } { a.sum(f) >= b.sum(g) }

  if a.size > 0 { termwise(a[..a.size - 1], b[..b.size - 1], f, g) }
}

// A division of some jobs, in any order, is fair for the work that they stand for.
pub proof fn stays_fair(
  division: Division,
  sorted: [Work],
  jobs: [Work],
  parts: [Work],
  others: [Work],
  homes: [Home],
) {
  require division.is_fair(sorted, homes),
    is_permutation(sorted, jobs + others),
    stands_for(jobs, parts, homes)
  claim division.is_fair(parts + others, homes)
  claim sorted.sum(work => work.cents) == (parts + others).sum(work => work.cents)
  claim unpassed_cost(sorted, homes) == unpassed_cost(parts + others, homes)

  permutation_sum(sorted, jobs + others, work => shared_part(work, homes))
  permutation_sum(sorted, jobs + others, work => unpassed_part(work, homes))
}

pub proof fn all_is_accounted_for(works: [Work], homes: [Home]) {
  claim shared_cost(works, homes) + excused_only_cost(works, homes) + unpassed_cost(works, homes)
    == works.sum(work => work.cents)

  if works.last() is some(last) { all_is_accounted_for(works[..works.size - 1], homes) }
}
