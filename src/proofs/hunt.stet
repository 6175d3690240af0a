// Why the jobs do all of the work between them.
part of hunt

// The share of every `jobs`th parent, from `first` on.
spec fn job_share(parents: [Parent], space: Space, other: Program, first: Int, jobs: Int) -> Int {
  decreases parents.size - first

  if not 0 <= first < parents.size or jobs < 1 { return 0 }
  parents[first].share(space, other) + job_share(parents, space, other, first + jobs, jobs)
}

// The same, added up for each `first` in `from..to`.
spec fn dealt_share(
  parents: [Parent],
  space: Space,
  other: Program,
  from: Int,
  to: Int,
  jobs: Int,
) -> Int {
  decreases to - from

  if from >= to { return 0 }
  job_share(parents, space, other, from, jobs)
    + dealt_share(parents, space, other, from + 1, to, jobs)
}

proof fn deals_last(
  parents: [Parent],
  space: Space,
  other: Program,
  from: Int,
  to: Int,
  jobs: Int,
) {
  require from <= to
  claim dealt_share(parents, space, other, from, to + 1, jobs)
    == dealt_share(parents, space, other, from, to, jobs)
      + job_share(parents, space, other, to, jobs)
  claim if from >= parents.size { dealt_share(parents, space, other, from, to, jobs) == 0 }
  decreases to - from

  if from < to { deals_last(parents, space, other, from + 1, to, jobs) }
}

proof fn deals_from(parents: [Parent], space: Space, other: Program, from: Int, jobs: Int) {
  require 0 <= from <= parents.size, jobs >= 1
  claim dealt_share(parents, space, other, from, from + jobs, jobs)
    == share_below(parents[from..], space, other)
  decreases parents.size - from

  if from < parents.size {
    deals_from(parents, space, other, from + 1, jobs)
  } else {
    deals_last(parents, space, other, from, from + jobs, jobs)
  }
}

proof fn deals_out(parents: [Parent], space: Space, jobs: Int) {
  require jobs >= 1
  claim every other: Candidate {
    dealt_share(parents, space, other, 0, jobs, jobs) == share_below(parents, space, other)
  } by {
    deals_from(parents, space, other, 0, jobs)
  }
}
