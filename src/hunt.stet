// A whole hunt. It searches the top of the tree of candidates, deals the rest out as jobs for all
// the cores, and adds up what they find. Each job is done by a Sweeper and its TreeSearch.
part promises, proofs/hunt

import parallel
import ./any_runner { AnyRunner }
import ./candidates { Candidate, Length, Space }
import ./ledger { Entry, share }
import ./likeness { begins_like, is_renaming }
import ./machine { Count, Program }
import ./meaning { Number, stops_after }
import ./order { Order }
import ./plan { Plan }
import ./sweeper { Sweeper }
import ./tally { Champion, Tally }
import ./tree_search { Parent, TreeSearch, are_true_for, share_below, share_tallied }

// Returns how many jobs to split a search into. The results don't depend on it. A small job leaves
// its batches part empty, so a short hunt has few.
fn job_count(length: Length) -> Size { 1 << (2 * length - 7).clamp(0, 10) }

// There's a true tally for each length. Just one of all their verdicts stands for each program that
// the plan covers, and none for any other.
pub spec fn are_complete(tallies: [Tally], plan: Plan) -> Bool {
  are_true_for(tallies, plan.space) and every other: Candidate {
    if plan.space.has(other) { share_tallied(tallies, other) == Int(plan.covers(other)) }
  }
}

// Runs a champion again, as the report will run it, to see that it stops within the budget.
fn confirm(champion: Champion, plan: Plan) {
  proved require 1 <= champion.program.size <= machine.max_lines

  runner = AnyRunner.new(plan.digits)
  if not runner.sees_stop(champion.program, plan.budget, champion.steps) {
    panic("the hunt and the runner agree on every candidate")
  }
}

// Adds up the tallies of all the lengths.
pub fn total(tallies: [Tally], listed: Count) -> Tally {
  claim if every tally in tallies { tally.is_true() } { result.is_true() }
  claim every plan: Plan {
    if are_complete(tallies, plan) { accounts_for(result, plan) }
  }

  var sum = Tally.new(listed)
  for index, tally in tallies {
    invariant every other: Candidate {
      share(sum.judged, other) == tallies[..index].sum(each => share(each.judged, other))
    }

    invariant every plan: Plan {
      if are_complete(tallies, plan) { sum.is_within(plan.space) }
    }

    sum.merge(tally)
  }

  sum
}

// Returns a tally for each length, starting with one line.
pub fn hunt(plan: Plan) -> List<Tally> {
  proved require plan.starts_in_space()
  claim are_complete(result, plan)

  hunt_in_jobs(plan, job_count(plan.space.length))
}

fn hunt_in_jobs(plan: Plan, jobs: Size) -> List<Tally> {
  require jobs >= 1
  proved require plan.starts_in_space()
  claim are_complete(result, plan)

  Top { tallies: above, parents } = take Top.new(plan)
  var tallies = above
  if parents.first() is some(first) {
    below = Order { broad_level: first.choices.size + 2 }
    parts = parallel.filled_by(jobs, job => search(plan, below, parents, job, jobs))
    proof deals_out(parents, plan.space, jobs)
    for job, part in take parts {
      invariant are_true_for(tallies, plan.space)
      invariant every other: Candidate {
        if plan.space.has(other) {
          share_tallied(tallies, other) + dealt_share(parents, plan.space, other, job, jobs, jobs)
            == Int(plan.covers(other))
        }
      }

      merge(proof_only(plan.space), edit tallies, part)
    }
  }

  for tally in tallies {
    if tally.champion is some(champion) { confirm(champion, plan) }
  }

  tallies
}

fn merge(space: ProofOnly<Space>, edit tallies: List<Tally>, take part: List<Tally>) {
  proved require are_true_for(tallies, space), are_true_for(part, space)
  claim are_true_for(tallies, space)
  claim every other: Candidate {
    share_tallied(tallies, other) == share_tallied(old tallies, other) + share_tallied(part, other)
  }

  for index, more in take part { tallies[index].merge(more) }
}

// The tallies for the top of the tree, and the candidates that stop on the last of its levels.
data Top { tallies: List<Tally>, parents: List<Parent> }

// Goes breadth first, until the broad level is two below. The jobs do the one between, as it would
// take more memory than all the rest of the hunt.
fn Top.new(plan: Plan) -> Top {
  proved require plan.starts_in_space()
  claim are_true_for(result.tallies, plan.space)
  claim every parent in result.parents { parent.is_in(plan.space) }
  claim every other: Candidate {
    if plan.space.has(other) {
      share_tallied(result.tallies, other) + share_below(result.parents, plan.space, other)
        == Int(plan.covers(other))
    }
  }

  var tree = TreeSearch.new(plan, Order {}), parents = tree.begin()
  while not parents.is_empty() and not has_broad_grandchildren(plan, parents) {
    level = replace(edit parents, [])
    for index, parent in level {
      invariant every other: Candidate {
        if plan.space.has(other) {
          tree.share(other)
              + share_below(level[index..], plan.space, other)
              + share_below(parents, plan.space, other)
            == Int(plan.covers(other))
        }
      }

      tree.extend(parent, edit parents)
    }
  }

  Top { tallies: tree.into_tallies(), parents }
}

fn has_broad_grandchildren(plan: Plan, parents: [Parent]) -> Bool {
  proved require every parent in parents { parent.is_in(plan.space) }

  var scout = TreeSearch.new(plan, Order {}), count = 0
  for parent in parents {
    var children = List<Parent>()
    scout.extend(parent, edit children)
    for child in children {
      count += plan.space.extension_count(child.program)
      if count >= order.broad_size { return true }
    }
  }

  false
}

// Neighbors have subtrees of like sizes, so a job takes parents from all along the level.
fn search(plan: Plan, below: Order, parents: [Parent], job: Size, jobs: Size) -> List<Tally> {
  require jobs >= 1
  proved require every parent in parents { parent.is_in(plan.space) }
  claim are_true_for(result, plan.space)
  claim every other: Candidate {
    if plan.space.has(other) {
      share_tallied(result, other) == job_share(parents, plan.space, other, job, jobs)
    }
  }

  var sweeper = Sweeper.new(plan, below), index: Int = job
  while index < parents.size {
    invariant every other: Candidate {
      if plan.space.has(other) {
        sweeper.share(other) + job_share(parents, plan.space, other, index, jobs)
          == job_share(parents, plan.space, other, job, jobs)
      }
    }

    sweeper.add(parents[index])
    index += jobs
  }

  sweeper.finish()
}
