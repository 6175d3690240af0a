// A whole hunt. It searches the top of the tree of candidates, deals the rest out as jobs for all
// the cores, and adds up what they find. Each job is done by a Sweeper and its TreeSearch.
part promises, proofs/hunt

import big { Integer }
import parallel
import ./candidates { Candidate, Length, Space }
import ./checked
import ./findings { Findings, Holdout }
import ./ledger { Entry, are_counts, is_program_of, share, stop_within }
import ./likeness { begins_like, is_renaming }
import ./machine { Count, Program }
import ./meaning { Number, never_stops, start, stops_after }
import ./order { Order }
import ./plan { Plan }
import ./runner { Runner, wide_runner }
import ./sweeper { Sweeper }
import ./tree_search { Parent, TreeSearch, are_true_for, share_below, share_found }
import ./whole { Whole }

// Returns how many jobs to split a search into. The results don't depend on it. A small job leaves
// its batches part empty, so a short hunt has few.
fn job_count(length: Length) -> Size { 1 << (2 * length - 7).clamp(0, 10) }

pub type Champion { pub readonly program: Candidate, pub readonly steps: Integer }
  claim stops_after(@program, @steps.value())

// The results for the candidates of one length.
pub data Tally {
  stopping: Count = 0,
  endless: Count = 0,
  undecided: Count = 0,
  champion: Champion? = none,
  holdouts: List<Holdout> = [],
  judged: ProofOnly<List<Entry>> = proof_only([]),
}

// Each of its verdicts is true, its counts are of those verdicts, and no candidate that was shown
// to stop takes more steps than its champion.
pub spec fn Tally.is_true(self) -> Bool {
  (every entry in @judged { entry.is_true() })
    and are_counts(@judged, @stopping, @endless, @undecided)
    and stop_within(@judged, @champion?.steps.value() else 0)
}

// Its candidates and its champion have just this many lines, whose adds give this gain.
pub spec fn Tally.is_for(self, lines: Int, gain: Int) -> Bool {
  (every entry in @judged { is_program_of(entry.candidate, lines, gain) })
    and if @champion is some(champion) { is_program_of(champion.program, lines, gain) }
}

pub spec fn Tally.is_within(self, space: Space) -> Bool {
  (every entry in @judged { space.has(entry.candidate) })
    and if @champion is some(champion) { space.has(champion.program) }
}

// There's a true tally for each length. Just one of all their verdicts stands for each program that
// the plan covers, and none for any other.
pub spec fn are_complete(tallies: [Tally], plan: Plan) -> Bool {
  space = plan.space
  tallies.size == space.length
    and (every index, tally in tallies { tally.is_true() and tally.is_for(index + 1, space.gain) })
    and every other: Candidate {
      if space.has(other) {
        tallies.sum(tally => share(tally.judged, other)) == Int(plan.covers(other))
      }
    }
}

pub fn Tally.candidates(self) -> Int {
  claim if @is_true() { result == @judged.size }

  checked.count(checked.count(@stopping, @endless), @undecided)
}

// The slowest program is run again, as the report will run it, to see that it's within the budget.
fn Tally.new(take found: Findings, plan: Plan) -> Tally {
  proved require if found.slowest() is some(program) { 1 <= program.size <= machine.max_lines }
  claim result.judged == found.judged
  claim every lines: Int {
    every gain: Int {
      if found.are_true_for(lines, gain) { result.is_true() and result.is_for(lines, gain) }
    }
  }

  var tally = Tally {
    stopping: found.stopping,
    endless: found.endless,
    undecided: found.undecided,
    judged: found.judged,
  }

  if found.slowest() is some(program) {
    is_confirmed = match plan.digits {
      none => sees_stop(Runner.new(), program, plan.budget, found.most_steps)
      some(digits) => sees_stop(wide_runner(digits), program, plan.budget, found.most_steps)
    }

    if not is_confirmed { panic("the hunt and the runner agree on every candidate") }
    tally.challenge(program, found.most_steps)
  }

  tally.holdouts = found.into_holdouts()
  tally
}

fn sees_stop<N: Whole>(
  take runner: Runner<N>,
  program: Program,
  budget: Count,
  steps: Integer,
) -> Bool {
  require 1 <= program.size <= machine.max_lines
  claim if result { stops_after(program, steps.value()) }

  outcome = runner.run(program, budget, _ => {})
  outcome.verdict is :stops(_) and outcome.state.steps.widened().equals(steps)
}

// In a tie, the champion keeps its title.
fn Tally.challenge(edit self, program: Program, steps: Integer) {
  proved require stops_after(program, steps.value())

  if @champion is some(holder) and not holder.steps.is_below(steps) { return }
  @champion = Champion { program, steps }
}

fn Tally.merge(edit self, other: Tally, listed: Count) {
  claim @judged == old @judged + other.judged
  claim every space: Space {
    if (old self).is_within(space) and other.is_within(space) { @is_within(space) }
  }

  claim if (old self).is_true() and other.is_true() { @is_true() }

  @judged = proof_only(@judged + other.judged)
  @stopping = checked.count(@stopping, other.stopping)
  @endless = checked.count(@endless, other.endless)
  @undecided = checked.count(@undecided, other.undecided)
  if other.champion is some(rival) { @challenge(rival.program, rival.steps) }
  @holdouts.extend(other.holdouts)
  if @holdouts.size > listed { @holdouts.truncate(listed) }
}

// Adds up the tallies. Of programs that tie, the shortest is the champion.
pub fn total(tallies: [Tally], listed: Count) -> Tally {
  claim if every tally in tallies { tally.is_true() } { result.is_true() }
  claim every plan: Plan {
    if are_complete(tallies, plan) { result.accounts_for(plan) }
  }

  var sum = Tally {}
  for index, tally in tallies {
    invariant every other: Candidate {
      share(sum.judged, other) == tallies[..index].sum(each => share(each.judged, other))
    }

    invariant every plan: Plan {
      if are_complete(tallies, plan) { sum.is_within(plan.space) }
    }

    sum.merge(tally, listed)
  }

  sum
}

// Returns a tally for each length, starting with one line.
pub fn hunt(plan: Plan) -> List<Tally> {
  proved require plan.starts_in_space()
  claim are_complete(result, plan)

  hunt_in_jobs(plan, job_count(plan.space.length))
}

fn hunt_in_jobs(plan: Plan, jobs: Size) -> List<Tally> {
  require jobs >= 1
  proved require plan.starts_in_space()
  claim are_complete(result, plan)

  Top { found: above, parents } = take Top.new(plan)
  var found = above
  if parents.first() is some(first) {
    below = Order { broad_level: first.choices.size + 2 }
    parts = parallel.filled_by(jobs, job => search(plan, below, parents, job, jobs))
    proof deals_out(parents, plan.space, jobs)
    for job, part in take parts {
      invariant are_true_for(found, plan.space)
      invariant every other: Candidate {
        if plan.space.has(other) {
          share_found(found, other) + dealt_share(parents, plan.space, other, job, jobs, jobs)
            == Int(plan.covers(other))
        }
      }

      merge(proof_only(plan.space), edit found, part)
    }
  }

  tallies = found.map(each => Tally.new(each, plan))
  prove every other: Candidate {
    tallies.sum(tally => share(tally.judged, other)) == share_found(found, other)
  } by {
    same_shares(found, tallies, other)
  }

  tallies
}

fn merge(space: ProofOnly<Space>, edit found: List<Findings>, take part: List<Findings>) {
  proved require are_true_for(found, space), are_true_for(part, space)
  claim are_true_for(found, space)
  claim every other: Candidate {
    share_found(found, other) == share_found(old found, other) + share_found(part, other)
  }

  for index, more in take part { found[index].merge(more) }
}

// The findings for the top of the tree, and the candidates that stop on the last of its levels.
data Top { found: List<Findings>, parents: List<Parent> }

// Goes breadth first, until the broad level is two below. The jobs do the one between, as it would
// take more memory than all the rest of the hunt.
fn Top.new(plan: Plan) -> Top {
  proved require plan.starts_in_space()
  claim are_true_for(result.found, plan.space)
  claim every parent in result.parents { parent.is_in(plan.space) }
  claim every other: Candidate {
    if plan.space.has(other) {
      share_found(result.found, other) + share_below(result.parents, plan.space, other)
        == Int(plan.covers(other))
    }
  }

  var tree = TreeSearch.new(plan, Order {}), parents = tree.begin()
  while not parents.is_empty() and not has_broad_grandchildren(plan, parents) {
    invariant every parent in parents { parent.is_in(plan.space) }

    level = replace(edit parents, [])
    for index, parent in level {
      invariant every other: Candidate {
        if plan.space.has(other) {
          tree.share(other)
              + share_below(level[index..], plan.space, other)
              + share_below(parents, plan.space, other)
            == Int(plan.covers(other))
        }
      }

      tree.extend(parent, edit parents)
    }
  }

  Top { found: tree.into_found(), parents }
}

fn has_broad_grandchildren(plan: Plan, parents: [Parent]) -> Bool {
  proved require every parent in parents { parent.is_in(plan.space) }

  var scout = TreeSearch.new(plan, Order {}), count = 0
  for parent in parents {
    invariant 0 <= count < order.broad_size

    var children = List<Parent>()
    scout.extend(parent, edit children)
    for child in children {
      invariant 0 <= count < order.broad_size

      count += plan.space.extension_count(child.program)
      if count >= order.broad_size { return true }
    }
  }

  false
}

// Neighbors have subtrees of like sizes, so a job takes parents from all along the level.
fn search(plan: Plan, below: Order, parents: [Parent], job: Size, jobs: Size) -> List<Findings> {
  require jobs >= 1
  proved require every parent in parents { parent.is_in(plan.space) }
  claim are_true_for(result, plan.space)
  claim every other: Candidate {
    if plan.space.has(other) {
      share_found(result, other) == job_share(parents, plan.space, other, job, jobs)
    }
  }

  var sweeper = Sweeper.new(plan, below), index: Int = job
  while index < parents.size {
    invariant every other: Candidate {
      if plan.space.has(other) {
        sweeper.share(other) + job_share(parents, plan.space, other, index, jobs)
          == job_share(parents, plan.space, other, job, jobs)
      }
    }

    sweeper.add(parents[index])
    index += jobs
  }

  sweeper.finish()
}
