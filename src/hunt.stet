// Runs every candidate, on all cores, and keeps count of the verdicts.
import parallel
import ./candidates { Candidate, Length }
import ./findings { Findings, Holdout }
import ./hunter { Hunter, Parent, Plan }
import ./machine { Count, Program }
import ./meaning { stops_after }
import ./order { Order }
import ./runner { Runner }
import ./sweeper { Sweeper }

// Returns how many jobs to split a search into. The results don't depend on it. A small job leaves
// its batches part empty, so a short hunt has few.
fn job_count(length: Length) -> Size { 1 << (2 * length - 7).clamp(0, 10) }

pub type Champion { pub readonly program: Candidate, pub readonly steps: Count }
  claim stops_after(@program, @steps)

// The results for the candidates of one length.
pub data Tally {
  stopping: Count = 0,
  endless: Count = 0,
  undecided: Count = 0,
  champion: Champion? = none,
  holdouts: List<Holdout> = [],
}

pub fn Tally.candidates(self) -> Int { @stopping + @endless + @undecided }

// The slowest program is run again, so that its title rests on the proofs about the runner.
fn Tally.new(take found: Findings, budget: Count) -> Tally {
  var tally = Tally { stopping: found.stopping, endless: found.endless, undecided: found.undecided }
  if found.slowest() is some(program) {
    var runner = Runner.new()
    outcome = runner.run(program, budget, _ => {})
    if outcome.verdict is not :stops(_) or outcome.state.steps != found.most_steps {
      panic("the hunt and the runner agree on every candidate")
    }

    tally.challenge(program, outcome.state.steps)
  }

  tally.holdouts = found.into_holdouts()
  tally
}

// In a tie, the champion keeps its title.
fn Tally.challenge(edit self, program: Program, steps: Count) {
  proved require stops_after(program, steps)

  if @champion is some(holder) and holder.steps >= steps { return }
  @champion = Champion { program, steps }
}

fn Tally.merge(edit self, other: Tally, listed: Count) {
  @stopping += other.stopping
  @endless += other.endless
  @undecided += other.undecided
  if other.champion is some(rival) { @challenge(rival.program, rival.steps) }
  @holdouts.extend(other.holdouts)
  if @holdouts.size > listed { @holdouts.truncate(listed) }
}

// Adds up the tallies. Of programs that tie, the shortest is the champion.
pub fn total(tallies: [Tally], listed: Count) -> Tally {
  var sum = Tally {}
  for tally in tallies { sum.merge(tally, listed) }
  sum
}

// Returns a tally for each length, starting with one line.
pub fn hunt(plan: Plan) -> List<Tally> { hunt_in_jobs(plan, job_count(plan.space.length)) }

fn hunt_in_jobs(plan: Plan, jobs: Size) -> List<Tally> {
  Top { found: above, parents } = take Top.new(plan)
  var found = above
  if parents.first() is some(first) {
    below = Order { broad_level: first.choices.size + 2 }
    for part in take parallel.filled_by(jobs, job => search(plan, below, parents, job, jobs)) {
      for index, more in take part { found[index].merge(more) }
    }
  }

  found.map(each => Tally.new(each, plan.budget))
}

// The findings for the top of the tree, and the candidates that stop on the last of its levels.
data Top { found: List<Findings>, parents: List<Parent> }

// Goes breadth first, until the broad level is two below. The jobs do the one between, as it would
// take more memory than all the rest of the hunt.
fn Top.new(plan: Plan) -> Top {
  var hunter = Hunter.new(plan, Order {}), parents = hunter.begin()
  while not parents.is_empty() and not has_broad_grandchildren(plan, parents) {
    for parent in replace(edit parents, []) { hunter.extend(parent, edit parents) }
  }

  Top { found: take hunter.found, parents }
}

fn has_broad_grandchildren(plan: Plan, parents: [Parent]) -> Bool {
  var scout = Hunter.new(plan, Order {}), count = 0
  for parent in parents {
    var children = List<Parent>()
    scout.extend(parent, edit children)
    count += children.sum(child => plan.space.extension_count(child.program))
    if count >= order.broad_size { return true }
  }

  false
}

// Neighbors have subtrees of like sizes, so a job takes parents from all along the level.
fn search(plan: Plan, below: Order, parents: [Parent], job: Int, jobs: Size) -> List<Findings> {
  var sweeper = Sweeper.new(plan, below)
  for index in job..parents.size by jobs { sweeper.add(parents[index]) }
  sweeper.finish()
}
