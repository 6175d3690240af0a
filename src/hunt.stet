// Runs every candidate, on all cores, and keeps count of the verdicts.
import parallel
import ./candidates { Candidate, Space }
import ./machine { Count, Program }
import ./meaning { is_reached, stops_after }
import ./runner { Limit, Outcome, Runner }

// The search is split into about this many jobs, whose sizes vary a lot. The number doesn't depend
// on the machine, so the results don't either.
const job_count = 4096

// `listed` is how many of each length's undecided programs to keep.
pub data Plan { space: Space, budget: Count, listed: Count }

pub type Champion { pub readonly program: Candidate, pub readonly steps: Count }
  claim stops_after(@program, @steps)

pub data Holdout { program: Candidate, limit: Limit }

// The results for the candidates of one length.
pub data Tally {
  stopping: Count = 0,
  endless: Count = 0,
  undecided: Count = 0,
  champion: Champion? = none,
  holdouts: List<Holdout> = [],
}

pub fn Tally.candidates(self) -> Int { @stopping + @endless + @undecided }

fn Tally.record(edit self, program: Program, outcome: Outcome, listed: Count) {
  proved require is_reached(program, outcome.state)
  proved require outcome.verdict.is_true_of(program, outcome.state)

  match outcome.verdict {
    :stops(_) => {
      @stopping += 1
      @challenge(program, outcome.state.steps)
    }
    :endless(_) => @endless += 1
    :undecided(limit) => {
      @undecided += 1
      if @holdouts.size < listed { @holdouts.push(Holdout { program, limit }) }
    }
  }
}

// In a tie, the champion keeps its title.
fn Tally.challenge(edit self, program: Program, steps: Count) {
  proved require stops_after(program, steps)

  if @champion is some(holder) and holder.steps >= steps { return }
  @champion = Champion { program, steps }
}

fn Tally.merge(edit self, other: Tally, listed: Count) {
  @stopping += other.stopping
  @endless += other.endless
  @undecided += other.undecided
  if other.champion is some(rival) { @challenge(rival.program, rival.steps) }
  @holdouts.extend(other.holdouts)
  if @holdouts.size > listed { @holdouts.truncate(listed) }
}

// Adds up the tallies. Of programs that tie, the shortest is the champion.
pub fn total(tallies: [Tally], listed: Count) -> Tally {
  var sum = Tally {}
  for tally in tallies { sum.merge(tally, listed) }
  sum
}

// Returns a tally for each length, starting with one line.
pub fn hunt(plan: Plan) -> List<Tally> { hunt_in_jobs(plan, job_count) }

fn hunt_in_jobs(plan: Plan, jobs: Size) -> List<Tally> {
  // Go breadth first until there are enough branches to share out.
  var hunter = Hunter.new(plan), branches = List<Candidate>()
  plan.space.each_first((take first) => branches.push(first))
  while 0 < branches.size < jobs {
    for program in replace(edit branches, []) { hunter.examine(program, edit branches) }
  }

  for found in parallel.map(branches, branch => search(plan, branch)) {
    for index, tally in found { hunter.tallies[index].merge(tally, plan.listed) }
  }

  hunter.tallies
}

// Tallies a candidate and all that extend it.
fn search(plan: Plan, branch: Program) -> List<Tally> {
  var hunter = Hunter.new(plan), waiting: List<Candidate> = [copy branch]
  while waiting.pop() is some(program) { hunter.examine(program, edit waiting) }
  hunter.tallies
}

type Hunter { plan: Plan, runner: Runner, tallies: List<Tally> }

fn Hunter.new(plan: Plan) -> Hunter {
  Hunter { plan, runner: Runner.new(), tallies: List.filled(plan.space.length, Tally {}) }
}

// Runs a candidate, and if it stops, adds its extensions to those that are waiting.
fn Hunter.examine(edit self, program: Program, edit waiting: List<Candidate>) {
  outcome = @runner.run(program, @plan.budget, _ => {})
  @tallies[program.size - 1].record(program, outcome, @plan.listed)
  if outcome.verdict is :stops(exit) {
    @plan.space.each_extension(program, exit, (take next) => waiting.push(next))
  }
}
