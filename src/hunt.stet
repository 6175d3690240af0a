// Runs every candidate, on all cores, and keeps count of the verdicts.
import parallel
import ./candidates { Candidate, Space }
import ./judge { Judge, Ruling }
import ./machine { Count, Program, State }
import ./meaning { is_reached, stops_after }
import ./runner { Limit }

// The search is split into about this many jobs, whose sizes vary a lot. The number doesn't depend
// on the machine, so the results don't either.
const job_count = 4096

// `listed` is how many of each length's undecided programs to keep.
pub data Plan { space: Space, budget: Count, listed: Count }

pub type Champion { pub readonly program: Candidate, pub readonly steps: Count }
  claim stops_after(@program, @steps)

pub data Holdout { program: Candidate, limit: Limit }

// The results for the candidates of one length.
pub data Tally {
  stopping: Count = 0,
  endless: Count = 0,
  undecided: Count = 0,
  champion: Champion? = none,
  holdouts: List<Holdout> = [],
}

pub fn Tally.candidates(self) -> Int { @stopping + @endless + @undecided }

fn Tally.record(edit self, program: Program, ruling: Ruling, listed: Count) {
  proved require if ruling is :stops(_, end) {
    is_reached(program, end) and end.line >= program.size
  }

  match ruling {
    :stops(_, end) => {
      @stopping += 1
      @challenge(program, end.steps)
    }
    :endless => @endless += 1
    :undecided(limit) => {
      @undecided += 1
      if @holdouts.size < listed { @holdouts.push(Holdout { program, limit }) }
    }
  }
}

// In a tie, the champion keeps its title.
fn Tally.challenge(edit self, program: Program, steps: Count) {
  proved require stops_after(program, steps)

  if @champion is some(holder) and holder.steps >= steps { return }
  @champion = Champion { program, steps }
}

fn Tally.merge(edit self, other: Tally, listed: Count) {
  @stopping += other.stopping
  @endless += other.endless
  @undecided += other.undecided
  if other.champion is some(rival) { @challenge(rival.program, rival.steps) }
  @holdouts.extend(other.holdouts)
  if @holdouts.size > listed { @holdouts.truncate(listed) }
}

// Adds up the tallies. Of programs that tie, the shortest is the champion.
pub fn total(tallies: [Tally], listed: Count) -> Tally {
  var sum = Tally {}
  for tally in tallies { sum.merge(tally, listed) }
  sum
}

// Returns a tally for each length, starting with one line.
pub fn hunt(plan: Plan) -> List<Tally> { hunt_in_jobs(plan, job_count) }

// A candidate, and a state that its run is known to reach within the budget.
data Branch { program: Candidate, reached: State }

fn hunt_in_jobs(plan: Plan, jobs: Size) -> List<Tally> {
  // Go breadth first until there are enough branches to share out.
  var hunter = Hunter.new(plan), branches = List<Branch>()
  plan.space.each_first((take program) => branches.push(Branch { program, reached: State {} }))
  while 0 < branches.size < jobs {
    for branch in replace(edit branches, []) { hunter.examine(branch, edit branches) }
  }

  for found in parallel.map(
    branches.chunks(64).list(),
    some_branches => search(plan, some_branches),
  ) {
    for index, tally in found { hunter.tallies[index].merge(tally, plan.listed) }
  }

  hunter.tallies
}

// Tallies these candidates and all that extend them.
fn search(plan: Plan, branches: [Branch]) -> List<Tally> {
  var hunter = Hunter.new(plan), waiting = branches.reversed()
  while waiting.pop() is some(branch) { hunter.examine(branch, edit waiting) }
  hunter.tallies
}

type Hunter { plan: Plan, judge: Judge, tallies: List<Tally> }

fn Hunter.new(plan: Plan) -> Hunter {
  judge = Judge.new(plan.space.gain, plan.budget)
  Hunter { plan, judge, tallies: List.filled(plan.space.length, Tally {}) }
}

// Judges a candidate, and if it stops, adds its extensions to those that are waiting.
fn Hunter.examine(edit self, branch: Branch, edit waiting: List<Branch>) {
  ruling = @judge.rule(branch.program, branch.reached)
  @tallies[branch.program.size - 1].record(branch.program, ruling, @plan.listed)
  :stops(exit, end) = ruling else return
  @plan.space.each_extension(branch.program, exit, (take program) => {
    reached = State { ..end, line: program[exit.line].targets()[Int(exit.found_zero)] }
    waiting.push(Branch { program, reached })
  })
}
