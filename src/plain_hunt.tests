// What the hunt is compared with: one that runs each candidate from its start, one at a time. If
// the plan has digits, it never counts in Ints.
import big { Integer }
import ./candidates { Candidate }
import ./plan { Plan }
import ./runner { Outcome, Runner, wide_runner }
import ./tally { Holdout, Tally }
import ./tree_search { Parent }
import ./whole { Whole }

// The order decides ties, and which undecided programs are listed. It's breadth first until a level
// has this many candidates, and then depth first.
const broad_level = 4096

// The results for the candidates of one length.
pub data Results {
  stopping: Int = 0,
  endless: Int = 0,
  undecided: Int = 0,
  champion: (Candidate, Integer)? = none,
  holdouts: List<Holdout> = [],
}

pub fn results(tallies: [Tally]) -> List<Results> {
  tallies.map(tally => Results {
    stopping: tally.stopping,
    endless: tally.endless,
    undecided: tally.undecided,
    champion: tally.champion.map(champion => (copy champion.program, copy champion.steps)),
    holdouts: tally.holdouts(),
  })
}

pub fn hunt(plan: Plan) -> List<Results> {
  var hunter = Hunter.new(plan), level = List<Candidate>()
  if plan.first is some(first) { level.push(first) } else { level.extend(plan.space.firsts()) }
  while 0 < level.size < broad_level {
    for program in replace(edit level, []) { hunter.examine(program, edit level) }
  }

  var waiting = level.reversed()
  while waiting.pop() is some(program) { hunter.examine(program, edit waiting) }
  hunter.found
}

// Goes depth first through the candidates that descend from this one.
pub fn search(plan: Plan, parent: Parent) -> List<Results> {
  var hunter = Hunter.new(plan), waiting = List<Candidate>()
  waiting.append(plan.space.extensions(parent.program, parent.exit))
  while waiting.pop() is some(program) { hunter.examine(program, edit waiting) }
  hunter.found
}

type Hunter { plan: Plan, runner: Runner, wide: Runner<Integer>?, found: List<Results> }

fn Hunter.new(plan: Plan) -> Hunter {
  Hunter {
    plan,
    runner: Runner.new(),
    wide: plan.digits.map(wide_runner),
    found: List.filled(plan.space.length, Results {}),
  }
}

fn Hunter.examine(edit self, program: Candidate, edit waiting: List<Candidate>) {
  if edit @wide is some(wide) {
    outcome = wide.run(program, @plan.budget, _ => {})
    return @record(program, outcome, edit waiting)
  }

  outcome = @runner.run(program, @plan.budget, _ => {})
  @record(program, outcome, edit waiting)
}

fn Hunter.record(
  edit self,
  program: Candidate,
  outcome: Outcome<any Whole>,
  edit waiting: List<Candidate>,
) {
  edit found = @found[program.size - 1]
  match outcome.verdict {
    :stops(exit) => {
      found.stopping += 1
      steps = outcome.state.steps.widened()
      if steps.compare(found.champion?.1 else Integer.from_int(0)) > 0 {
        found.champion = (program, steps)
      }

      waiting.append(@plan.space.extensions(program, exit))
    }
    :endless(_) => found.endless += 1
    :undecided(obstacle) => {
      found.undecided += 1
      if found.holdouts.size < @plan.listed {
        found.holdouts.push(Holdout { program, obstacle: obstacle })
      }
    }
  }
}
