// Gives a candidate the verdict that `Runner.run` would, without the details that a hunt ignores.
//
// A fence around one state of a run holds every later state, so a fence around any of those would
// be no larger. So one that's found early is one that the runner would have found in the end.
import ./fencer { Fencer }
import ./machine { Amount, Count, Exit, Program, State }
import ./runner { Limit, Runner, can_stop, early_moves }

// This many of the grains are quicker to try than the run itself.
const quick_grains = 3

pub type Ruling = stops(Exit, State) | endless | undecided(Limit)

pub type Judge { budget: Count, runner: Runner, fencer: Fencer }

pub fn Judge.new(gain: Amount, budget: Count) -> Judge {
  Judge { budget, runner: Runner.new(), fencer: Fencer.new(gain) }
}

// Returns true if the ruling is sure to be endless, which saves running the program. The runner has
// to get at least as far as `reached`, unless it settles the run sooner.
pub fn Judge.dismisses(edit self, program: Program, reached: State, first_grain: Size = 0) -> Bool {
  not can_stop(program) or @fencer.encloses(program, reached, first_grain, quick_grains)
}

pub fn Judge.rule(edit self, program: Program) -> Ruling {
  require 1 <= program.size <= machine.max_lines

  if not can_stop(program) { return :endless }
  @runner.restart()
  early = @run_and_fence(program, min(@budget, early_moves))
  if early != :undecided(:budget) or @budget <= early_moves { return early }
  @run_and_fence(program, @budget)
}

inline fn Judge.run_and_fence(edit self, program: Program, moves: Count) -> Ruling {
  match @runner.run_until(program, moves, _ => {}) {
    :stops(exit) => :stops(exit, @runner.state)
    :endless(_) => :endless
    :undecided(limit) => if @fencer.encloses(program, @runner.state) {
      :endless
    } else {
      :undecided(limit)
    }
  }
}
