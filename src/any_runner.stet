// Chooses between Ints and Integers, for code that only has the user's `--digits` to go by. Ints
// are many times quicker, so they're used unless there are digits.
import big { Integer }
import ./machine { Count, Program }
import ./meaning { never_stops, repeats_within, start, stops_after }
import ./repeats
import ./runner { Digits, Runner, wide_runner }
import ./whole { Whole }

pub type AnyRunner = narrow(Runner) | wide(Runner<Integer>)

// What each counter and the step count may reach.
pub spec fn AnyRunner.limit(self) -> Int {
  match self {
    :narrow(runner) => runner.limit
    :wide(runner) => runner.limit.value()
  }
}

pub fn AnyRunner.new(digits: Digits?) -> AnyRunner {
  claim result.limit()
    == if digits is some(count) { big.power(10, count) - 1 } else { 0x7fff_ffff_ffff_ffff }

  if digits is some(count) { :wide(wide_runner(count)) } else { :narrow(Runner.new()) }
}

// Returns true if a run within the budget stops after just that many steps.
pub fn AnyRunner.sees_stop(take self, program: Program, budget: Count, steps: Integer) -> Bool {
  require 1 <= program.size <= machine.max_lines
  claim if result { stops_after(program, steps.value()) }

  match take self {
    :narrow(runner) => runs_to_stop(runner, program, budget, steps)
    :wide(runner) => runs_to_stop(runner, program, budget, steps)
  }
}

fn runs_to_stop<N: Whole>(
  take runner: Runner<N>,
  program: Program,
  budget: Count,
  steps: Integer,
) -> Bool {
  require 1 <= program.size <= machine.max_lines
  claim if result { stops_after(program, steps.value()) }

  outcome = runner.run(program, budget, _ => {})
  outcome.verdict is :stops(_) and outcome.state.steps.widened().equals(steps)
}

// Returns true if single steps come back to a state, within the budget and the limit.
pub fn AnyRunner.sees_repeat(self, program: Program, budget: Count) -> Bool {
  claim result == repeats_within(program, budget, @limit())
  claim if result { never_stops(program, start()) }

  match self {
    :narrow(runner) => repeats.find(program, budget, runner.limit) is not none
    :wide(runner) => repeats.find(program, budget, runner.limit) is not none
  }
}
