// Gives a candidate the verdict that `Runner.run` would, without the details that a hunt ignores.
//
// It makes the same checks as `Runner.decide`: for a stop, then by a run and its fences, and last
// for a repeat if the budget ran out. Two shortcuts make that quicker, and change no verdict.
//
// Fences are tried sooner. A fence around one state of a run holds every later state, so a fence
// around any of those would be no larger. So one that's found early is one that the runner would
// have found in the end.
//
// Every run starts on Ints, since more digits change nothing about it until its numbers outgrow
// one. Only the few that get that far are run again on Integers, just as `run --digits` runs them.
import big { Integer }
import ./any_runner { AnyRunner }
import ./fencer { Fencer }
import ./machine { Amount, Count, Exit, Program, State }
import ./meaning { adds_only, is_reached, never_stops, repeats_within, stops_at }
import ./runner { Digits, Obstacle, Runner, can_stop }

// This many of the grains are quicker to try than the run itself.
const quick_grains = 3

// A long run is paused after this many moves, to try the grains from `first_grain` on.
data Pause { moves: Count, first_grain: Size }

const pauses = [
  Pause { moves: 250, first_grain: quick_grains },
  Pause { moves: 1000, first_grain: 0 },
]

// The state that a candidate stops in. If its run outgrew an Int, only the step count is kept.
pub type End = narrow(State) | wide(steps: Integer)

pub spec fn End.steps(self) -> Int {
  match self {
    :narrow(state) => state.steps
    :wide(steps) => steps.value()
  }
}

pub spec fn End.is_true_of(self, program: Program, exit: Exit) -> Bool {
  stops_at(program, exit, @steps()) and if self is :narrow(state) { is_reached(program, state) }
}

pub type Ruling = stops(Exit, End) | endless | undecided(Obstacle)

pub type Judge {
  budget: Count,
  runner: Runner,   // Every candidate is run on Ints first.
  full: AnyRunner,  // This is the one that `run` would use, at the same digits.
  fencer: Fencer,
}

pub spec fn Judge.gain(self) -> Amount { @fencer.gain }

pub spec fn Ruling.is_true_of(self, program: Program) -> Bool {
  match self {
    :stops(exit, end) => end.is_true_of(program, exit)
    :endless => never_stops(program, meaning.start())
    :undecided(_) => true
  }
}

pub fn Judge.new(gain: Amount, budget: Count, digits: Digits?) -> Judge {
  claim result.gain() == gain

  Judge { budget, runner: Runner.new(), full: AnyRunner.new(digits), fencer: Fencer.new(gain) }
}

// Returns true if the ruling is sure to be endless, which saves running the program. The runner has
// to get at least as far as `reached`, unless it settles the run sooner.
pub fn Judge.dismisses(edit self, program: Program, reached: State, first_grain: Size = 0) -> Bool {
  proved require adds_only(program, @gain()),
    1 <= program.size <= machine.max_lines,
    is_reached(program, reached)
  claim @gain() == (old self).gain()
  claim if result { never_stops(program, meaning.start()) } by {
    if never_stops(program, meaning.snapshot(reached)) {
      meaning.endless_from_start(program, reached)
    }
  }

  not can_stop(program) or @fencer.encloses(program, reached, first_grain, quick_grains)
}

pub fn Judge.rule(edit self, program: Program) -> Ruling {
  require 1 <= program.size <= machine.max_lines
  proved require adds_only(program, @gain())
  claim @gain() == (old self).gain()
  claim result.is_true_of(program)
  claim if result == :undecided(:budget) { not repeats_within(program, @budget, @full.limit()) }

  if not can_stop(program) { return :endless }
  ruling = @run_on_ints(program)
  match ruling {
    :stops(_, _) | :endless => ruling
    // Single steps may pass 64 bits where a leap doesn't, so a repeat goes by the full limit.
    :undecided(:budget) => if @full.sees_repeat(program, @budget) { :endless } else { ruling }
    :undecided(:number_size) => @rerun_on_integers(program) else ruling
  }
}

// Runs it within 64 bits, and tries the fences at each pause and at the end. It seeks no repeat.
fn Judge.run_on_ints(edit self, program: Program) -> Ruling {
  proved require adds_only(program, @gain()), 1 <= program.size <= machine.max_lines
  claim @gain() == (old self).gain()
  claim result.is_true_of(program)

  @runner.restart()
  for pause in pauses {
    invariant @runner.is_true_of(program) and @runner.state.line < program.size

    if pause.moves >= @budget { break }
    ruling = @run_and_fence(program, pause.moves, pause.first_grain)
    if ruling != :undecided(:budget) { return ruling }
  }

  @run_and_fence(program, @budget, 0)
}

inline fn Judge.run_and_fence(
  edit self,
  program: Program,
  moves: Count,
  first_grain: Size,
) -> Ruling {
  proved require adds_only(program, @gain()), program.size <= machine.max_lines
  proved require @runner.is_true_of(program), @runner.state.line < program.size
  claim @gain() == (old self).gain()
  claim result.is_true_of(program)
  claim if result is :undecided(_) {
    @runner.is_true_of(program) and @runner.state.line < program.size
  }

  match @runner.run_until(program, moves, _ => {}) {
    :stops(exit) => :stops(exit, :narrow(@runner.state))
    :endless(_) => :endless
    :undecided(obstacle) => {
      // A run that overflows can't go on, so this is its last chance.
      first = if obstacle is :number_size { 0 } else { first_grain }
      if not @fencer.encloses(program, @runner.state, first) { return :undecided(obstacle) }
      proof meaning.endless_from_start(program, @runner.state)
      :endless
    }
  }
}

// Starts again, and makes all of the runner's checks. Returns none if the hunt has no digits.
fn Judge.rerun_on_integers(edit self, program: Program) -> Ruling? {
  proved require 1 <= program.size <= machine.max_lines
  claim @gain() == (old self).gain()
  claim if result is some(ruling) { ruling.is_true_of(program) }
  claim if result == :undecided(:budget) { not repeats_within(program, @budget, @full.limit()) }

  :wide(wide) = edit @full else return none
  outcome = wide.run(program, @budget, _ => {})
  match outcome.verdict {
    :stops(exit) => :stops(exit, :wide(outcome.state.steps))
    :endless(_) => :endless
    :undecided(obstacle) => :undecided(obstacle)
  }
}
