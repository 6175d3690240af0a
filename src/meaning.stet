// What it means to run a program, one step at a time and with numbers that have no limit. The
// claims about leaps and verdicts are stated in these terms. None of this is ever run.
import ./machine { Exit, Program, State, counter_count }
import ./whole { Whole }

pub spec data Snapshot { line: Int, counters: [Int; counter_count], steps: Int }

// A number with no limit, for a claim to range over.
pub spec data Number { value: Int }

pub spec fn snapshot<N: Whole>(state: State<N>) -> Snapshot {
  values = state.counters
  Snapshot {
    line: state.line,
    counters: [values[0].value(), values[1].value(), values[2].value(), values[3].value()],
    steps: state.steps.value(),
  }
}

// Goes to the change's line, and adds its counters and its steps.
pub spec fn Snapshot.moved(self, change: Snapshot) -> Snapshot {
  Snapshot {
    line: change.line,
    counters: [
      @counters[0] + change.counters[0],
      @counters[1] + change.counters[1],
      @counters[2] + change.counters[2],
      @counters[3] + change.counters[3],
    ],
    steps: @steps + change.steps,
  }
}

pub spec fn is_running(program: Program, now: Snapshot) -> Bool { 0 <= now.line < program.size }

// A machine that has stopped stays as it is, and counts no more steps.
pub spec fn step(program: Program, now: Snapshot) -> Snapshot {
  if not is_running(program, now) { return now }
  var next = Snapshot { ..now, steps: now.steps + 1 }
  match program[now.line] {
    :add(counter, amount, line) => {
      next.counters[counter] += amount
      next.line = line
    }
    :subtract(counter, line, if_zero) => if now.counters[counter] > 0 {
      next.counters[counter] -= 1
      next.line = line
    } else {
      next.line = if_zero
    }
  }

  next
}

pub spec fn after(program: Program, now: Snapshot, steps: Int) -> Snapshot {
  if steps <= 0 { now } else { step(program, after(program, now, steps - 1)) }
}

pub spec fn start() -> Snapshot { Snapshot { line: 0, counters: [0, 0, 0, 0], steps: 0 } }

// Single steps from the start give just this line, these counters and this step count.
pub spec fn is_reached<N: Whole>(program: Program, state: State<N>) -> Bool {
  after(program, start(), state.steps.value()) == snapshot(state)
}

pub spec fn stops_after(program: Program, steps: Int) -> Bool {
  end = after(program, start(), steps)
  end.steps == steps and not is_running(program, end)
}

// The step from here leaves its line by this exit.
pub spec fn takes(program: Program, now: Snapshot, exit: Exit) -> Bool {
  is_running(program, now)
    and exit.line == now.line
    and exit.found_zero
      == (program[now.line] is :subtract(counter, _, _) and now.counters[counter] <= 0)
}

// It stops after that many steps, the last of which takes this exit.
pub spec fn stops_at(program: Program, exit: Exit, steps: Int) -> Bool {
  steps >= 1
    and stops_after(program, steps)
    and takes(program, after(program, start(), steps - 1), exit)
}

pub spec fn never_stops(program: Program, now: Snapshot) -> Bool {
  every steps: Number { is_running(program, after(program, now, steps.value)) }
}

// Its counters and its step count are all at most `limit`.
pub spec fn Snapshot.fits(self, limit: Int) -> Bool {
  @steps <= limit and every i in 0..counter_count { @counters[i] <= limit }
}

// Sooner or later, a counter or the step count passes `limit`.
pub spec fn outgrows(program: Program, limit: Int) -> Bool {
  opaque

  any steps: Number { not after(program, start(), steps.value).fits(limit) }
}

// They have the same line and the same counters.
pub spec fn Snapshot.is_like(self, other: Snapshot) -> Bool {
  @line == other.line and every i in 0..counter_count { @counters[i] == other.counters[i] }
}

// After `later` steps it's still running, and is back in the state that it had after `earlier`.
pub spec fn comes_back(program: Program, earlier: Int, later: Int) -> Bool {
  0 <= earlier < later
    and is_running(program, after(program, start(), later))
    and after(program, start(), earlier).is_like(after(program, start(), later))
}

// No number passes `limit` in that many steps from the start.
pub spec fn fits_for(program: Program, steps: Int, limit: Int) -> Bool {
  every n: Number {
    if 0 <= n.value <= steps { after(program, start(), n.value).fits(limit) }
  }
}

// It comes back to an earlier state in at most that many steps, and no number passes `limit` on
// the way.
pub spec fn repeats_within(program: Program, steps: Int, limit: Int) -> Bool {
  opaque

  any earlier: Number {
    any later: Number {
      later.value <= steps
        and comes_back(program, earlier.value, later.value)
        and fits_for(program, later.value, limit)
    }
  }
}

pub proof fn outgrows_from<N: Whole>(program: Program, state: State<N>, steps: Int, limit: Int) {
  require is_reached(program, state), steps >= 0
  claim after(program, snapshot(state), steps).fits(limit) or outgrows(program, limit)

  after_both(program, start(), state.steps.value(), steps)
}

pub proof fn after_both(program: Program, now: Snapshot, first: Int, second: Int) {
  require first >= 0, second >= 0
  claim after(program, after(program, now, first), second) == after(program, now, first + second)
}

pub proof fn stays_stopped(program: Program, now: Snapshot, first: Int, second: Int) {
  require first <= second, not is_running(program, after(program, now, first))
  claim after(program, now, second) == after(program, now, first)
}

pub proof fn stops_once(program: Program, one: Int, other: Int) {
  require stops_after(program, one), stops_after(program, other)
  claim one == other

  stays_stopped(program, start(), min(one, other), max(one, other))
}

pub proof fn endless_from_start<N: Whole>(program: Program, state: State<N>) {
  require is_reached(program, state), never_stops(program, snapshot(state))
  claim never_stops(program, start())

  prove every n: Number { is_running(program, after(program, start(), n.value)) } by {
    later = Number { value: max(n.value, 0) }
    after_both(program, start(), state.steps.value(), later.value)
    if not is_running(program, after(program, start(), n.value)) {
      stays_stopped(program, start(), n.value, state.steps.value() + later.value)
    }
  }
}

// A machine that's still counting steps after some number of them was running until then.
pub proof fn ran_until(program: Program, now: Snapshot, earlier: Int, later: Int) {
  require 0 <= earlier < later, after(program, now, later).steps == now.steps + later
  claim is_running(program, after(program, now, earlier))

  counts_at_most(program, now, earlier)
}

proof fn counts_at_most(program: Program, now: Snapshot, steps: Int) {
  require steps >= 0
  claim after(program, now, steps).steps <= now.steps + steps
}

pub proof fn never_negative(program: Program, now: Snapshot, steps: Int, counter: Int) {
  require 0 <= counter < counter_count
  claim now.counters[counter] < 0 or after(program, now, steps).counters[counter] >= 0
}

pub proof fn grows_slowly(program: Program, gain: Int, steps: Int, counter: Int) {
  require adds_only(program, gain), gain >= 0, steps >= 0, 0 <= counter < counter_count
  claim 0 <= after(program, start(), steps).counters[counter] <= steps * gain
  decreases steps

  if steps > 0 { grows_slowly(program, gain, steps - 1, counter) }
}

pub spec fn tests(program: Program, counter: Int) -> Bool {
  any instruction in program { instruction is :subtract(tested, _, _) and tested == counter }
}

pub spec fn adds_only(program: Program, gain: Int) -> Bool {
  every instruction in program {
    if instruction is :add(_, amount, _) { amount == gain }
  }
}

pub spec fn has_no_stop(program: Program) -> Bool {
  every instruction in program {
    match instruction {
      :add(_, _, next) => next < program.size
      :subtract(_, next, if_zero) => next < program.size and if_zero < program.size
    }
  }
}

pub proof fn endless_without_stop(program: Program) {
  require program.size > 0, has_no_stop(program)
  claim never_stops(program, start())

  // It's still running after any number of steps.
  prove every n: Number { is_running(program, after(program, start(), n.value)) }
}
