// Why a lane that has gone round a cycle never stops.
part of batch

// Like `goes_on`, this says nothing of a run whose numbers might outgrow 16 bits.
pub spec fn is_endless(run: Run, gain: Int, steps: Int) -> Bool {
  if Amount.of(gain.clamp(0, max_number)) is some(amount) and has_room(run, amount, steps) {
    never_stops(run.code(amount), start())
  }
}

spec fn Bounds.narrowed(self, rows: Rows, counter: Int, k: Int) -> u16 {
  require 0 <= counter < counter_count, 0 <= k < lanes

  if rows.counters[counter][k] == 0 { @least[counter][k] } else { @most[counter][k] }
}

// The lane is on its first line, and its first `counters` counters are between their bounds.
spec fn Bounds.admit(self, rows: Rows, k: Int, counters: Int) -> Bool {
  require 0 <= k < lanes, counters <= counter_count

  rows.place[k] == @place[k] and every counter in 0..counters {
    @least[counter][k] <= rows.counters[counter][k] <= @most[counter][k]
  }
}

// The counter isn't 0 before any of the next `steps` steps.
spec fn Lane.spares(self, gain: u16, counter: Int, steps: Int) -> Bool {
  require 0 <= counter < counter_count

  steps <= 0
    or (@spares(gain, counter, steps - 1) and @advanced(gain, steps - 1).counters[counter] != 0)
}

spec fn Lane.cycles_after(self, gain: u16, steps: Int) -> Bool {
  end = @advanced(gain, steps)
  end.place == @place and every counter in 0..counter_count {
    end.counters[counter] == @counters[counter]
      or (end.counters[counter] > @counters[counter] and @spares(gain, counter, steps))
  }
}

spec fn Lane.cycles_within(self, gain: u16, steps: Int) -> Bool {
  steps > 0 and (@cycles_after(gain, steps) or @cycles_within(gain, steps - 1))
}

// The same, of the real machine.
spec fn spares(program: Program, now: Snapshot, counter: Int, steps: Int) -> Bool {
  require 0 <= counter < counter_count

  steps <= 0
    or (spares(program, now, counter, steps - 1)
      and after(program, now, steps - 1).counters[counter] > 0)
}

// It's on the same line, and only has more in counters that the next `steps` steps never find
// empty.
spec fn has_surplus(program: Program, now: Snapshot, steps: Int, other: Snapshot) -> Bool {
  other.line == now.line and every counter in 0..counter_count {
    other.counters[counter] == now.counters[counter]
      or (other.counters[counter] > now.counters[counter] and spares(program, now, counter, steps))
  }
}

proof fn carries_surplus(program: Program, now: Snapshot, steps: Int, other: Snapshot) {
  require has_surplus(program, now, steps, other), steps >= 0

  spec (mine, theirs) = (after(program, now, steps), after(program, other, steps))
  claim theirs.line == mine.line and every counter in 0..counter_count {
    theirs.counters[counter] - mine.counters[counter]
      == other.counters[counter] - now.counters[counter]
  }

  decreases steps

  if steps > 0 { carries_surplus(program, now, steps - 1, other) }
}

// Each round leaves a surplus for the next, so there are as many rounds as there may be steps.
proof fn goes_round(program: Program, now: Snapshot, period: Int, other: Snapshot, steps: Int) {
  require period >= 1,
    is_running(program, now),
    has_surplus(program, now, period, after(program, now, period))
  require has_surplus(program, now, period, other)
  claim is_running(program, after(program, other, steps))
  decreases steps

  carries_surplus(program, now, period, other)
  if steps > period {
    goes_round(program, now, period, after(program, other, period), steps - period)
    meaning.after_both(program, other, period, steps - period)
  } else if not is_running(program, after(program, other, steps)) {
    meaning.stays_stopped(program, other, steps, period)
  }
}

// A lane that took all of its steps has taken all of the earlier ones.
proof fn keeps_up(run: Run, gain: u16, steps: Int) {
  require gain >= 1, steps >= 0, has_room(run, gain, steps)
  require Lane.of(run).advanced(gain, steps).steps == run.steps() + steps

  spec (program, now) = (run.code(gain), snapshot(run.state()))
  claim Lane.of(run).advanced(gain, steps).now() == after(program, now, steps)
  claim every counter in 0..counter_count {
    if Lane.of(run).spares(gain, counter, steps) { spares(program, now, counter, steps) }
  }

  claim if Lane.of(run).cycles_within(gain, steps) { never_stops(program, now) }

  decreases steps

  steps_on(run, gain, steps)
  if steps > 0 {
    steps_on(run, gain, steps - 1)
    keeps_up(run, gain, steps - 1)
    prove every counter in 0..counter_count {
      if Lane.of(run).spares(gain, counter, steps) { spares(program, now, counter, steps) }
    }

    if Lane.of(run).cycles_after(gain, steps) {
      prove every n: Number { is_running(program, after(program, now, n.value)) } by {
        goes_round(program, now, steps, now, n.value)
      }
    }
  }
}

proof fn cycles(run: Run, gain: u16, steps: u16) {
  require Lane.of(run).cycles_within(gain, steps)
  require Lane.of(run).advanced(gain, steps).steps -% Lane.of(run).steps == steps
  claim is_endless(run, gain, steps)

  if gain >= 1 and has_room(run, gain, steps) {
    steps_on(run, gain, steps)
    keeps_up(run, gain, steps)
    meaning.endless_from_start(run.code(gain), run.state())
  }
}
