// Why summaries that are built from ones that hold also hold.
part of summary

// It allows only values that pass through both, and changes them as both do.
pub spec fn Effect.joins(self, first: Effect, second: Effect) -> Bool {
  @change() == first.change() + second.change()
    and first.allows(@needs)
    and second.allows(@needs + first.change())
    and (@is_exact or not (first.is_exact or second.is_exact))
}

// It allows only values that pass through the first round and the last.
pub spec fn Effect.repeats(self, round: Effect, rounds: Int) -> Bool {
  @change() == rounds * round.change()
    and round.allows(@needs)
    and round.allows(@needs + (rounds - 1) * round.change())
    and @is_exact == round.is_exact
}

pub spec fn Summary.joins(self, first: Summary, second: Summary) -> Bool {
  @from == first.from
    and first.to == second.from
    and @to == second.to
    and @steps == first.steps + second.steps
    and every i in 0..counter_count { @effects[i].joins(first.effects[i], second.effects[i]) }
}

pub spec fn Summary.repeats(self, round: Summary, rounds: Int) -> Bool {
  @from == round.from
    and @to == round.to
    and (rounds == 1 or @from == @to)
    and @steps == rounds * round.steps
    and every i in 0..counter_count { @effects[i].repeats(round.effects[i], rounds) }
}

// It admits these counters, and uses none of them up.
pub spec fn Summary.renews(self, counters: Counters) -> Bool {
  every i in 0..counter_count {
    @effects[i].allows(counters[i])
      and @effects[i].allows(counters[i] + @effects[i].change())
      and @effects[i].change() >= 0
  }
}

// It admits what k of its rounds would make of these counters.
pub spec fn Summary.admits_round(self, counters: Counters, k: Int) -> Bool {
  every i in 0..counter_count { @effects[i].allows(counters[i] + k * @effects[i].change()) }
}

// That many rounds need or leave more than an Int can hold.
pub spec fn Effect.overflows_in(self, rounds: Int) -> Bool {
  later_change = (rounds - 1) * @change()
  max(@needs - later_change, @leaves + later_change) > Int.max_value()
}

pub spec fn Summary.overflows_in(self, rounds: Int) -> Bool {
  rounds * @steps > Int.max_value()
    or any i in 0..counter_count { @effects[i].overflows_in(rounds) }
}

pub proof fn holds_at(program: Program, path: Summary, now: Snapshot) {
  require path.holds(program)
  claim path.steps >= 1
  claim if path.applies(now) { after(program, now, path.steps) == path.end(now, 1) }
}

pub proof fn joined_holds(program: Program, first: Summary, second: Summary, both: Summary) {
  require first.holds(program), second.holds(program), both.joins(first, second)

  about first.holds(program), both.joins(first, second)
  claim both.holds(program)

  prove every now: Snapshot {
    if both.applies(now) { after(program, now, both.steps) == both.end(now, 1) }
  } by {
    meaning.after_both(program, now, first.steps, second.steps)
  }
}

// If a path applies in its first round and in its last, then all of the rounds run.
pub proof fn rounds_run(program: Program, round: Summary, now: Snapshot, rounds: Int) {
  require round.holds(program), rounds >= 1, rounds == 1 or round.from == round.to
  require round.applies(now)
  require every i in 0..counter_count {
    round.effects[i].allows(now.counters[i] + (rounds - 1) * round.effects[i].change())
  }

  claim after(program, now, rounds * round.steps) == round.end(now, rounds)
  decreases rounds

  if rounds > 1 {
    // A value that moves steadily, and is allowed at both ends, is allowed in between.
    prove every i in 0..counter_count {
      round.effects[i].allows(now.counters[i] + (rounds - 2) * round.effects[i].change())
    }

    rounds_run(program, round, now, rounds - 1)
    meaning.after_both(program, now, (rounds - 1) * round.steps, round.steps)
  }
}

pub proof fn repeated_holds(program: Program, round: Summary, rounds: Int, all: Summary) {
  require round.holds(program), rounds >= 1, all.repeats(round, rounds)

  about round.holds(program), all.repeats(round, rounds)
  claim all.holds(program)

  prove every now: Snapshot {
    if all.applies(now) { after(program, now, all.steps) == all.end(now, 1) }
  } by {
    rounds_run(program, round, now, rounds)
  }
}

pub proof fn renewed_forever(program: Program, round: Summary, state: State) {
  require round.holds(program), round.from == round.to == state.line, round.renews(state.counters)
  claim never_stops(program, snapshot(state))

  now = snapshot(state)
  prove every n: Number { is_running(program, after(program, now, n.value)) } by {
    steps = max(n.value, 0)
    rounds_run(program, round, now, steps + 1)
    meaning.ran_until(program, now, steps, (steps + 1) * round.steps)
  }
}
