// Why summaries that are built from ones that hold also hold.
part of summary

// It allows only values that pass through both, and changes them as both do.
pub spec fn Effect.joins(self, first: Effect<N>, second: Effect<N>) -> Bool {
  @net() == first.net() + second.net()
    and first.allows(@needs.value())
    and second.allows(@needs.value() + first.net())
    and (@is_exact or not (first.is_exact or second.is_exact))
}

// It allows only values that pass through the first round and the last.
pub spec fn Effect.is_rounds_of(self, round: Effect<N>, rounds: Int) -> Bool {
  @net() == rounds * round.net()
    and round.allows(@needs.value())
    and round.allows(@needs.value() + (rounds - 1) * round.net())
    and @is_exact == round.is_exact
}

pub spec fn Summary.joins(self, first: Summary<N>, second: Summary<N>) -> Bool {
  @from == first.from
    and first.to == second.from
    and @to == second.to
    and @steps.value() == first.steps.value() + second.steps.value()
    and every i in 0..counter_count { @effects[i].joins(first.effects[i], second.effects[i]) }
}

pub spec fn Summary.is_rounds_of(self, round: Summary<N>, rounds: Int) -> Bool {
  @from == round.from
    and @to == round.to
    and (rounds == 1 or @from == @to)
    and @steps.value() == rounds * round.steps.value()
    and every i in 0..counter_count { @effects[i].is_rounds_of(round.effects[i], rounds) }
}

// It admits these counters, and uses none of them up.
pub spec fn Summary.renews(self, counters: Counters<N>) -> Bool {
  every i in 0..counter_count {
    @effects[i].allows(counters[i].value())
      and @effects[i].allows(counters[i].value() + @effects[i].net())
      and @effects[i].net() >= 0
  }
}

// It admits what k of its rounds would make of these counters.
pub spec fn Summary.admits_round(self, counters: Counters<N>, k: Int) -> Bool {
  every i in 0..counter_count {
    @effects[i].allows(counters[i].value() + k * @effects[i].net())
  }
}

// That many rounds need or leave more than an Int can hold.
pub spec fn Effect.overflows_in(self, rounds: Int) -> Bool {
  later_change = (rounds - 1) * @net()
  max(@needs.value() - later_change, @leaves.value() + later_change) > Int.max_value()
}

pub spec fn Summary.overflows_in(self, rounds: Int) -> Bool {
  rounds * @steps.value() > Int.max_value()
    or any i in 0..counter_count { @effects[i].overflows_in(rounds) }
}

pub proof fn holds_at<N: Whole>(program: Program, path: Summary<N>, now: Snapshot) {
  require path.holds(program)
  claim path.steps.value() >= 1
  claim if path.applies(now) { after(program, now, path.steps.value()) == path.end(now, 1) }
}

pub proof fn joined_holds<N: Whole>(
  program: Program,
  first: Summary<N>,
  second: Summary<N>,
  both: Summary<N>,
) {
  require first.holds(program), second.holds(program), both.joins(first, second)

  about first.holds(program), both.joins(first, second)
  claim both.holds(program)

  prove every now: Snapshot {
    if both.applies(now) { after(program, now, both.steps.value()) == both.end(now, 1) }
  } by {
    meaning.after_both(program, now, first.steps.value(), second.steps.value())
  }
}

// If a path applies in its first round and in its last, then all of the rounds run.
pub proof fn rounds_run<N: Whole>(program: Program, round: Summary<N>, now: Snapshot, rounds: Int) {
  require round.holds(program), rounds >= 1, rounds == 1 or round.from == round.to
  require round.applies(now)
  require every i in 0..counter_count {
    round.effects[i].allows(now.counters[i] + (rounds - 1) * round.effects[i].net())
  }

  claim after(program, now, rounds * round.steps.value()) == round.end(now, rounds)
  decreases rounds

  if rounds > 1 {
    // A value that moves steadily, and is allowed at both ends, is allowed in between.
    prove every i in 0..counter_count {
      round.effects[i].allows(now.counters[i] + (rounds - 2) * round.effects[i].net())
    }

    rounds_run(program, round, now, rounds - 1)
    meaning.after_both(program, now, (rounds - 1) * round.steps.value(), round.steps.value())
  }
}

pub proof fn rounds_hold<N: Whole>(
  program: Program,
  round: Summary<N>,
  rounds: Int,
  all: Summary<N>,
) {
  require round.holds(program), rounds >= 1, all.is_rounds_of(round, rounds)

  about round.holds(program), all.is_rounds_of(round, rounds)
  claim all.holds(program)

  prove every now: Snapshot {
    if all.applies(now) { after(program, now, all.steps.value()) == all.end(now, 1) }
  } by {
    rounds_run(program, round, now, rounds)
  }
}

pub proof fn renewed_forever<N: Whole>(program: Program, round: Summary<N>, state: State<N>) {
  require round.holds(program), round.from == round.to == state.line, round.renews(state.counters)
  claim never_stops(program, snapshot(state))

  now = snapshot(state)
  prove every n: Number { is_running(program, after(program, now, n.value)) } by {
    steps = max(n.value, 0)
    rounds_run(program, round, now, steps + 1)
    meaning.ran_until(program, now, steps, (steps + 1) * round.steps.value())
  }
}
