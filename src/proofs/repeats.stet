// Why the search finds every repeat, and finds it at its earliest and shortest.
part of repeats

// Once a state has come back, each later one is like the one that's a round after it.
proof fn alike_from(program: Program, earlier: Int, later: Int, at: Int) {
  require comes_back(program, earlier, later), at >= earlier
  claim after(program, start(), at).is_like(after(program, start(), at + later - earlier))
}

proof fn runs_on(program: Program, earlier: Int, later: Int, at: Int) {
  require comes_back(program, earlier, later)
  claim is_running(program, after(program, start(), at))
  decreases max(at, 0)

  if at > later {
    runs_on(program, earlier, later, at - (later - earlier))
    alike_from(program, earlier, later, at - (later - earlier))
  } else if not is_running(program, after(program, start(), at)) {
    meaning.stays_stopped(program, start(), at, later)
  }
}

proof fn endless_if_back(program: Program, earlier: Int, later: Int) {
  require comes_back(program, earlier, later)
  claim never_stops(program, start())

  prove every n: Number { is_running(program, after(program, start(), n.value)) } by {
    runs_on(program, earlier, later, n.value)
  }
}

// A round that brings back one state brings back every state from any that comes back.
proof fn shares_round(program: Program, from: Int, round: Int, earlier: Int, later: Int, at: Int) {
  require comes_back(program, from, from + round),
    comes_back(program, earlier, later),
    at >= earlier
  claim comes_back(program, at, at + round)
  decreases max(from - at, 0)

  runs_on(program, earlier, later, at + round)
  if at < from {
    // The state is like the one that's `later - earlier` steps on, which is nearer to `from`.
    shares_round(program, from, round, earlier, later, at + later - earlier)
    alike_from(program, earlier, later, at)
  }
}

// The state after `at` steps isn't back in `steps` more, or in any fewer.
spec fn stays_away(program: Program, at: Int, steps: Int) -> Bool {
  every later: Number {
    if later.value <= at + steps { not comes_back(program, at, later.value) }
  }
}

// No state before the one after `from` steps is back `round` steps later.
spec fn none_before(program: Program, from: Int, round: Int) -> Bool {
  every earlier: Number {
    if earlier.value < from {
      not comes_back(program, earlier.value, earlier.value + round)
    }
  }
}

// It's a round of the state after `at` steps, and there's no shorter one.
spec fn is_round_at(program: Program, at: Int, round: Int) -> Bool {
  comes_back(program, at, at + round) and stays_away(program, at, round - 1)
}

proof fn no_repeat_without_round(program: Program, budget: Int, limit: Int) {
  require stays_away(program, budget, budget)
  claim not repeats_within(program, budget, limit)

  prove every earlier: Number {
    every later: Number {
      if later.value <= budget { not comes_back(program, earlier.value, later.value) }
    }
  } by {
    (e, l) = (earlier.value, later.value)
    if l <= budget and comes_back(program, e, l) { shares_round(program, e, l - e, e, l, budget) }
  }
}

proof fn is_earliest(program: Program, at: Int, from: Int, round: Int) {
  require is_round_at(program, at, round), none_before(program, from, round)
  claim is_first(program, from, round)

  prove every earlier: Number {
    every later: Number {
      if comes_back(program, earlier.value, later.value) {
        from <= earlier.value and round <= later.value - earlier.value
      }
    }
  } by {
    (e, l) = (earlier.value, later.value)
    if comes_back(program, e, l) {
      shares_round(program, at, round, e, l, e)
      shares_round(program, e, l - e, at, at + round, at)
    }
  }
}

// Any repeat ends no sooner than `from + round`, which is too late or comes after too large a
// number.
proof fn no_repeat_sooner(
  program: Program,
  at: Int,
  from: Int,
  round: Int,
  budget: Int,
  limit: Int,
) {
  require is_round_at(program, at, round), none_before(program, from, round)
  require from + round > budget or not fits_for(program, from + round, limit)
  claim not repeats_within(program, budget, limit)

  is_earliest(program, at, from, round)
}

proof fn repeats_by(program: Program, earlier: Number, later: Number, budget: Int, limit: Int) {
  require comes_back(program, earlier.value, later.value), later.value <= budget
  require fits_for(program, later.value, limit)
  claim repeats_within(program, budget, limit)
}

spec fn Walker.is_at(self, now: Snapshot) -> Bool {
  @line == now.line and every i in 0..counter_count { @counters[i] == now.counters[i] }
}
