// Why a slide that was verified gives what single steps give.
part of slide

pub spec fn Linear.value(self, k: Int) -> Int { @first.value() + k * @growth.value() }

pub spec fn Linear.sum(self, rounds: Int) -> Int {
  claim if rounds >= 0 { 2 * result == rounds * (@first.value() + @value(rounds - 1)) }

  if rounds <= 0 { 0 } else { @sum(rounds - 1) + @value(rounds - 1) }
}

pub spec fn LinearEffect.allows(self, value: Int, k: Int) -> Bool {
  value == @needs.value(k) or (value > @needs.value(k) and not @is_exact)
}

pub spec fn LinearEffect.is_closed(self, ratio: Int) -> Bool {
  (@needs.first.value() == 0 and @needs.growth.value() == 0 and not @is_exact)
    or (@change.first.value() == @needs.growth.value()
      and @change.growth.value() == (ratio - 1) * @needs.growth.value())
}

// In round k, a piece's effect allows what this brings to its first pass and to its last.
spec fn LinearEffect.feeds(self, effect: Effect<N>, times: Linear<N>, k: Int) -> Bool {
  value = @needs.value(k) + @change.value(k)
  effect.allows(value) and effect.allows(value + (times.value(k) - 1) * effect.net())
}

spec fn LinearEffect.extends(
  self,
  shorter: LinearEffect<N>,
  effect: Effect<N>,
  times: Linear<N>,
  rounds: Rounds<N>,
) -> Bool {
  @needs == shorter.needs
    and @is_exact == (shorter.is_exact or effect.is_exact)
    and @change.first.value() == shorter.change.first.value() + times.first.value() * effect.net()
    and @change.growth.value()
      == shorter.change.growth.value() + times.growth.value() * effect.net()
    and every k: Number {
      if rounds.includes(k.value) { shorter.feeds(effect, times, k.value) }
    }
}

spec fn Family.extends(self, shorter: Family<N>, piece: Piece<N>) -> Bool {
  @from == shorter.from
    and shorter.to == piece.path.from
    and @to == piece.path.to
    and (@to == shorter.to or (piece.times.first.value() == 1 and piece.times.growth.value() == 0))
    and @steps.first.value()
      == shorter.steps.first.value() + piece.times.first.value() * piece.path.steps.value()
    and @steps.growth.value()
      == shorter.steps.growth.value() + piece.times.growth.value() * piece.path.steps.value()
    and (every k: Number {
      if @rounds.includes(k.value) {
        shorter.rounds.includes(k.value) and piece.times.value(k.value) >= 1
      }
    })
    and every i in 0..counter_count {
      @effects[i].extends(shorter.effects[i], piece.path.effects[i], piece.times, @rounds)
    }
}

pub spec fn Family.is_ready(self, now: Snapshot, k: Int) -> Bool {
  now.line == @from and every i in 0..counter_count { @effects[i].allows(now.counters[i], k) }
}

pub spec fn Family.end(self, now: Snapshot, k: Int) -> Snapshot {
  now.moved(Snapshot {
    line: @to,
    counters: [
      @effects[0].change.value(k),
      @effects[1].change.value(k),
      @effects[2].change.value(k),
      @effects[3].change.value(k),
    ],
    steps: @steps.value(k),
  })
}

// Where the first `rounds` rounds end, if they all apply.
pub spec fn Family.end_of_all(self, now: Snapshot, rounds: Int) -> Snapshot {
  now.moved(Snapshot {
    line: @to,
    counters: [
      @effects[0].change.sum(rounds),
      @effects[1].change.sum(rounds),
      @effects[2].change.sum(rounds),
      @effects[3].change.sum(rounds),
    ],
    steps: @steps.sum(rounds),
  })
}

// Some total over its first `rounds` rounds doesn't fit in an Int.
pub spec fn Family.overflows_in(self, rounds: Int) -> Bool {
  overflows(@steps.sum(rounds)) or any i in 0..counter_count {
    change = @effects[i].change.sum(rounds)
    overflows(change) or @effects[i].needs.first.value() + change > Int.max_value()
  }
}

pub spec fn Family.runs(self, program: Program, least_steps: Int, now: Snapshot, k: Int) -> Bool {
  if @rounds.includes(k) and @is_ready(now, k) {
    @steps.value(k) >= least_steps and after(program, now, @steps.value(k)) == @end(now, k)
  } else {
    true
  }
}

// Wherever one of its paths applies, that gives what single steps of this program give.
pub spec fn Family.holds(self, program: Program, least_steps: Int) -> Bool {
  opaque

  every now: Snapshot {
    every k: Number { @runs(program, least_steps, now, k.value) }
  }
}

pub spec fn Slide.holds(self, program: Program) -> Bool {
  @round.holds(program, 1)
    and @round.from == @round.to
    and every i in 0..counter_count { @round.effects[i].is_closed(@ratio.value()) }
}

pub spec fn Slide.adds_up_to(self, all: Summary<N>, rounds: Int) -> Bool {
  @ratio.value() == 1
    and @round.rounds.includes(rounds - 1)
    and all.from == @round.from
    and all.to == @round.from
    and all.steps.value() == @round.steps.sum(rounds)
    and every i in 0..counter_count {
      all.effects[i].needs.value() == @round.effects[i].needs.first.value()
        and all.effects[i].is_exact == @round.effects[i].is_exact
        and all.effects[i].net() == @round.effects[i].change.sum(rounds)
    }
}

proof fn holds_at<N: Whole>(
  program: Program,
  family: Family<N>,
  least_steps: Int,
  now: Snapshot,
  k: Int,
) {
  require family.holds(program, least_steps)
  claim family.runs(program, least_steps, now, k)
}

// In round k, the value passes through `shorter`, and then through `effect` that many times.
spec fn LinearEffect.carries(
  self,
  shorter: LinearEffect<N>,
  effect: Effect<N>,
  times: Int,
  value: Int,
  k: Int,
) -> Bool {
  shorter.allows(value, k)
    and effect.allows(value + shorter.change.value(k))
    and effect.allows(value + shorter.change.value(k) + (times - 1) * effect.net())
    and @change.value(k) == shorter.change.value(k) + times * effect.net()
}

proof fn extended_runs<N: Whole>(
  program: Program,
  shorter: Family<N>,
  least_steps: Int,
  piece: Piece<N>,
  longer: Family<N>,
  now: Snapshot,
  k: Int,
) {
  require least_steps >= 0, shorter.holds(program, least_steps), piece.path.holds(program)
  require longer.extends(shorter, piece)
  claim longer.runs(program, 1, now, k)

  if not (longer.rounds.includes(k) and longer.is_ready(now, k)) { return }
  number = Number { value: k }
  prove shorter.rounds.includes(number.value) and piece.times.value(number.value) >= 1
  times = piece.times.value(k)
  effects = piece.path.effects
  prove every i in 0..counter_count {
    longer.effects[i].carries(shorter.effects[i], effects[i], times, now.counters[i], k)
  }

  holds_at(program, shorter, least_steps, now, k)
  summary.rounds_run(program, piece.path, shorter.end(now, k), times)
  mul_monotonic(1, piece.path.steps.value(), times)
  meaning.after_both(program, now, shorter.steps.value(k), times * piece.path.steps.value())
}

proof fn extended_holds<N: Whole>(
  program: Program,
  shorter: Family<N>,
  least_steps: Int,
  piece: Piece<N>,
  longer: Family<N>,
) {
  require least_steps >= 0, shorter.holds(program, least_steps), piece.path.holds(program)
  require longer.extends(shorter, piece)
  claim longer.holds(program, 1)

  prove every now: Snapshot {
    every k: Number { longer.runs(program, 1, now, k.value) }
  } by {
    extended_runs(program, shorter, least_steps, piece, longer, now, k.value)
  }
}

// Round k runs, and leaves the machine ready for the round that follows it.
proof fn next_round<N: Whole>(program: Program, slide: Slide<N>, now: Snapshot, k: Int) {
  require slide.holds(program), slide.round.rounds.includes(k), slide.round.is_ready(now, k)
  claim slide.round.steps.value(k) >= 1
  claim after(program, now, slide.round.steps.value(k)) == slide.round.end(now, k)
  claim slide.round.is_ready(slide.round.end(now, k), 1 + slide.ratio.value() * k)

  round = slide.round
  prove every i in 0..counter_count {
    round.effects[i].allows(round.end(now, k).counters[i], 1 + slide.ratio.value() * k)
  } by {
    meaning.never_negative(program, now, round.steps.value(k), i)
  }
}

pub proof fn first_rounds<N: Whole>(program: Program, slide: Slide<N>, now: Snapshot, rounds: Int) {
  require slide.holds(program), slide.ratio.value() == 1, slide.round.is_ready(now, 0)
  require rounds == 0 or slide.round.rounds.includes(rounds - 1)
  claim slide.round.steps.sum(rounds) >= rounds
  claim after(program, now, slide.round.steps.sum(rounds)) == slide.round.end_of_all(now, rounds)
  claim slide.round.is_ready(slide.round.end_of_all(now, rounds), rounds)
  decreases rounds

  if rounds == 0 { return }
  round = slide.round
  first_rounds(program, slide, now, rounds - 1)
  next_round(program, slide, round.end_of_all(now, rounds - 1), rounds - 1)
  meaning.after_both(program, now, round.steps.sum(rounds - 1), round.steps.value(rounds - 1))
}

pub proof fn total_holds<N: Whole>(
  program: Program,
  slide: Slide<N>,
  rounds: Int,
  all: Summary<N>,
) {
  require slide.holds(program), slide.adds_up_to(all, rounds)
  claim all.holds(program)

  least = Snapshot {
    line: all.from,
    counters: [
      all.effects[0].needs.value(),
      all.effects[1].needs.value(),
      all.effects[2].needs.value(),
      all.effects[3].needs.value(),
    ],
    steps: 0,
  }

  first_rounds(program, slide, least, rounds)
  prove every now: Snapshot {
    if all.applies(now) { after(program, now, all.steps.value()) == all.end(now, 1) }
  } by {
    first_rounds(program, slide, now, rounds)
  }
}

proof fn still_running<N: Whole>(
  program: Program,
  slide: Slide<N>,
  now: Snapshot,
  k: Int,
  steps: Int,
) {
  require slide.holds(program), slide.round.rounds is :forever, k >= 0, steps >= 0
  require slide.round.is_ready(now, k)
  claim is_running(program, after(program, now, steps))
  decreases steps

  next_round(program, slide, now, k)
  taken = slide.round.steps.value(k)
  if steps < taken {
    meaning.ran_until(program, now, steps, taken)
  } else {
    still_running(
      program,
      slide,
      slide.round.end(now, k),
      1 + slide.ratio.value() * k,
      steps - taken,
    )
    meaning.after_both(program, now, taken, steps - taken)
  }
}

pub proof fn slides_forever<N: Whole>(program: Program, slide: Slide<N>, now: Snapshot) {
  require slide.holds(program), slide.round.rounds is :forever, slide.round.is_ready(now, 0)
  claim never_stops(program, now)

  prove every n: Number { is_running(program, after(program, now, n.value)) } by {
    still_running(program, slide, now, 0, max(n.value, 0))
  }
}
