// Why a slide that was verified gives what single steps give.
part of slide

pub spec fn Linear.value(self, k: Int) -> Int { @first + k * @growth }

pub spec fn Linear.sum(self, rounds: Int) -> Int {
  claim if rounds >= 0 { 2 * result == rounds * (@first + @value(rounds - 1)) }

  if rounds <= 0 { 0 } else { @sum(rounds - 1) + @value(rounds - 1) }
}

pub spec fn Lane.allows(self, value: Int, k: Int) -> Bool {
  value == @needs.value(k) or (value > @needs.value(k) and not @is_exact)
}

pub spec fn Lane.is_closed(self, ratio: Int) -> Bool {
  (@needs.first == 0 and @needs.growth == 0 and not @is_exact)
    or (@change.first == @needs.growth and @change.growth == (ratio - 1) * @needs.growth)
}

// In round k, the effect allows what the lane brings to its first repeat and to its last.
spec fn Lane.feeds(self, effect: Effect, times: Linear, k: Int) -> Bool {
  value = @needs.value(k) + @change.value(k)
  effect.allows(value) and effect.allows(value + (times.value(k) - 1) * effect.change())
}

spec fn Lane.extends(self, shorter: Lane, effect: Effect, times: Linear, rounds: Rounds) -> Bool {
  @needs == shorter.needs
    and @is_exact == (shorter.is_exact or effect.is_exact)
    and @change.first == shorter.change.first + times.first * effect.change()
    and @change.growth == shorter.change.growth + times.growth * effect.change()
    and every k: Number {
      if rounds.includes(k.value) { shorter.feeds(effect, times, k.value) }
    }
}

spec fn Family.extends(self, shorter: Family, piece: Piece) -> Bool {
  @from == shorter.from
    and shorter.to == piece.path.from
    and @to == piece.path.to
    and (@to == shorter.to or (piece.times.first == 1 and piece.times.growth == 0))
    and @steps.first == shorter.steps.first + piece.times.first * piece.path.steps
    and @steps.growth == shorter.steps.growth + piece.times.growth * piece.path.steps
    and (every k: Number {
      if @rounds.includes(k.value) {
        shorter.rounds.includes(k.value) and piece.times.value(k.value) >= 1
      }
    })
    and every i in 0..counter_count {
      @lanes[i].extends(shorter.lanes[i], piece.path.effects[i], piece.times, @rounds)
    }
}

pub spec fn Family.is_ready(self, now: Snapshot, k: Int) -> Bool {
  now.line == @from and every i in 0..counter_count { @lanes[i].allows(now.counters[i], k) }
}

pub spec fn Family.end(self, now: Snapshot, k: Int) -> Snapshot {
  now.moved(Snapshot {
    line: @to,
    counters: [
      @lanes[0].change.value(k),
      @lanes[1].change.value(k),
      @lanes[2].change.value(k),
      @lanes[3].change.value(k),
    ],
    steps: @steps.value(k),
  })
}

// Where the first `rounds` rounds end, if they all apply.
pub spec fn Family.end_of_all(self, now: Snapshot, rounds: Int) -> Snapshot {
  now.moved(Snapshot {
    line: @to,
    counters: [
      @lanes[0].change.sum(rounds),
      @lanes[1].change.sum(rounds),
      @lanes[2].change.sum(rounds),
      @lanes[3].change.sum(rounds),
    ],
    steps: @steps.sum(rounds),
  })
}

spec fn overflows(n: Int) -> Bool { n < Int.min_value() or n > Int.max_value() }

// Some total over its first `rounds` rounds doesn't fit in an Int.
pub spec fn Family.overflows_in(self, rounds: Int) -> Bool {
  overflows(@steps.sum(rounds)) or any i in 0..counter_count {
    change = @lanes[i].change.sum(rounds)
    overflows(change) or @lanes[i].needs.first + change > Int.max_value()
  }
}

pub spec fn Family.runs(self, program: Program, least_steps: Int, now: Snapshot, k: Int) -> Bool {
  if @rounds.includes(k) and @is_ready(now, k) {
    @steps.value(k) >= least_steps and after(program, now, @steps.value(k)) == @end(now, k)
  } else {
    true
  }
}

// Wherever one of its paths applies, that gives what single steps of this program give.
pub spec fn Family.holds(self, program: Program, least_steps: Int) -> Bool {
  opaque

  every now: Snapshot {
    every k: Number { @runs(program, least_steps, now, k.value) }
  }
}

pub spec fn Slide.holds(self, program: Program) -> Bool {
  @round.holds(program, 1)
    and @round.from == @round.to
    and every i in 0..counter_count { @round.lanes[i].is_closed(@ratio) }
}

pub spec fn Slide.adds_up_to(self, all: Summary, rounds: Int) -> Bool {
  @ratio == 1
    and @round.rounds.includes(rounds - 1)
    and all.from == @round.from
    and all.to == @round.from
    and all.steps == @round.steps.sum(rounds)
    and every i in 0..counter_count {
      all.effects[i].needs == @round.lanes[i].needs.first
        and all.effects[i].is_exact == @round.lanes[i].is_exact
        and all.effects[i].change() == @round.lanes[i].change.sum(rounds)
    }
}

proof fn holds_at(program: Program, family: Family, least_steps: Int, now: Snapshot, k: Int) {
  require family.holds(program, least_steps)
  claim family.runs(program, least_steps, now, k)
}

// In round k, the value passes through the shorter lane, and then through each repeat of the
// effect.
spec fn Lane.carries(self, shorter: Lane, effect: Effect, times: Int, value: Int, k: Int) -> Bool {
  shorter.allows(value, k)
    and effect.allows(value + shorter.change.value(k))
    and effect.allows(value + shorter.change.value(k) + (times - 1) * effect.change())
    and @change.value(k) == shorter.change.value(k) + times * effect.change()
}

proof fn extended_runs(
  program: Program,
  shorter: Family,
  least_steps: Int,
  piece: Piece,
  longer: Family,
  now: Snapshot,
  k: Int,
) {
  require least_steps >= 0, shorter.holds(program, least_steps), piece.path.holds(program)
  require longer.extends(shorter, piece)
  claim longer.runs(program, 1, now, k)

  if not (longer.rounds.includes(k) and longer.is_ready(now, k)) { return }
  number = Number { value: k }
  prove shorter.rounds.includes(number.value) and piece.times.value(number.value) >= 1
  times = piece.times.value(k)
  effects = piece.path.effects
  prove every i in 0..counter_count {
    longer.lanes[i].carries(shorter.lanes[i], effects[i], times, now.counters[i], k)
  }

  holds_at(program, shorter, least_steps, now, k)
  summary.rounds_run(program, piece.path, shorter.end(now, k), times)
  mul_monotonic(1, piece.path.steps, times)
  meaning.after_both(program, now, shorter.steps.value(k), times * piece.path.steps)
}

proof fn extended_holds(
  program: Program,
  shorter: Family,
  least_steps: Int,
  piece: Piece,
  longer: Family,
) {
  require least_steps >= 0, shorter.holds(program, least_steps), piece.path.holds(program)
  require longer.extends(shorter, piece)
  claim longer.holds(program, 1)

  prove every now: Snapshot {
    every k: Number { longer.runs(program, 1, now, k.value) }
  } by {
    extended_runs(program, shorter, least_steps, piece, longer, now, k.value)
  }
}

// Round k runs, and leaves the machine ready for the round that follows it.
proof fn next_round(program: Program, slide: Slide, now: Snapshot, k: Int) {
  require slide.holds(program), slide.round.rounds.includes(k), slide.round.is_ready(now, k)
  claim slide.round.steps.value(k) >= 1
  claim after(program, now, slide.round.steps.value(k)) == slide.round.end(now, k)
  claim slide.round.is_ready(slide.round.end(now, k), 1 + slide.ratio * k)

  round = slide.round
  prove every i in 0..counter_count {
    round.lanes[i].allows(round.end(now, k).counters[i], 1 + slide.ratio * k)
  } by {
    meaning.never_negative(program, now, round.steps.value(k), i)
  }
}

pub proof fn first_rounds(program: Program, slide: Slide, now: Snapshot, rounds: Int) {
  require slide.holds(program), slide.ratio == 1, slide.round.is_ready(now, 0)
  require rounds == 0 or slide.round.rounds.includes(rounds - 1)
  claim slide.round.steps.sum(rounds) >= rounds
  claim after(program, now, slide.round.steps.sum(rounds)) == slide.round.end_of_all(now, rounds)
  claim slide.round.is_ready(slide.round.end_of_all(now, rounds), rounds)
  decreases rounds

  if rounds == 0 { return }
  round = slide.round
  first_rounds(program, slide, now, rounds - 1)
  next_round(program, slide, round.end_of_all(now, rounds - 1), rounds - 1)
  meaning.after_both(program, now, round.steps.sum(rounds - 1), round.steps.value(rounds - 1))
}

pub proof fn total_holds(program: Program, slide: Slide, rounds: Int, all: Summary) {
  require slide.holds(program), slide.adds_up_to(all, rounds)
  claim all.holds(program)

  least = Snapshot {
    line: all.from,
    counters: [
      all.effects[0].needs,
      all.effects[1].needs,
      all.effects[2].needs,
      all.effects[3].needs,
    ],
    steps: 0,
  }

  first_rounds(program, slide, least, rounds)
  prove every now: Snapshot {
    if all.applies(now) { after(program, now, all.steps) == all.end(now, 1) }
  } by {
    first_rounds(program, slide, now, rounds)
  }
}

proof fn still_running(program: Program, slide: Slide, now: Snapshot, k: Int, steps: Int) {
  require slide.holds(program), slide.round.rounds is :forever, k >= 0, steps >= 0
  require slide.round.is_ready(now, k)
  claim is_running(program, after(program, now, steps))
  decreases steps

  next_round(program, slide, now, k)
  taken = slide.round.steps.value(k)
  if steps < taken {
    meaning.ran_until(program, now, steps, taken)
  } else {
    still_running(program, slide, slide.round.end(now, k), 1 + slide.ratio * k, steps - taken)
    meaning.after_both(program, now, taken, steps - taken)
  }
}

pub proof fn slides_forever(program: Program, slide: Slide, now: Snapshot) {
  require slide.holds(program), slide.round.rounds is :forever, slide.round.is_ready(now, 0)
  claim never_stops(program, now)

  prove every n: Number { is_running(program, after(program, now, n.value)) } by {
    still_running(program, slide, now, 0, max(n.value, 0))
  }
}
