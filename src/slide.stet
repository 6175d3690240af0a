// A summary of a loop whose inner loops get longer or shorter by the same amount in each round.
//
// Number the rounds k = 0, 1, 2 and so on. Every quantity in round k is taken to be a straight line
// in k. Then so is each condition that the round has to meet, and a division says how many rounds
// meet it. Nothing is taken on trust: a wrong guess about the lines only gives fewer rounds.
//
// A loop that multiplies its counters visits only some of the points on those lines: round k leads
// to round 1 + ratio * k. If the conditions hold all along the lines, that loop is endless too.
import ./checked
import ./machine { Amount, Line, counter_count }
import ./summary { Effect, Rounds, Summary }

// A quantity that's `first + k * growth` in round k.
pub data Linear { first: Int = 0, growth: Int = 0 }

pub fn Linear.at(self, k: Int) -> Int { checked.sum(@first, checked.product(k, @growth)) }

fn Linear.plus(self, other: Linear) -> Linear {
  Linear { first: checked.sum(@first, other.first), growth: checked.sum(@growth, other.growth) }
}

fn Linear.times(self, factor: Int) -> Linear {
  Linear { first: checked.product(@first, factor), growth: checked.product(@growth, factor) }
}

// Adds up its values in the first `rounds` rounds.
fn Linear.total(self, rounds: Int) -> Int {
  require rounds >= 1

  ends = i128(@first) + @at(rounds - 1)
  Int.of(ends * rounds / 2) else fail checked.TooLarge {}
}

fn Linear.rounds_in(self, effect: Effect) -> Rounds { effect.rounds_admitted(@first, @growth) }

// One piece of a round, which is a step or an inner loop that's repeated `times` times.
pub data Piece { path: Summary, times: Linear }

// What a round does to one counter. As in an Effect, a surplus is carried along unless `is_exact`.
pub data Lane { needs: Linear, is_exact: Bool = false, change: Linear = Linear {} }

// Extends a lane by a piece, and returns for how many rounds the piece admits the counter. The
// counter moves steadily within the piece, so it's enough to test its first and last repeats.
fn Lane.extend(edit self, effect: Effect, times: Linear) -> Rounds {
  at_first = @needs.plus(@change)
  at_last = at_first.plus(times.plus(Linear { first: -1 }).times(effect.change()))
  @change = @change.plus(times.times(effect.change()))
  @is_exact = @is_exact or effect.is_exact
  at_first.rounds_in(effect).fewer(at_last.rounds_in(effect))
}

// Returns true if each round leaves the counter ready for the next. That's so if it moves in step
// with what's needed, or if nothing is needed of it and it's only ever added to.
fn Lane.closes(self, ratio: Amount) -> Bool {
  if @needs == Linear {} and not @is_exact { return true }
  drift = @needs.growth
  @change.first == drift and @change.growth == i128(ratio - 1) * drift
}

// For each k below `rounds`: if the machine is at `line` and each counter has what its lane needs
// in round k, then it's back there after that round's `steps`, with what round 1 + ratio * k needs.
pub type Slide {
  pub readonly line: Line,
  pub readonly lanes: [Lane; counter_count],
  pub readonly steps: Linear,
  pub readonly rounds: Rounds,
  pub readonly ratio: Amount,
}

// Follows the pieces from counters that have what's needed, for all rounds at once. Returns none if
// they don't make a loop, or if one round doesn't lead into the next.
pub fn Slide.verify(pieces: [Piece], needs: [Linear; counter_count], ratio: Amount = 1) -> Slide? {
  line = (try pieces.first()).path.from
  var lanes = [Lane { needs: Linear {} }; counter_count]
  for i in 0..counter_count { lanes[i].needs = needs[i] }

  var at = line, steps = Linear {}, rounds = Rounds.forever
  for piece in pieces {
    if piece.path.from != at { return none }
    if piece.path.to != at and piece.times != Linear { first: 1 } { return none }
    at = piece.path.to
    steps = steps.plus(piece.times.times(piece.path.steps))
    rounds = rounds.fewer(piece.times.rounds_in(Effect { needs: 1 }))
    for i in 0..counter_count {
      rounds = rounds.fewer(lanes[i].extend(piece.path.effects[i], piece.times))
    }
  }

  if at != line or not lanes.all(lane => lane.closes(ratio)) { return none }
  Slide { line, lanes, steps, rounds, ratio }
}

// Summarizes its first `rounds` rounds as one path.
pub fn Slide.summary(self, rounds: Int) -> Summary {
  require @ratio == 1, rounds >= 1, @rounds.fewer(:limited(rounds)) == :limited(rounds)

  var effects = [Effect {}; counter_count]
  for i, lane in @lanes {
    leaves = checked.sum(lane.needs.first, lane.change.total(rounds))
    effects[i] = Effect { needs: lane.needs.first, leaves, is_exact: lane.is_exact }
  }

  Summary { from: @line, to: @line, effects, steps: @steps.total(rounds) }
}
