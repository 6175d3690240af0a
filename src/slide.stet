// A summary of a loop whose inner loops get longer or shorter by the same amount in each round.
//
// Number the rounds k = 0, 1, 2 and so on. Every quantity in round k is taken to be a straight line
// in k. Then so is each condition that the round has to meet, and a division says how many rounds
// meet it. Nothing is taken on trust: a wrong guess about the lines only gives fewer rounds.
//
// A loop that multiplies its counters visits only some of the points on those lines: round k leads
// to round 1 + ratio * k. If the conditions hold all along the lines, that loop is endless too.
part proofs/slide

import ./checked { TooLarge }
import ./machine { Line, Program, State, counter_count }
import ./meaning { Number, Snapshot, after, is_running, never_stops, snapshot }
import ./summary { Effect, Rounds, Summary }
import ./whole { Whole, overflows }

// A quantity that's `first + k * growth` in round k.
pub data Linear<N: Whole = Int> { first: N = N.from_int(0), growth: N = N.from_int(0) }

pub fn Linear.at(self, k: N) -> N { @first.plus(k.times(@growth)) }

pub fn Linear.is_always(self, n: Int) -> Bool { @first.equals(N.from_int(n)) and @growth.is_zero() }

fn Linear.plus(self, other: Linear<N>) -> Linear<N> {
  Linear { first: @first.plus(other.first), growth: @growth.plus(other.growth) }
}

fn Linear.times(self, factor: N) -> Linear<N> {
  Linear { first: @first.times(factor), growth: @growth.times(factor) }
}

// Adds up its values in the first `rounds` rounds.
fn Linear.total(self, rounds: N) -> N {
  require rounds.is_positive()

  spec sum = @sum(rounds.value())
  claim if succeeds { result.value() == sum } else { N.is_narrow() and overflows(sum) }

  @first.series(@growth, rounds)
}

fn Linear.rounds_in(self, effect: Effect<N>) -> Rounds<N> {
  claim every k: Number {
    if result.includes(k.value) { effect.allows(@value(k.value)) }
  }

  effect.rounds_admitted(@first, @growth)
}

// One piece of a round, which is a step or an inner loop that runs `times` times.
pub data Piece<N: Whole = Int> { path: Summary<N>, times: Linear<N> }

// What round k does to one counter. As in an Effect, a surplus is carried along unless `is_exact`.
pub data LinearEffect<N: Whole = Int> {
  needs: Linear<N>,
  is_exact: Bool = false,
  change: Linear<N> = Linear {},
}

// Extends it by a piece, and also returns for how many rounds the piece admits the counter. The
// counter moves steadily within the piece, so it's enough to test its first pass and its last.
fn LinearEffect.then(self, effect: Effect<N>, times: Linear<N>) -> (LinearEffect<N>, Rounds<N>) {
  claim if succeeds { result.0.extends(self, effect, times, result.1) }

  at_first = @needs.plus(@change)
  at_last = at_first.plus(times.plus(Linear { first: N.from_int(-1) }).times(effect.change()))
  change = @change.plus(times.times(effect.change()))
  longer = LinearEffect { needs: @needs, is_exact: @is_exact or effect.is_exact, change }
  (longer, at_first.rounds_in(effect).fewer(at_last.rounds_in(effect)))
}

// Returns true if each round leaves the counter ready for the next. That's so if it moves in step
// with what's needed, or if nothing is needed of it.
fn LinearEffect.closes(self, ratio: N) -> Bool {
  require ratio.is_positive()
  claim result == @is_closed(ratio.value())

  if @needs.is_always(0) and not @is_exact { return true }
  drift = @needs.growth
  growth = ratio.difference(N.from_int(1)).times(drift) catch TooLarge {} { return false }
  @change.first.equals(drift) and @change.growth.equals(growth)
}

// A path for each k below `rounds`. If the machine is at line `from`, and each counter has what its
// effect needs for that k, then after `steps` steps it's at line `to`, with their changes made.
pub data Family<N: Whole = Int> {
  from: Line,
  to: Line,
  effects: [LinearEffect<N>; counter_count],
  steps: Linear<N> = Linear {},
  rounds: Rounds<N> = :forever,
}

// Returns none if the piece doesn't start where the paths end, or runs again and isn't a loop.
fn Family.then(self, piece: Piece<N>) -> Family<N>? {
  claim if succeeds and result is some(longer) { longer.extends(self, piece) }

  if piece.path.from != @to { return none }
  if piece.path.to != @to and not piece.times.is_always(1) { return none }
  var effects = @effects
  var rounds = @rounds.fewer(piece.times.rounds_in(Effect { needs: N.from_int(1) }))
  for i in 0..counter_count {
    (longer, admitted) = @effects[i].then(piece.path.effects[i], piece.times)
    effects[i] = longer
    rounds = rounds.fewer(admitted)
  }

  steps = @steps.plus(piece.times.times(piece.path.steps))
  Family { from: @from, to: piece.path.to, effects, steps, rounds }
}

// A family of rounds, in which round k leaves what round 1 + ratio * k needs.
pub data Slide<N: Whole = Int> { round: Family<N>, ratio: N } where ratio.is_positive()

// Follows the pieces from counters that have what's needed, for all rounds at once. Returns none if
// they don't make a loop, or if one round doesn't lead into the next.
pub fn Slide.verify(
  program: ProofOnly<Program>,
  pieces: [Piece<N>],
  needs: [Linear<N>; counter_count],
  ratio: N = N.from_int(1),
) -> Slide<N>? {
  require ratio.is_positive()
  proved require every piece in pieces { piece.path.holds(program) }
  claim if succeeds and result is some(found) {
    found.holds(program) and found.ratio.value() == ratio.value()
  }

  line = (try pieces.first()).path.from
  var effects = [LinearEffect<N> { needs: Linear {} }; counter_count]
  for i in 0..counter_count { effects[i].needs = needs[i] }

  var round = Family { from: line, to: line, effects }
  for index, piece in pieces {
    // The pieces so far hold in every round that's left, and take a step once there are any.
    invariant round.holds(program, min(index, 1))

    longer = try round.then(piece)
    proof extended_holds(program, round, min(index, 1), piece, longer)
    round = longer
  }

  if round.to != round.from or not round.effects.all(effect => effect.closes(ratio)) { return none }
  Slide { round, ratio }
}

// Summarizes its first `rounds` rounds as one path.
pub fn Slide.summary(self, rounds: N) -> Summary<N> {
  proved require @ratio.value() == 1, @round.rounds.includes(rounds.value() - 1)
  claim if succeeds {
    @adds_up_to(result, rounds.value())
  } else {
    N.is_narrow() and @round.overflows_in(rounds.value())
  }

  var effects = [Effect<N> {}; counter_count]
  for i in 0..counter_count {
    linear = @round.effects[i]
    needs = as_count(linear.needs.first)
    leaves = as_count(needs.plus(linear.change.total(rounds)))
    effects[i] = Effect { needs, leaves, is_exact: linear.is_exact }
  }

  Summary {
    from: @round.from,
    to: @round.from,
    effects,
    steps: as_count(@round.steps.total(rounds)),
  }
}

fn as_count<N: Whole>(take n: N) -> N {
  if n.is_negative() { panic("no run has a negative counter or step count") }
  n
}

// Returns true if its round 0 applies to this state.
pub fn Slide.starts_at(self, state: State<N>) -> Bool {
  claim result == @round.is_ready(snapshot(state), 0)

  for i, effect in @round.effects {
    value = state.counters[i]
    needs = effect.needs.first
    if value.is_below(needs) or (effect.is_exact and needs.is_below(value)) { return false }
  }

  state.line == @round.from
}
