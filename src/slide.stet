// A summary of a loop whose inner loops get longer or shorter by the same amount in each round.
//
// Number the rounds k = 0, 1, 2 and so on. Every quantity in round k is taken to be a straight line
// in k. Then so is each condition that the round has to meet, and a division says how many rounds
// meet it. Nothing is taken on trust: a wrong guess about the lines only gives fewer rounds.
//
// A loop that multiplies its counters visits only some of the points on those lines: round k leads
// to round 1 + ratio * k. If the conditions hold all along the lines, that loop is endless too.
part proofs/slide

import ./checked
import ./machine { Amount, Count, Line, Program, State, counter_count }
import ./meaning { Number, Snapshot, after, is_running, never_stops, snapshot }
import ./summary { Effect, Rounds, Summary }

// A quantity that's `first + k * growth` in round k.
pub data Linear { first: Int = 0, growth: Int = 0 }

pub fn Linear.at(self, k: Int) -> Int { checked.sum(@first, checked.product(k, @growth)) }

fn Linear.plus(self, other: Linear) -> Linear {
  Linear { first: checked.sum(@first, other.first), growth: checked.sum(@growth, other.growth) }
}

fn Linear.times(self, factor: Int) -> Linear {
  Linear { first: checked.product(@first, factor), growth: checked.product(@growth, factor) }
}

// Adds up its values in the first `rounds` rounds.
fn Linear.total(self, rounds: Int) -> Int {
  require rounds >= 1
  claim if succeeds { result == @sum(rounds) } else { overflows(@sum(rounds)) }

  ends = 2 * i128(@first) + i128(rounds - 1) * @growth
  twice = ends.checked_mul(rounds) else fail checked.TooLarge {}
  Int.of(twice / 2) else fail checked.TooLarge {}
}

fn Linear.rounds_in(self, effect: Effect) -> Rounds {
  claim every k: Number {
    if result.includes(k.value) { effect.allows(@value(k.value)) }
  }

  effect.rounds_admitted(@first, @growth)
}

// One piece of a round, which is a step or an inner loop that's repeated `times` times.
pub data Piece { path: Summary, times: Linear }

// What a round does to one counter. As in an Effect, a surplus is carried along unless `is_exact`.
pub data Lane { needs: Linear, is_exact: Bool = false, change: Linear = Linear {} }

// Extends a lane by a piece, and also returns for how many rounds the piece admits the counter. The
// counter moves steadily within the piece, so it's enough to test its first and last repeats.
fn Lane.then(self, effect: Effect, times: Linear) -> (Lane, Rounds) {
  claim if succeeds { result.0.extends(self, effect, times, result.1) }

  at_first = @needs.plus(@change)
  at_last = at_first.plus(times.plus(Linear { first: -1 }).times(effect.change()))
  change = @change.plus(times.times(effect.change()))
  longer = Lane { needs: @needs, is_exact: @is_exact or effect.is_exact, change }
  (longer, at_first.rounds_in(effect).fewer(at_last.rounds_in(effect)))
}

// Returns true if each round leaves the counter ready for the next. That's so if it moves in step
// with what's needed, or if nothing is needed of it.
fn Lane.closes(self, ratio: Amount) -> Bool {
  claim result == @is_closed(ratio)

  if @needs == Linear {} and not @is_exact { return true }
  drift = @needs.growth
  @change.first == drift and @change.growth == i128(ratio - 1) * drift
}

// A path for each k below `rounds`. If the machine is at line `from`, and each counter has what its
// lane needs for that k, then after `steps` steps it's at line `to`, with the lanes' changes made.
pub data Family {
  from: Line,
  to: Line,
  lanes: [Lane; counter_count],
  steps: Linear = Linear {},
  rounds: Rounds = :forever,
}

// Returns none if the piece doesn't start where the paths end, or is repeated and isn't a loop.
fn Family.then(self, piece: Piece) -> Family? {
  claim if succeeds and result is some(longer) { longer.extends(self, piece) }

  if piece.path.from != @to { return none }
  if piece.path.to != @to and piece.times != Linear { first: 1 } { return none }
  var lanes = @lanes, rounds = @rounds.fewer(piece.times.rounds_in(Effect { needs: 1 }))
  for i in 0..counter_count {
    (lane, admitted) = @lanes[i].then(piece.path.effects[i], piece.times)
    lanes[i] = lane
    rounds = rounds.fewer(admitted)
  }

  steps = @steps.plus(piece.times.times(piece.path.steps))
  Family { from: @from, to: piece.path.to, lanes, steps, rounds }
}

// A family of rounds, in which round k leaves what round 1 + ratio * k needs.
pub data Slide { round: Family, ratio: Amount }

// Follows the pieces from counters that have what's needed, for all rounds at once. Returns none if
// they don't make a loop, or if one round doesn't lead into the next.
pub fn Slide.verify(
  program: ProofOnly<Program>,
  pieces: [Piece],
  needs: [Linear; counter_count],
  ratio: Amount = 1,
) -> Slide? {
  proved require every piece in pieces { piece.path.holds(program) }
  claim if succeeds and result is some(found) { found.holds(program) and found.ratio == ratio }

  line = (try pieces.first()).path.from
  var lanes = [Lane { needs: Linear {} }; counter_count]
  for i in 0..counter_count { lanes[i].needs = needs[i] }

  var round = Family { from: line, to: line, lanes }
  for index, piece in pieces {
    // The pieces so far hold in every round that's left, and take a step once there are any.
    invariant round.holds(program, min(index, 1))

    longer = try round.then(piece)
    proof extended_holds(program, round, min(index, 1), piece, longer)
    round = longer
  }

  if round.to != round.from or not round.lanes.all(lane => lane.closes(ratio)) { return none }
  Slide { round, ratio }
}

// Summarizes its first `rounds` rounds as one path.
pub fn Slide.summary(self, rounds: Int) -> Summary {
  require @ratio == 1, rounds >= 1, @round.rounds.fewer(:limited(rounds)) == :limited(rounds)
  claim if succeeds { @adds_up_to(result, rounds) } else { @round.overflows_in(rounds) }

  var effects = [Effect {}; counter_count]
  for i in 0..counter_count {
    lane = @round.lanes[i]
    needs = as_count(lane.needs.first)
    leaves = as_count(checked.sum(needs, lane.change.total(rounds)))
    effects[i] = Effect { needs, leaves, is_exact: lane.is_exact }
  }

  Summary {
    from: @round.from,
    to: @round.from,
    effects,
    steps: as_count(@round.steps.total(rounds)),
  }
}

fn as_count(n: Int) -> Count {
  Count.of(n) else panic("no run has a negative counter or step count")
}

// Returns true if its round 0 applies to this state.
pub fn Slide.starts_at(self, state: State) -> Bool {
  claim result == @round.is_ready(snapshot(state), 0)

  for i, lane in @round.lanes {
    value = state.counters[i]
    if value < lane.needs.first or (lane.is_exact and value > lane.needs.first) { return false }
  }

  state.line == @round.from
}
