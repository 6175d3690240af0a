// A summary says what a path through a program does, and when the machine is sure to follow it.
//
// One step has a summary, and so do two summaries in a row, and many rounds of one summary. So a
// path that contains whole loops is summarized in the same way as one that doesn't.
part proofs/summary

import ./checked { TooLarge }
import ./machine { Counters, Line, Program, State, counter_count, sum_within }
import ./meaning { Number, Snapshot, after, is_running, never_stops, snapshot }
import ./whole { Whole }

// How many rounds of a loop can run.
pub type Rounds<N: Whole = Int> = limited(N) | forever

pub spec fn Rounds.includes(self, k: Int) -> Bool {
  match self {
    :limited(count) => 0 <= k < count.value()
    :forever => 0 <= k
  }
}

pub fn Rounds.fewer(self, other: Rounds<N>) -> Rounds<N> {
  match (self, other) {
    (:limited(a), :limited(b)) => if b.is_below(a) { other } else { self }
    (:forever, _) => other
    (_, :forever) => self
  }
}

// What a path does to one counter: if it holds `needs`, the path leaves it holding `leaves`. Any
// surplus is carried along, unless `is_exact`, when a surplus would lead down another path.
pub data Effect<N: Whole = Int> {
  needs: N = N.from_int(0),
  leaves: N = N.from_int(0),
  is_exact: Bool = false,
} where not needs.is_negative(), not leaves.is_negative()

pub fn Effect.change(self) -> N {
  claim result.value() == @net()

  @leaves.difference(@needs)
}

pub spec fn Effect.net(self) -> Int { @leaves.value() - @needs.value() }

pub spec fn Effect.allows(self, value: Int) -> Bool {
  value == @needs.value() or (value > @needs.value() and not @is_exact)
}

pub fn Effect.admits(self, count: N) -> Bool {
  claim result == @allows(count.value())

  if @is_exact { count.equals(@needs) } else { not count.is_below(@needs) }
}

// Returns for how many rounds it admits a counter that starts at `start`, and moves by `drift` in
// each. If that's 2^63, an Int has one fewer, as no run that counts in Ints has the steps for more.
pub fn Effect.rounds_admitted(self, start: N, drift: N) -> Rounds<N> {
  claim every k: Number {
    if result.includes(k.value) { @allows(start.value() + k.value * drift.value()) }
  }

  claim if result is :limited(count) and not (N.is_narrow() and count.value() == Int.max_value()) {
    count.value() >= 0 and not @allows(start.value() + count.value() * drift.value())
  }

  if not @admits(start) { return :limited(N.from_int(0)) }
  if @is_exact and not drift.is_zero() { return :limited(N.from_int(1)) }
  if not drift.is_negative() { return :forever }
  surplus = start.difference(@needs)
  :limited(N.from_int(1).minus(surplus.over(drift)) catch TooLarge {} {
    N.from_int(Int.max_value())
  })
}

// Returns none if no value could pass through both.
fn Effect.then(self, next: Effect<N>) -> Effect<N>? {
  claim if succeeds and result is some(both) { both.joins(self, next) }

  is_exact = @is_exact or next.is_exact
  surplus = @leaves.difference(next.needs)
  if surplus.is_negative() {
    if @is_exact { return none }
    return Effect { needs: @needs.minus(surplus), leaves: next.leaves, is_exact }
  }

  if surplus.is_positive() and next.is_exact { return none }
  Effect { needs: @needs, leaves: next.leaves.plus(surplus), is_exact }
}

// Returns none if no value could pass through it that many times.
fn Effect.for_rounds(self, rounds: N) -> Effect<N>? {
  require rounds.is_positive()
  claim if fails { N.is_narrow() and @overflows_in(rounds.value()) }
  claim if succeeds and result is some(all) { all.is_rounds_of(self, rounds.value()) }

  later_change = @change().times(rounds.difference(N.from_int(1)))
  if @is_exact and not later_change.is_zero() { return none }
  if later_change.is_negative() { return Effect { ..self, needs: @needs.minus(later_change) } }
  Effect { ..self, leaves: @leaves.plus(later_change) }
}

// If the machine is at line `from` and each effect admits its counter, then after `steps` steps
// it's at line `to`, with the counters that the effects leave.
pub data Summary<N: Whole = Int> {
  from: Line,
  to: Line,
  effects: [Effect<N>; counter_count],
  steps: N,
} where not steps.is_negative()

pub spec fn Summary.applies(self, now: Snapshot) -> Bool {
  now.line == @from and every i in 0..counter_count { @effects[i].allows(now.counters[i]) }
}

// Where that many rounds of it end, if they all apply.
pub spec fn Summary.end(self, now: Snapshot, rounds: Int) -> Snapshot {
  now.moved(Snapshot {
    line: @to,
    counters: [
      rounds * @effects[0].net(),
      rounds * @effects[1].net(),
      rounds * @effects[2].net(),
      rounds * @effects[3].net(),
    ],
    steps: rounds * @steps.value(),
  })
}

// Wherever it applies, it gives what single steps of this program give.
pub spec fn Summary.holds(self, program: Program) -> Bool {
  opaque

  @steps.value() >= 1 and every now: Snapshot {
    if @applies(now) { after(program, now, @steps.value()) == @end(now, 1) }
  }
}

// Summarizes the step that the machine takes next.
pub fn Summary.of_step(program: Program, state: State<N>) -> Summary<N> {
  require state.line < program.size
  claim result.holds(program)

  (counter, effect, to) = match program[state.line] {
    :add(counter, amount, next) => (counter, Effect { leaves: N.from_int(amount) }, next)
    :subtract(counter, _, if_zero) if state.counters[counter].is_zero() =>
      (counter, Effect<N> { is_exact: true }, if_zero)
    :subtract(counter, next, _) => (counter, Effect { needs: N.from_int(1) }, next)
  }

  var effects = [Effect<N> {}; counter_count]
  effects[counter] = effect
  Summary { from: state.line, to, effects, steps: N.from_int(1) }
}

// Summarizes this path followed by the next. Returns none if no run could follow both.
pub fn Summary.then(self, next: Summary<N>) -> Summary<N>? {
  claim if succeeds and result is some(both) { both.joins(self, next) }

  if @to != next.from { return none }
  var effects = copy @effects
  for i in 0..counter_count { effects[i] = try @effects[i].then(next.effects[i]) }
  Summary { from: @from, to: next.to, effects, steps: @steps.plus(next.steps) }
}

// Summarizes this path taken `rounds` times in a row. Returns none if no run could do that.
pub fn Summary.for_rounds(self, rounds: N) -> Summary<N>? {
  require rounds.is_positive()
  claim if fails { N.is_narrow() and @overflows_in(rounds.value()) }
  claim if succeeds and result is some(all) { all.is_rounds_of(self, rounds.value()) }

  if rounds.equals(N.from_int(1)) { return self }
  if @to != @from { return none }
  var effects = @effects
  for i in 0..counter_count { effects[i] = try @effects[i].for_rounds(rounds) }
  Summary { ..self, effects, steps: @steps.times(rounds) }
}

// Returns how many times in a row the machine follows this loop, if it starts with these counters.
pub fn Summary.rounds_from(self, counters: Counters<N>) -> Rounds<N> {
  require @from == @to
  claim if result is :forever { @renews(counters) }
  claim every k: Number {
    if result.includes(k.value) { @admits_round(counters, k.value) }
  }

  var rounds: Rounds<N> = :forever
  for i, effect in @effects {
    rounds = rounds.fewer(effect.rounds_admitted(counters[i], effect.change()))
  }

  rounds
}

// Returns the state at the end of the path, or none if the machine wouldn't follow it from there.
// It fails if that state has a number above `limit`.
pub fn Summary.applied(self, state: State<N>, limit: N) -> State<N>? {
  claim if succeeds { (result is not none) == @applies(snapshot(state)) }
  claim if succeeds and result is some(end) {
    snapshot(end) == @end(snapshot(state), 1) and snapshot(end).fits(limit.value())
  }

  claim if fails { not @end(snapshot(state), 1).fits(limit.value()) }

  if state.line != @from { return none }
  var counters = state.counters
  for i, effect in @effects {
    if not effect.admits(state.counters[i]) { return none }
    counters[i] = sum_within(state.counters[i], effect.change(), limit)
  }

  State { line: @to, counters, steps: sum_within(state.steps, @steps, limit) }
}
