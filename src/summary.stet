// A summary says what a path through a program does, and when the machine is sure to follow it.
//
// One step has a summary, and so do two summaries in a row, and a summary that's repeated. So a
// path that contains whole loops is summarized in the same way as one that doesn't.
part proofs/summary

import ./checked
import ./machine { Count, Counters, Line, Program, State, counter_count }
import ./meaning { Number, Snapshot, after, is_running, never_stops, snapshot }

// How many rounds of a loop can run.
pub type Rounds = limited(Count) | forever

pub spec fn Rounds.includes(self, k: Int) -> Bool {
  match self {
    :limited(count) => 0 <= k < count
    :forever => 0 <= k
  }
}

pub fn Rounds.fewer(self, other: Rounds) -> Rounds {
  match (self, other) {
    (:limited(a), :limited(b)) => :limited(min(a, b))
    (:forever, _) => other
    (_, :forever) => self
  }
}

// What a path does to one counter: if it holds `needs`, the path leaves it holding `leaves`. Any
// surplus is carried along, unless `is_exact`, when a surplus would lead down another path.
pub data Effect { needs: Count = 0, leaves: Count = 0, is_exact: Bool = false }

pub fn Effect.change(self) -> Int { @leaves - @needs }

pub spec fn Effect.allows(self, value: Int) -> Bool {
  value == @needs or (value > @needs and not @is_exact)
}

pub fn Effect.admits(self, value: Int) -> Bool {
  claim result == @allows(value)

  if @is_exact { value == @needs } else { value >= @needs }
}

// Returns for how many rounds it admits a counter that starts at `value`, and moves by `drift` in
// each. If that's 2^63, it returns one fewer, as no run has the steps for more.
pub fn Effect.rounds_admitted(self, value: Int, drift: Int) -> Rounds {
  claim every k: Number {
    if result.includes(k.value) { @allows(value + k.value * drift) }
  }

  claim if result is :limited(count) and count < Int.max_value() {
    not @allows(value + count * drift)
  }

  if not @admits(value) { return :limited(0) }
  if @is_exact and drift != 0 { return :limited(1) }
  if drift >= 0 { return :forever }
  :limited((-((value - @needs) / drift)).saturating_add(1))
}

// Returns none if no value could pass through both.
fn Effect.then(self, next: Effect) -> Effect? {
  claim if succeeds and result is some(both) { both.joins(self, next) }

  is_exact = @is_exact or next.is_exact
  surplus = @leaves - next.needs
  if (surplus < 0 and @is_exact) or (surplus > 0 and next.is_exact) { return none }
  if surplus < 0 {
    return Effect { needs: checked.sum(@needs, -surplus), leaves: next.leaves, is_exact }
  }

  Effect { needs: @needs, leaves: checked.sum(next.leaves, surplus), is_exact }
}

// Returns none if no value could pass through it that many times.
fn Effect.repeated(self, rounds: Int) -> Effect? {
  require rounds >= 1
  claim if fails { @overflows_in(rounds) }
  claim if succeeds and result is some(all) { all.repeats(self, rounds) }

  later_change = checked.product(@change().abs(), rounds - 1)
  if @is_exact and later_change != 0 { return none }
  if @change() < 0 {
    return Effect { ..self, needs: checked.sum(@needs, later_change) }
  }

  Effect { ..self, leaves: checked.sum(@leaves, later_change) }
}

// If the machine is at line `from` and each effect admits its counter, then after `steps` steps
// it's at line `to`, with the counters that the effects leave.
pub data Summary { from: Line, to: Line, effects: [Effect; counter_count], steps: Count }

pub spec fn Summary.applies(self, now: Snapshot) -> Bool {
  now.line == @from and every i in 0..counter_count { @effects[i].allows(now.counters[i]) }
}

// Where that many rounds of it end, if they all apply.
pub spec fn Summary.end(self, now: Snapshot, rounds: Int) -> Snapshot {
  now.moved(Snapshot {
    line: @to,
    counters: [
      rounds * @effects[0].change(),
      rounds * @effects[1].change(),
      rounds * @effects[2].change(),
      rounds * @effects[3].change(),
    ],
    steps: rounds * @steps,
  })
}

// Wherever it applies, it gives what single steps of this program give.
pub spec fn Summary.holds(self, program: Program) -> Bool {
  opaque

  @steps >= 1 and every now: Snapshot {
    if @applies(now) { after(program, now, @steps) == @end(now, 1) }
  }
}

// Summarizes the step that the machine takes next.
pub fn Summary.of_step(program: Program, state: State) -> Summary {
  require state.line < program.size
  claim result.holds(program)

  (counter, effect, to) = match program[state.line] {
    :add(counter, amount, next) => (counter, Effect { leaves: amount }, next)
    :subtract(counter, _, if_zero) if state.counters[counter] == 0 =>
      (counter, Effect { is_exact: true }, if_zero)
    :subtract(counter, next, _) => (counter, Effect { needs: 1 }, next)
  }

  var effects = [Effect {}; counter_count]
  effects[counter] = effect
  Summary { from: state.line, to, effects, steps: 1 }
}

// Summarizes this path followed by the next. Returns none if no run could follow both.
pub fn Summary.then(self, next: Summary) -> Summary? {
  claim if succeeds and result is some(both) { both.joins(self, next) }

  if @to != next.from { return none }
  var effects = @effects
  for i in 0..counter_count { effects[i] = try @effects[i].then(next.effects[i]) }
  Summary { from: @from, to: next.to, effects, steps: checked.sum(@steps, next.steps) }
}

// Summarizes this path taken `rounds` times in a row. Returns none if no run could do that.
pub fn Summary.repeated(self, rounds: Int) -> Summary? {
  require rounds >= 1
  claim if fails { @overflows_in(rounds) }
  claim if succeeds and result is some(all) { all.repeats(self, rounds) }

  if rounds == 1 { return self }
  if @to != @from { return none }
  var effects = @effects
  for i in 0..counter_count { effects[i] = try @effects[i].repeated(rounds) }
  Summary { ..self, effects, steps: checked.product(@steps, rounds) }
}

// Returns how many times in a row the machine follows this loop, if it starts with these counters.
pub fn Summary.rounds_from(self, counters: Counters) -> Rounds {
  require @from == @to
  claim if result is :forever { @renews(counters) }
  claim every k: Number {
    if result.includes(k.value) { @admits_round(counters, k.value) }
  }

  var rounds = Rounds.forever
  for i, effect in @effects {
    rounds = rounds.fewer(effect.rounds_admitted(counters[i], effect.change()))
  }

  rounds
}

// Returns the state at the end of the path, or none if the machine wouldn't follow it from there.
pub fn Summary.applied(self, state: State) -> State? {
  claim if succeeds { (result is not none) == @applies(snapshot(state)) }
  claim if succeeds and result is some(end) { snapshot(end) == @end(snapshot(state), 1) }
  claim if fails { not @end(snapshot(state), 1).fits(Int.max_value()) }

  if state.line != @from { return none }
  var counters = state.counters
  for i, effect in @effects {
    if not effect.admits(state.counters[i]) { return none }
    counters[i] = checked.sum(state.counters[i], effect.change())
  }

  State { line: @to, counters, steps: checked.sum(state.steps, @steps) }
}
