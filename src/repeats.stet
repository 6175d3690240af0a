// Finds whether single steps bring a run back to a state that it has been in, which here is a line
// and the four counters. It keeps no list of states, so a round can have any length.
//
// A run that repeats within its budget is on its round after that many steps. So the way back to
// that one state gives the length of the round. Two runs that far apart then meet where it begins.
part proofs/repeats

import ./checked { TooLarge }
import ./machine { Amount, Count, Counters, Line, Program, State, counter_count }
import ./meaning {
  Number, Snapshot, after, comes_back, fits_for, is_reached, is_running, never_stops,
  repeats_within, snapshot, start,
}
import ./whole { Whole }

// The state comes back every `round` steps.
pub data Repeat<N: Whole = Int> { state: State<N>, round: Amount }

// It really happens, no earlier state comes back, and no round is shorter.
pub spec fn Repeat.is_true_of(self, program: Program) -> Bool {
  from = @state.steps.value()
  is_reached(program, @state)
    and comes_back(program, from, from + @round)
    and is_first(program, from, @round)
}

spec fn is_first(program: Program, from: Int, round: Int) -> Bool {
  every earlier: Number {
    every later: Number {
      if comes_back(program, earlier.value, later.value) {
        from <= earlier.value and round <= later.value - earlier.value
      }
    }
  }
}

// Returns the repeat if a state comes back in at most `budget` steps, with no number above
// `limit` on the way.
pub fn find<N: Whole>(program: Program, budget: Count, limit: N) -> Repeat<N>? {
  proved require limit.value() >= 0
  claim (result is not none) == repeats_within(program, budget, limit.value())
  claim if result is some(found) { found.is_true_of(program) and never_stops(program, start()) }
  claim terminates

  round = shortest_round(program, budget) else {
    proof no_repeat_without_round(program, budget, limit.value())
    return none
  }

  first_repeat(program, round, budget, limit)
}

// Returns the fewest steps, up to `budget`, that bring back the state after `budget` steps.
fn shortest_round(program: Program, budget: Count) -> Amount? {
  claim match result {
    some(round) => is_round_at(program, budget, round)
    none => stays_away(program, budget, budget)
  }

  var walker = Walker {}
  for taken in 0..budget {
    invariant walker.is_at(after(program, start(), taken))

    walker.step(program)
  }

  mark = walker
  for taken in 0..budget {
    invariant walker.is_at(after(program, start(), budget + taken))

    // No shorter round has brought the mark back.
    invariant stays_away(program, budget, taken)

    walker.step(program)
    if walker == mark and walker.line < program.size { return taken + 1 }
  }

  none
}

// Finds the first state that's back `round` steps later, unless the budget runs out or a number
// passes `limit` by then.
fn first_repeat<N: Whole>(program: Program, round: Amount, budget: Count, limit: N) -> Repeat<N>? {
  proved require is_round_at(program, budget, round), limit.value() >= 0
  claim (result is not none) == repeats_within(program, budget, limit.value())
  claim if result is some(found) { found.is_true_of(program) and never_stops(program, start()) }

  proof endless_if_back(program, budget, budget + round)
  var behind = State<N> {}, ahead = State<N> {}
  for taken in 0..budget {
    invariant ahead.steps.value() == taken and is_reached(program, ahead)
    invariant behind.steps.value() == max(taken - round, 0) and is_reached(program, behind)
    invariant fits_for(program, taken, limit.value())

    // No earlier state has come back.
    invariant none_before(program, taken + 1 - round, round)

    spec from = taken + 1 - round
    proof runs_on(program, budget, budget + round, taken)
    proof runs_on(program, budget, budget + round, taken + 1)
    proof runs_on(program, budget, budget + round, behind.steps.value())
    {
      ahead.step(program, limit)
      if taken >= round { behind.step(program, limit) }
    } catch TooLarge {} {
      proof no_repeat_sooner(program, budget, from, round, budget, limit.value())
      return none
    }

    if taken + 1 >= round and are_alike(behind, ahead) {
      proof is_earliest(program, budget, from, round)
      proof repeats_by(
        program,
        Number { value: from },
        Number { value: taken + 1 },
        budget,
        limit.value(),
      )
      return Repeat { state: behind, round }
    }
  }

  proof no_repeat_sooner(program, budget, budget + 1 - round, round, budget, limit.value())
  none
}

fn are_alike<N: Whole>(one: State<N>, other: State<N>) -> Bool {
  claim result == snapshot(one).is_like(snapshot(other))

  if one.line != other.line { return false }
  for i in 0..counter_count {
    if not one.counters[i].equals(other.counters[i]) { return false }
  }

  true
}

// A second stepper, for `shortest_round`. Most runs have no repeat, and it takes twice the budget
// in single steps to show that. `State.step` would be many times slower with digits, as it would
// count in Integers. So this keeps no step count, and leaves the limit to `first_repeat`.
//
// Its counters still have to be exact, since with digits a repeat may have numbers past 64 bits.
// It takes fewer than 2^64 steps, which each add less than 2^63, so 128 bits are always enough.
data Walker { line: Line = 0, counters: Counters<i128> = [0; counter_count] }

inline fn Walker.step(edit self, program: Program) {
  claim every now: Snapshot {
    if (old self).is_at(now) { @is_at(meaning.step(program, now)) }
  }

  if @line >= program.size { return }
  match program[@line] {
    :add(counter, amount, next) => {
      @counters[counter] =
        @counters[counter].checked_add(amount) else panic("twice a budget of adds fits in 128 bits")
      @line = next
    }
    :subtract(counter, next, _) if @counters[counter] > 0 => {
      @counters[counter] -= 1
      @line = next
    }
    :subtract(_, _, if_zero) => @line = if_zero
  }
}
