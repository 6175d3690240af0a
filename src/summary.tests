import big { Integer }
import random
import ./notation
import ./plain

// Summarizes the next steps of a run, or fewer if it stops.
pub fn path_from(program: Program, start: State, steps: Int) -> Summary {
  var path = Summary.of_step(program, start), state = plain.run(program, start, 1)
  while path.steps < steps and not state.has_stopped(program) {
    path = path.then(Summary.of_step(program, state)) else panic("the run took this path")
    state = plain.run(program, state, 1)
  }

  path
}

test "a path's summary has its conditions and its changes" {
  path = path_from(notation.parse("a-B. a-C. b+7D c-.A"), State { counters: [9, 9, 0, 9] }, 4)
  expect path.from == 0 and path.to == 0 and path.steps == 4
  expect path.effects
    == [Effect { needs: 2 }, Effect { leaves: 7 }, Effect { is_exact: true }, Effect {}]

  expect path.rounds_from([9, 0, 0, 0]) == :limited(4)
  expect path.rounds_from([1, 0, 0, 0]) == :limited(0)
  expect path.rounds_from([9, 0, 1, 0]) == :limited(0)
}

test "a path that needs an exact value and changes it can't have a second round" {
  path = path_from(notation.parse("a-.B a+1A"), State {}, 2)
  expect path.rounds_from([0, 0, 0, 0]) == :limited(1)
  expect path.for_rounds(2) is none and path.then(path) is none
}

test "a loop that uses nothing up runs forever" {
  path = path_from(notation.parse("a-B. a+1C b+1A"), State { counters: [1, 0, 0, 0] }, 3)
  expect path.rounds_from([1, 0, 0, 0]) == :forever
  expect path.rounds_from([0, 0, 0, 0]) == :limited(0)
}

test "a summary fails rather than overflow" {
  path = path_from(notation.parse("a+7A"), State {}, 1)
  expect path.for_rounds(Int.max_value() / 7)?.steps == Int.max_value() / 7
  expect path.for_rounds(Int.max_value() / 7 + 1) fails TooLarge {}
  expect path.applied(
    State { counters: [Int.max_value() - 6, 0, 0, 0] },
    Int.max_value(),
  ) fails TooLarge {}
}

test "wherever a summary applies, it gives what single steps give" (seed: u64) {
  var rng = random.new(seed)
  program = plain.random_program(edit rng)
  start = State { counters: plain.random_counters(edit rng) }
  path = path_from(program, start, 1 + rng.below(12))
  expect path.applied(start, Int.max_value()) == plain.run(program, start, path.steps)

  for _ in 0..20 {
    other = State { counters: plain.random_counters(edit rng), steps: 5 }
    if path.for_rounds(1 + rng.below(4)) is some(longer)
        and longer.applied(other, Int.max_value()) is some(end) {
      expect end == plain.run(program, other, longer.steps)
    }
  }
}

test "a loop runs for as many rounds as its summary says, and no more" (seed: u64) {
  var rng = random.new(seed)
  program = plain.random_program(edit rng)
  start = State { counters: plain.random_counters(edit rng) }
  for steps in 1..12 {
    round = path_from(program, start, steps)
    if round.to != round.from { continue }
    var state = start, rounds = 0
    while rounds < 50 and round.applied(state, Int.max_value()) is some(end) {
      state = end
      rounds += 1
    }

    expect round.rounds_from(start.counters)
      == if rounds < 50 { :limited(rounds) } else { :forever }
    expect round.for_rounds(rounds)?.applied(start, Int.max_value()) == state
  }
}

test "a loop of Integers can have more than 2^63 rounds, and only its end has to fit" {
  many = Integer.from_int(10).pow(30)
  var start = State<Integer> {}
  start.counters[0] = many
  round = Summary.of_step(notation.parse("a-A."), start)
  expect round.rounds_from(start.counters) == :limited(many)

  all = round.for_rounds(many) else panic("it's a loop")
  expect all.applied(start, many) == State { steps: many }
  expect all.applied(start, many.sub_int(1)) fails TooLarge {}
}
