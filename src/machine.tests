import big { Integer }
import ./notation

fn State.stepped(self, program: Program) -> State<N> {
  var after = self
  after.step(program, N.from_int(Int.max_value()))
  after
}

test "an add gives its amount, and jumps" {
  expect State {}.stepped(notation.parse("c+7B a+1."))
    == State { line: 1, counters: [0, 0, 7, 0], steps: 1 }
}

test "a subtraction takes 1, or else takes its other jump" {
  program = notation.parse("b-B. a+1.")
  expect State { counters: [0, 5, 0, 0] }.stepped(program)
    == State { line: 1, counters: [0, 4, 0, 0], steps: 1 }
  expect State {}.stepped(program) == State { line: stop, steps: 1 }
  expect State {}.stepped(program).has_stopped(program)
}

test "a step fails rather than overflow" {
  program = notation.parse("a+7A")
  limit = Int.max_value()
  expect State { counters: [limit - 7, 0, 0, 0] }.stepped(program).counters[0] == limit
  expect State { counters: [limit - 6, 0, 0, 0] }.stepped(program) fails TooLarge {}
  expect State { steps: limit }.stepped(program) fails TooLarge {}
}

test "a step that fails changes nothing" {
  start = each(State { steps: Int.max_value() }, State { counters: [Int.max_value(), 0, 0, 0] })
  var state = copy start
  expect state.step(notation.parse("a+7."), Int.max_value()) fails TooLarge {}
  expect state == start
}

test "a step may reach the limit, however large that is, and can't pass it" {
  program = notation.parse("a+1A")
  limit = Integer.from_int(10).pow(30)
  var state = State<Integer> {}
  if each(false, true) {
    state.steps = limit.sub_int(1)
  } else {
    state.counters[0] = limit.sub_int(1)
  }

  state.step(program, limit)
  expect state.steps == limit or state.counters[0] == limit
  expect state.step(program, limit) fails TooLarge {}
}
