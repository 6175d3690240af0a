import ./checked { TooLarge }
import ./notation

fn State.stepped(self, program: Program) -> State {
  var after = self
  after.step(program)
  after
}

test "an add gives its amount, and jumps" {
  expect State {}.stepped(notation.parse("c+7B a+1."))
    == State { line: 1, counters: [0, 0, 7, 0], steps: 1 }
}

test "a subtraction takes 1, or else takes its other jump" {
  program = notation.parse("b-B. a+1.")
  expect State { counters: [0, 5, 0, 0] }.stepped(program)
    == State { line: 1, counters: [0, 4, 0, 0], steps: 1 }
  expect State {}.stepped(program) == State { line: stop, steps: 1 }
  expect State {}.stepped(program).has_stopped(program)
}

test "a step fails rather than overflow" {
  program = notation.parse("a+7A")
  largest = Int.max_value()
  expect State { counters: [largest - 7, 0, 0, 0] }.stepped(program).counters[0] == largest
  expect State { counters: [largest - 6, 0, 0, 0] }.stepped(program) fails TooLarge {}
  expect State { steps: largest }.stepped(program) fails TooLarge {}
}

test "a step that fails changes nothing" {
  start = each(State { steps: Int.max_value() }, State { counters: [Int.max_value(), 0, 0, 0] })
  var state = copy start
  expect state.step(notation.parse("a+7.")) fails TooLarge {}
  expect state == start
}
