import ./machine { State }
import ./notation
import ./plain
import ./runner { outcome_of }

fn answer(demo: Demo, counter: Int, budget: Int) -> Int {
  outcome = outcome_of(notation.format(demo.program()), budget: budget)
  expect outcome.verdict is :stops(_) and outcome.state.steps > 1_000_000_000_000
  outcome.state.counters[counter]
}

test "each demonstration crosses trillions of steps in few moves, and gets its answer" {
  expect answer(:square, c, budget: 50) == 9_000_000_000_000
  expect answer(:cube, d, budget: 50) == 1_000_000_000_000_000_000
  expect answer(:triangle, c, budget: 50) == 500_000_000_500_000_000
  expect answer(:factorial, b, budget: 1000) == 121_645_100_408_832_000
  expect answer(:fibonacci, b, budget: 3000) == 259_695_496_911_122_585
  expect answer(:collatz, d, budget: 30_000) == 949
}

test "the treadmill is proved endless" {
  outcome = outcome_of(notation.format(Demo.treadmill.program()), budget: 100_000)
  expect outcome.verdict is :endless(:endless_loop(:sliding(_)))
}

test "a small demonstration ends just as it does in single steps" {
  demo = each(Demo.all.filter(demo => demo != :treadmill))
  for n in 1..=if demo == :factorial { 8 } else { 20 } {
    program = demo.program_for(n)
    outcome = outcome_of(notation.format(program), budget: 100_000)
    expect outcome.state == plain.run(program, State {}, Int.max_value())
  }
}
