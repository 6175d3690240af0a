import random
import ./fence { Fence, grains }
import ./machine { State }
import ./notation
import ./packed { Run }
import ./plain

// Returns a program of up to eight lines that stops, waiting just before it does.
fn waiting_run(edit rng: random.Rng) -> Waiting {
  loop {
    var program = plain.with_gain(plain.random_program(edit rng), 2)
    line = rng.below(program.size)
    program[line] = program[line].redirected(rng.below(2) == 0, machine.stop)
    end = plain.run(program, State {}, 100)
    if program.size <= max_packed_lines and end.line == machine.stop {
      return Waiting.new(Run.new(program, plain.run(program, State {}, end.steps - 1), [0]))
    }
  }
}

test "it rules out just the redirections that the coarsest fence does" (seed: u64) {
  var rng = random.new(seed)
  runs = [
    waiting_run(edit rng),
    waiting_run(edit rng),
    waiting_run(edit rng),
    waiting_run(edit rng),
  ]
  open = sift(runs)
  for index, waiting in runs {
    run = waiting.run
    for line in 0..run.size() {
      program = waiting.redirected(line).program(2)
      is_fenced = Fence.around(program, plain.run(program, run.state(), 1), grains[0]) is not none
      is_open = ((open[index] >> line) & 1) == 1
      expect is_open == (not is_fenced or run.idle_counter() == counter_count)
    }
  }
}

test "it rules out nothing if all four counters matter" {
  program = notation.parse("a+1B b+1C c+1D d+1E a-EF b-FG c-GH d-..")
  run = Run.new(program, plain.run(program, State {}, 10), [0])
  expect sift([Waiting.new(run); size]) == [u8.max_value(); size]
}
