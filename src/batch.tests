import random
import ./machine { State }
import ./plain

fn random_batch(edit rng: random.Rng, gain: Int) -> Batch {
  var runs: Batch = [Run {}; size]
  for edit run in runs {
    var program = plain.random_program(edit rng)
    while program.size > packed.max_lines { program = plain.random_program(edit rng) }
    state = State { counters: plain.random_counters(edit rng), steps: rng.below(1000) }
    run = Run.new(plain.with_gain(program, gain), state, [0])
  }

  runs
}

test "each lane gets where single steps do, or waits just before its stop" (seed: u64) {
  var rng = random.new(seed)
  gain = 1 + rng.below(1 << rng.below(10))
  steps = 1 + rng.below(100)
  before = random_batch(edit rng, gain)
  var after = copy before
  stopped = advance(edit after, u16(gain), u16(steps))
  for k, run in before {
    program = run.program(gain)
    end = plain.run(program, run.state(), steps)
    has_stopped = end.line == machine.stop
    expect ((stopped >> k) & 1) == u64(Int(has_stopped))
    expect after[k].program(gain) == program and after[k].choices == run.choices
    expect after[k].state()
      == plain.run(program, run.state(), end.steps - run.steps() - Int(has_stopped))
  }
}
