import random
import ./machine { State }
import ./plain
import ./runner { Runner }

// The runs are watched from various steps, so that cycles are entered at all sorts of places.
test "the runner finds a loop in each cycle, well within its allowance" (seed: u64) {
  var rng = random.new(seed), runner = Runner.new()
  gain = 1 + rng.below(20)
  var runs: Batch = [Run {}; batch.size]
  for edit run in runs {
    loop {
      program = plain.with_gain(plain.random_program(edit rng), gain)
      state = plain.run(program, State {}, rng.below(200))
      if program.size > packed.max_lines or state.has_stopped(program) { continue }
      run = Run.new(program, state, [0])
      break
    }
  }

  (_, cycled) = batch.advance_watching(edit runs, u16(gain), max_period)
  each_bit(cycled, k => {
    runner.restart()
    moves = 2 * runs[k].steps() + cycle_allowance / 10
    expect runner.run_until(runs[k].program(gain), moves, _ => {}) is :endless(_)
  })
}
