import random
import ./machine { State }
import ./plain
import ./runner { Runner }

// The runs are watched from various steps, so that cycles are entered at all sorts of places.
test "the runner finds a loop in each cycle, with room to spare" (seed: u64) {
  var rng = random.new(seed), runner = Runner.new()
  gain = 1 + rng.below(20)
  var runs: Batch = [Run {}; batch.size]
  for edit run in runs {
    loop {
      program = plain.with_gain(plain.random_program(edit rng), gain)
      state = plain.run(program, State {}, rng.below(200))
      if program.size > packed.max_lines or state.has_stopped(program) { continue }
      run = Run.new(program, state, [0])
      break
    }
  }

  watched = 1 + rng.below(400)
  (_, cycled) = batch.advance_watching(edit runs, u16(gain), u16(watched))
  each_bit(cycled, k => {
    runner.restart()
    limit = batch.found_by(runs[k].steps(), watched)
    expect runner.run_until(runs[k].program(gain), 2 * limit, _ => {}) is :endless(_)
    expect runner.state.steps <= limit / 2
  })
}
