import random
import ./machine { State }
import ./notation
import ./plain

fn random_batch(edit rng: random.Rng, gain: Int) -> Batch {
  var runs: Batch = [Run {}; size]
  for edit run in runs {
    var program = plain.random_program(edit rng)
    while program.size > packed.max_packed_lines { program = plain.random_program(edit rng) }
    state = State { counters: plain.random_counters(edit rng), steps: rng.below(1000) }
    run = Run.new(plain.with_gain(program, gain), state, [0])
  }

  runs
}

test "each lane gets where single steps do, or waits just before its stop" (seed: u64) {
  var rng = random.new(seed)
  gain = 1 + rng.below(1 << rng.below(10))
  steps = 1 + rng.below(100)
  before = random_batch(edit rng, gain)
  var after = copy before
  stopped = advance(edit after, u16(gain), u16(steps))
  for k, run in before {
    program = run.program(gain)
    end = plain.run(program, run.state(), steps)
    has_stopped = end.line == machine.stop
    expect ((stopped >> k) & 1) == u64(Int(has_stopped))
    expect after[k].program(gain) == program and after[k].choices == run.choices
    expect after[k].state()
      == plain.run(program, run.state(), end.steps - run.steps() - Int(has_stopped))
  }
}

test "watching doesn't change a run, and one that has cycled never stops" (seed: u64) {
  var rng = random.new(seed)
  gain = 1 + rng.below(9)
  var watched = random_batch(edit rng, gain), unwatched = copy watched
  (stopped, cycled) = advance_watching(edit watched, u16(gain), 64)
  expect stopped == advance(edit unwatched, u16(gain), 64) and watched == unwatched
  for k, run in watched {
    if ((cycled >> k) & 1) == 0 { continue }
    expect plain.run(run.program(gain), run.state(), 3000).line != machine.stop
  }
}

fn has_cycled(text: Str, gain: u16, steps: u16, counters: machine.Counters) -> Bool {
  var runs = [Run.new(notation.parse(text), State { counters }, [0]); size]
  advance_watching(edit runs, gain, steps).1 != 0
}

test has_cycled {
  "a+2B a-A.", 2, 64, [1, 0, 0, 0]               => true   // A counter may grow.
  "a-A.", 1, 64, [100, 0, 0, 0]                  => false  // It mustn't shrink,
  "a-BC a-B. a+99A", 99, 64, [0, 0, 0, 0]        => false  // or grow after being found to be 0.
  "a+62B a-BA", 62, 64, [0, 0, 0, 0]             => true   // This takes 64 steps,
  "a+63B a-BA", 63, 64, [0, 0, 0, 0]             => false  // and this takes 65.
  "a-BB b-CD a+1A b+1A", 1, 64, [0, 0, 0, 0]     => false  // It isn't in its cycle yet.
  "a+900B a-BA", 900, 999, [0, 0, 0, 0]          => true   // One inner loop leaves few moves,
  "a+20B a-CA b+20D b-DB", 20, 999, [0, 0, 0, 0] => false  // but twenty might leave too many.
}
