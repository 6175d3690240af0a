import random
import ./plain

// Follows random choices down the tree, in both forms.
test "a packed run has the same extensions as a candidate" (seed: u64) {
  var rng = random.new(seed)
  space = Space { length: max_packed_lines, gain: 1 + rng.below(3) }
  var program: Candidate = [:add(0, space.gain, machine.stop)], choices: Choices = [0]
  for _ in 0..200 {
    state = plain.run(program, State {}, plain.run(program, State {}, 500).steps - 1)
    run = Run.new(program, state, choices)
    expect run.program(space.gain) == program and run.state() == state
    expect run.choice_list() == choices

    expected = space.extensions(program, state.next_exit(program))
    waiting = Waiting.new(run)
    expect waiting.has_other_stop() == expected[0].any(line => line.targets().has(machine.stop))

    var extensions = List.filled_by(run.size(), line => waiting.redirected(line))
    for counter in 0..if run.size() < max_packed_lines { run.usable_counters() } else { 0 } {
      extensions.extend([waiting.lengthened(counter, true), waiting.lengthened(counter, false)])
    }

    expect extensions.map(each => each.program(space.gain)) == expected
    choice = rng.below(expected.size)
    if plain.run(expected[choice], State {}, 500).line != machine.stop { continue }
    program = expected[choice]
    choices.push(u8(choice))
    expect extensions[choice].choice_list() == choices and extensions[choice].state() == state
  }
}
