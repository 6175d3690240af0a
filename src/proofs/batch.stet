// Why each lane takes the steps that its program does.
part of batch

// Both are true runs of one program, the second at most `steps` further on. It's waiting at a stop
// if it's said to be. This says nothing of a run whose numbers might outgrow 16 bits.
pub spec fn goes_on(before: Run, end: Run, gain: Int, steps: Int, has_stopped: Bool) -> Bool {
  if Amount.of(gain.clamp(0, max_number)) is some(amount) and has_room(before, amount, steps) {
    end.is_true(amount)
      and end.code(amount) == before.code(amount)
      and end.steps() <= before.steps() + steps
      and if has_stopped { end.is_waiting() }
  }
}

pub spec fn has_room(run: Run, gain: Amount, steps: Int) -> Bool {
  run.is_true(gain) and (run.steps() + steps) * gain <= max_number
}

// What the rows hold of one run.
spec data Lane {
  next: [u16; 2],
  if_zero: [u16; 2],
  operations: [u16; 2],
  steps: u16,
  place: u16,
  counters: [u16; counter_count],
}

spec fn Rows.lane(self, k: Int) -> Lane {
  require 0 <= k < lanes

  Lane {
    next: [@next[0][k], @next[1][k]],
    if_zero: [@if_zero[0][k], @if_zero[1][k]],
    operations: [@operations[0][k], @operations[1][k]],
    steps: @steps[k],
    place: @place[k],
    counters: [@counters[0][k], @counters[1][k], @counters[2][k], @counters[3][k]],
  }
}

spec fn Lane.of(run: Run) -> Lane {
  Lane {
    next: [u16.wrap(run.jumps), u16.wrap(run.jumps >> 16)],
    if_zero: [u16.wrap(run.jumps >> 32), u16.wrap(run.jumps >> 48)],
    operations: [u16.wrap(run.status), u16.wrap(run.status >> 16)],
    steps: u16.wrap(run.status >> 32),
    place: u16.wrap(run.status >> 48),
    counters: [
      u16.wrap(run.counters),
      u16.wrap(run.counters >> 16),
      u16.wrap(run.counters >> 32),
      u16.wrap(run.counters >> 48),
    ],
  }
}

spec fn Lane.stored_in(self, run: Run) -> Run {
  [a, b, c, d] = @counters
  Run {
    ..run,
    status: (run.status & 0xffff_ffff) | ((u64(@steps) <<% 32) | (u64(@place) <<% 48)),
    counters: u64(a) | (u64(b) <<% 16) | (u64(c) <<% 32) | (u64(d) <<% 48),
  }
}

// Puts the nibble for this place at the bottom.
spec fn looked_up(table: [u16; 2], place: u16) -> u16 {
  (if place < 16 { table[0] } else { table[1] }) >> Int(place & 12)
}

spec fn Lane.stepped(self, gain: u16) -> Lane {
  operation = looked_up(@operations, @place)
  value = @counters[Int(operation & 3)]
  target = looked_up(if value == 0 { @if_zero } else { @next }, @place) & 15
  if target >= packed_stop { return self }
  var next = Lane { ..self, steps: @steps +% 1, place: target <<% 2 }
  next.counters[Int(operation & 3)] = if (operation & adds) != 0 {
    value +% gain
  } else {
    value.saturating_sub(1)
  }

  next
}

spec fn Lane.advanced(self, gain: u16, steps: Int) -> Lane {
  if steps <= 0 { self } else { @advanced(gain, steps - 1).stepped(gain) }
}

spec fn Lane.now(self) -> Snapshot {
  [a, b, c, d] = @counters
  Snapshot { line: @place / 4, counters: [a, b, c, d], steps: @steps }
}

spec fn Lane.spells(self, program: Program) -> Bool {
  spells(@operations, @next, @if_zero, program) and @place % 4 == 0 and @place / 4 < program.size
}

spec fn spells(operations: [u16; 2], next: [u16; 2], if_zero: [u16; 2], program: Program) -> Bool {
  program.size <= max_packed_lines
    and candidates.has_no_stray_jump(program)
    and every line in 0..program.size {
      place = u16(4 * line)
      Parts.of(program[line]) == Parts {
        operation: looked_up(operations, place) & 15,
        next: looked_up(next, place) & 15,
        if_zero: looked_up(if_zero, place) & 15,
      }
    }
}

proof fn loads(run: Run, gain: Amount) {
  require run.is_well_formed()
  claim Lane.of(run).spells(run.code(gain)) and Lane.of(run).now() == snapshot(run.state())

  packed.packs_back(run, gain)
  lane = Lane.of(run)
  prove spells(lane.operations, lane.next, lane.if_zero, run.code(gain))
}

proof fn stores(run: Run, gain: Amount, lane: Lane) {
  require run.is_well_formed(), lane.place % 4 == 0, lane.place / 4 < run.size()

  spec end = lane.stored_in(run)
  claim end.is_well_formed() and end.code(gain) == run.code(gain)
  claim snapshot(end.state()) == lane.now()

  prove u32.wrap(end.status) == u32.wrap(run.status)
    and end.status >> 48 == lane.place
    and end.steps() == lane.steps
  prove end.line() == lane.place / 4
  prove every line in 0..max_packed_lines { end.parts(line) == run.parts(line) }
}

// A lane takes its program's next step, unless that would stop it.
proof fn steps_once(lane: Lane, program: Program, gain: u16) {
  require lane.spells(program), adds_only(program, gain), lane.steps < max_number
  require every counter in 0..counter_count { lane.counters[counter] + gain <= max_number }

  spec next = meaning.step(program, lane.now())
  claim lane.stepped(gain).spells(program)
  claim if is_running(program, next) {
    lane.stepped(gain).now() == next
  } else {
    lane.stepped(gain) == lane
  }

  line = Int(lane.place / 4)
  operation = looked_up(lane.operations, lane.place)
  prove operation & 3 == program[line].counter()
}

proof fn steps_on(run: Run, gain: u16, steps: Int) {
  require gain >= 1, steps >= 0, has_room(run, gain, steps)

  spec program = run.code(gain)
  spec lane = Lane.of(run).advanced(gain, steps)
  claim lane.spells(program) and lane.now() == after(program, start(), lane.steps)
  claim run.steps() <= lane.steps <= run.steps() + steps
  claim lane.steps == run.steps() + steps
    or not is_running(program, meaning.step(program, lane.now()))

  decreases steps

  if steps == 0 {
    loads(run, gain)
  } else {
    steps_on(run, gain, steps - 1)
    last = Lane.of(run).advanced(gain, steps - 1)
    prove every counter in 0..counter_count { last.counters[counter] + gain <= max_number } by {
      meaning.grows_slowly(program, gain, last.steps, counter)
    }

    steps_once(last, program, gain)
  }
}

proof fn advances(before: Run, end: Run, gain: u16, steps: u16, has_stopped: Bool) {
  spec lane = Lane.of(before).advanced(gain, steps)

  require end == lane.stored_in(before),
    has_stopped == (lane.steps -% Lane.of(before).steps != steps)

  claim goes_on(before, end, gain, steps, has_stopped)

  if gain >= 1 and has_room(before, gain, steps) {
    steps_on(before, gain, steps)
    stores(before, gain, lane)
    packed.takes_next_exit(end, gain)
  }
}
