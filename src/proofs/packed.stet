// What a packed run stands for, and why its extensions are the candidate's.
part of packed

// The three nibbles of one line.
pub spec data Parts { operation: Int = 0, next: Int = 0, if_zero: Int = 0 }

pub spec fn Run.parts(self, line: Int) -> Parts {
  require 0 <= line < max_packed_lines

  Parts {
    operation: nibble(@status, line),
    next: nibble(@jumps, line),
    if_zero: nibble(@jumps, max_packed_lines + line),
  }
}

pub spec fn Parts.of(instruction: Instruction) -> Parts {
  Parts {
    operation: exists + instruction.counter() + if instruction is :add(_, _, _) { adds } else { 0 },
    next: min(jump(instruction, false), packed_stop),
    if_zero: min(jump(instruction, true), packed_stop),
  }
}

spec fn target(nibble: Int) -> machine.Line {
  if 0 <= nibble < 16 and nibble != packed_stop { nibble } else { machine.stop }
}

pub spec fn Parts.instruction(self, gain: Amount) -> Instruction {
  counter = @operation.floor_mod(counter_count)
  if @operation.floor_mod(exists) >= adds {
    :add(counter, gain, target(@next))
  } else {
    :subtract(counter, target(@next), target(@if_zero))
  }
}

// The program that it stands for.
pub spec fn Run.code(self, gain: Amount) -> [Instruction] {
  opaque

  claim result.size == @size()
  claim every line in 0..result.size { result[line] == @parts(line).instruction(gain) }

  range_list(0, @size()).map(line => @parts(line.clamp(0, max_packed_lines - 1)).instruction(gain))
}

pub spec fn Parts.is_line_of(self, size: Int) -> Bool {
  @operation >= exists
    and (@next < size or @next == packed_stop)
    and (@if_zero < size or @if_zero == packed_stop)
    and if @operation >= exists + adds { @next == @if_zero }
}

// It's at one of its lines, and there's nothing past the last of them.
pub spec fn Run.is_well_formed(self) -> Bool {
  @line() < @size() and @status >> 48 == 4 * @line() and every line in 0..max_packed_lines {
    if line < @size() { @parts(line).is_line_of(@size()) } else { @parts(line) == Parts {} }
  }
}

// Single steps of its program get to its state.
pub spec fn Run.is_true(self, gain: Amount) -> Bool {
  @is_well_formed() and is_reached(@code(gain), @state())
}

pub spec fn Run.next_exit(self) -> Exit {
  Exit { line: @line(), found_zero: not @is_add(@line()) and @value(@counter(@line())) == 0 }
}

pub spec fn Run.is_waiting(self) -> Bool {
  parts = @parts(@line())
  (if @next_exit().found_zero { parts.if_zero } else { parts.next }) == packed_stop
}

// It's a true run of one of the space's candidates.
pub spec fn Run.is_in(self, space: Space) -> Bool {
  @is_true(space.gain)
    and space.length <= max_packed_lines
    and space.has_candidate(@code(space.gain))
}

// An add's exit is both of its jumps.
pub spec fn Waiting.marks_exit(self) -> Bool {
  exit = @run.next_exit()
  @exit & nibble_ones == @exit and every line in 0..max_packed_lines {
    nibble(@exit, line) == Int(line == exit.line and not exit.found_zero)
      and nibble(@exit, max_packed_lines + line)
        == Int(line == exit.line and (exit.found_zero or @run.is_add(line)))
  }
}

pub spec fn Waiting.is_well_formed(self) -> Bool {
  @run.is_well_formed() and @run.is_waiting() and @marks_exit()
}

pub spec fn Waiting.is_in(self, space: Space) -> Bool { @is_well_formed() and @run.is_in(space) }

// It's the extension that the choice gives, and goes on from where this one waits.
pub spec fn Waiting.leads_to(self, space: Space, choice: Int, child: Run) -> Bool {
  child.is_in(space)
    and child.code(space.gain) == space.extension(@run.code(space.gain), @run.next_exit(), choice)
}

proof fn sized(run: Run, size: Int) {
  require 1 <= size <= max_packed_lines
  require every line in 0..max_packed_lines {
    if line < size { run.parts(line).operation >= exists } else { run.parts(line).operation == 0 }
  }

  claim run.size() == size by bits
}

proof fn spelled_out(run: Run, program: Program, gain: Amount) {
  require has_no_stray_jump(program), adds_only(program, gain)
  require run.line() < program.size <= max_packed_lines, run.status >> 48 == 4 * run.line()
  require every line in 0..max_packed_lines {
    run.parts(line) == if line < program.size { Parts.of(program[line]) } else { Parts {} }
  }

  claim run.is_well_formed() and run.code(gain) == program

  sized(run, program.size)
  prove every line in 0..program.size { run.code(gain)[line] == program[line] }
}

// Packing its program gives its nibbles back.
pub proof fn packs_back(run: Run, gain: Amount) {
  require run.is_well_formed()
  claim adds_only(run.code(gain), gain) and has_no_stray_jump(run.code(gain))
  claim every line in 0..run.size() { run.parts(line) == Parts.of(run.code(gain)[line]) }
}

pub proof fn reads_operation(run: Run, line: Int) {
  require 0 <= line < max_packed_lines
  claim run.is_add(line) == (run.parts(line).operation % exists >= adds)
}

// The next exit is the one that a single step takes.
pub proof fn takes_next_exit(run: Run, gain: Amount) {
  require run.is_well_formed()

  spec code = run.code(gain)
  spec now = snapshot(run.state())
  claim meaning.takes(code, now, run.next_exit())
  claim run.is_waiting() == not is_running(code, meaning.step(code, now))
  claim run.is_waiting() == (jump(code[run.line()], run.next_exit().found_zero) == machine.stop)
}

// A run that's waiting stops at its next step.
pub proof fn stops_next(run: Run, gain: Amount) {
  require run.is_true(gain), run.is_waiting()
  claim stops_at(run.code(gain), run.next_exit(), run.steps() + 1)
}

// The nibbles of a line, once the exit has been turned to `to`.
pub spec fn Waiting.turned(self, line: Int, to: Int) -> Parts {
  require 0 <= line < max_packed_lines

  parts = @run.parts(line)
  if line != @run.line() { return parts }
  if @run.is_add(line) { return Parts { ..parts, next: to, if_zero: to } }
  if @run.next_exit().found_zero {
    Parts { ..parts, if_zero: to }
  } else {
    Parts { ..parts, next: to }
  }
}

proof fn turns_nibble(jumps: u64, exit: u64, to: PackedLine, index: Int) {
  require exit & nibble_ones == exit, 0 <= index < 16

  spec turned = nibble(jumps ^ (exit *% u64(packed_stop ^ to)), index)
  claim if nibble(exit, index) == 0 { turned == nibble(jumps, index) }
  claim if nibble(exit, index) == 1 and nibble(jumps, index) == packed_stop { turned == to }
}

proof fn turns_exit(waiting: Waiting, to: PackedLine, child: Run) {
  require waiting.is_well_formed(), child.status == waiting.run.status
  require child.jumps == waiting.run.jumps ^ (waiting.exit *% u64(packed_stop ^ to))
  claim every line in 0..max_packed_lines { child.parts(line) == waiting.turned(line, to) } by {
    reads_operation(waiting.run, line)
    turns_nibble(waiting.run.jumps, waiting.exit, to, line)
    turns_nibble(waiting.run.jumps, waiting.exit, to, max_packed_lines + line)
  }
}

// A child with the right nibbles is the extension.
proof fn extends(space: Space, waiting: Waiting, choice: Int, child: Run) {
  require waiting.is_in(space)
  require 0 <= choice < space.choice_count(waiting.run.code(space.gain))
  require child.counters == waiting.run.counters, child.status >> 32 == waiting.run.status >> 32
  require every line in 0..max_packed_lines {
    size = waiting.run.size()
    child.parts(line)
      == if line == size and choice >= size {
        Parts.of(space.new_line(choice - size))
      } else {
        waiting.turned(line, min(choice, size))
      }
  }

  claim waiting.leads_to(space, choice, child)

  run = waiting.run
  parent = run.code(space.gain)
  extension = space.extension(parent, run.next_exit(), choice)
  takes_next_exit(run, space.gain)
  packs_back(run, space.gain)
  reads_operation(run, run.line())
  candidates.extension_is_candidate(space, parent, run.next_exit(), choice)
  candidates.runs_as_parent(space, parent, run.next_exit(), choice, run.steps())
  prove child.status >> 48 == run.status >> 48
    and child.line() == run.line()
    and child.steps() == run.steps()
  prove every line in 0..max_packed_lines {
    child.parts(line) == if line < extension.size { Parts.of(extension[line]) } else { Parts {} }
  }

  spelled_out(child, extension, space.gain)
}

proof fn marks_stop(jumps: u64, index: Int) {
  require 0 <= index < 16
  claim nibble((jumps >> 3) & nibble_ones, index) == Int(nibble(jumps, index) >= packed_stop)
}

// If its exit is its only stop, then no redirection has one.
pub proof fn has_no_stop_left(space: Space, waiting: Waiting, to: Int) {
  require waiting.is_in(space), not waiting.has_other_stop(), 0 <= to < waiting.run.size()

  spec parent = waiting.run.code(space.gain)
  spec child = space.extension(parent, waiting.run.next_exit(), to)
  claim meaning.never_stops(child, meaning.start())

  packs_back(waiting.run, space.gain)
  prove every line in 0..child.size {
    jump(child[line], false) < child.size and jump(child[line], true) < child.size
  } by {
    reads_operation(waiting.run, line)
    marks_stop(waiting.run.jumps, line)
    marks_stop(waiting.run.jumps, max_packed_lines + line)
  }

  meaning.endless_without_stop(child)
}

pub spec fn Run.is_in_use_after_exit(self, counter: Counter) -> Bool {
  if counter == @counter(@line()) {
    @is_add(@line()) or @value(counter) > 1
  } else {
    @value(counter) > 0
  }
}

// No line has this operation.
pub spec fn Run.lacks(self, operation: Int) -> Bool {
  every line in 0..max_packed_lines { @parts(line).operation != operation }
}

proof fn sees_operations(run: Run, seen: u8) {
  spec pairs = u32.wrap(run.status).le_bytes()

  require seen
    == operation_sets[pairs[0]]
      | operation_sets[pairs[1]]
      | operation_sets[pairs[2]]
      | operation_sets[pairs[3]]

  claim every line in 0..max_packed_lines {
    operation = run.parts(line).operation
    operation < exists or has_bit(seen, operation - exists)
  }
}
