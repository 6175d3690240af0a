// Why a redirection that the sieve rules out never stops.
part of sieve

// Redirecting the run's stop to this line gives an endless program.
pub spec fn is_hopeless(waiting: Waiting, line: Int) -> Bool {
  every space: Space {
    if waiting.is_in(space) and line < waiting.run.size() {
      never_stops(redirection(space, waiting, line), start())
    }
  }
}

spec fn redirection(space: Space, waiting: Waiting, line: Int) -> [machine.Instruction] {
  space.extension(waiting.run.code(space.gain), waiting.run.next_exit(), line)
}

spec fn has_all(set: u8, part: u8) -> Bool { part & ~set == 0 }

// The bit that a counter has in a cell's number.
spec fn bit_of(idle: Int, counter: Int) -> u8 {
  slot = if counter == 3 { idle } else { counter }
  if counter == idle % 4 { 0 } else if slot % 4 == 0 { 8 } else if slot == 1 { 16 } else { 32 }
}

// What the rows hold of one cell.
spec data Cell { one: u8, other: u8, is_exit: u8, can_stop: u8 }

// The same before any bits have spread. The exit's jump is one more than `packed_stop`.
spec fn Cell.of(waiting: Waiting, k: Int) -> Cell {
  require 0 <= k < cell_count

  jumps = waiting.run.jumps | waiting.exit
  operation = u8(nibble(waiting.run.status, k & 7))
  (next, if_zero) = (u8(nibble(jumps, k & 7)), u8(nibble(jumps >> 32, k & 7)))
  Cell.new(waiting.run.idle_counter(), u8(k & 56), operation, next, if_zero)
}

spec fn Cell.new(idle: Int, pattern: u8, operation: u8, next: u8, if_zero: u8) -> Cell {
  bit = bit_of(idle, operation & 3)
  jump = if pattern & bit == 0 { if_zero } else { next }
  added = if operation & adds != 0 { bit } else { 0 }
  Cell {
    one: (jump & 7) | pattern | added,
    other: (jump & 7) | (pattern & ~bit) | added,
    is_exit: if jump > packed_stop { 255 } else { 0 },
    can_stop: if jump == packed_stop or idle == counter_count { 255 } else { 0 },
  }
}

// The number of the pattern in which just these counters aren't 0, times 8.
spec fn pattern_of(idle: Int, a: Bool, b: Bool, c: Bool, d: Bool) -> u8 {
  (if a { bit_of(idle, 0) } else { 0 })
    | (if b { bit_of(idle, 1) } else { 0 })
    | (if c { bit_of(idle, 2) } else { 0 })
    | (if d { bit_of(idle, 3) } else { 0 })
}

spec fn pattern_at(idle: Int, now: Snapshot) -> u8 {
  [a, b, c, d] = now.counters
  pattern_of(idle, a > 0, b > 0, c > 0, d > 0)
}

spec fn Cells.describe(self, waiting: Waiting) -> Bool {
  run = waiting.run
  @start == pattern_of(
    run.idle_counter(),
    run.is_in_use_after_exit(0),
    run.is_in_use_after_exit(1),
    run.is_in_use_after_exit(2),
    run.is_in_use_after_exit(3),
  )
    and 0 <= @start < cell_count
    and @start % 8 == 0
    and every k in 0..cell_count {
      cell = Cell.of(waiting, k)
      @one[k] == cell.one
        and @other[k] == cell.other
        and @is_exit[k] == cell.is_exit
        and has_all(@can_stop[k], cell.can_stop)
    }
}

proof fn still_describe(before: Cells, now: Cells, waiting: Waiting) {
  require before.describe(waiting), now == Cells { ..before, can_stop: now.can_stop }
  require every k in 0..cell_count { has_all(now.can_stop[k], before.can_stop[k]) }
  claim now.describe(waiting)
}

// The bits that a row has in the cells that a step leads to.
spec fn Cells.led_to(self, row: Row, k: Int) -> u8 {
  require 0 <= k < cell_count

  row[Int(@one[k] & 63)] | row[Int(@other[k] & 63)]
}

spec fn has_gathered(gathered: Row, can_stop: Row) -> Bool {
  every k in 0..cell_count {
    every line in 0..max_packed_lines {
      if has_bit(can_stop[k / 8 * 8 + line], line) { has_bit(gathered[k], line) }
    }
  }
}

// The cell that a step leads to, if the exit is redirected to `line`.
spec fn Cells.resolve(self, k: Int, next: u8, line: Int) -> Int {
  require 0 <= k < cell_count, 0 <= line < max_packed_lines

  if @is_exit[k] == 0 { next & 63 } else { Int(next & 63) / 8 * 8 + line }
}

// A bit that's clear in one cell is clear in those that it leads to.
spec fn Cells.are_settled(self) -> Bool {
  opaque

  every k in 0..cell_count {
    every line in 0..max_packed_lines {
      if (@is_exit[k] == 0 or @is_exit[k] == 255) and not has_bit(@can_stop[k], line) {
        not has_bit(@can_stop[@resolve(k, @one[k], line)], line)
          and not has_bit(@can_stop[@resolve(k, @other[k], line)], line)
      }
    }
  }
}

proof fn settles(cells: Cells, gathered: Row) {
  require has_gathered(gathered, cells.can_stop)
  require every k in 0..cell_count {
    has_all(cells.can_stop[k], cells.led_to(cells.can_stop, k) & ~cells.is_exit[k])
      and has_all(cells.can_stop[k], cells.led_to(gathered, k) & cells.is_exit[k])
  }

  claim cells.are_settled()
}

// The machine is running, and is in a cell from which no stop can be reached.
spec fn Cells.hold(self, waiting: Waiting, line: Int, now: Snapshot) -> Bool {
  k = pattern_at(waiting.run.idle_counter(), now) + now.line
  0 <= now.line < waiting.run.size() and k < cell_count and not has_bit(@can_stop[k], line)
}

// One step changes a pattern as the cell says.
proof fn changes_pattern(idle: Int, now: Snapshot, next: Snapshot, counter: Counter, is_add: Bool) {
  require 0 <= idle < counter_count
  require every other in 0..counter_count {
    other == counter or next.counters[other] == now.counters[other]
  }

  require if is_add {
    next.counters[counter] > 0
  } else {
    next.counters[counter] <= now.counters[counter]
  }

  spec (pattern, bit) = (pattern_at(idle, now), bit_of(idle, counter))
  claim pattern & 56 == pattern
  claim counter == idle or (pattern & bit == 0) == (now.counters[counter] <= 0)
  claim pattern_at(idle, next)
    == if is_add {
      pattern | bit
    } else if next.counters[counter] > 0 {
      pattern
    } else {
      pattern & ~bit
    }
}

proof fn marks_jump(jumps: u64, exit: u64, line: PackedLine) {
  claim nibble(jumps | exit, line) == nibble(jumps, line) | nibble(exit, line)
  claim nibble((jumps | exit) >> 32, line)
    == nibble(jumps, max_packed_lines + line) | nibble(exit, max_packed_lines + line)
}

proof fn splits_cell(pattern: u8, line: Int) {
  require pattern & 56 == pattern, 0 <= line < max_packed_lines
  claim pattern + line < cell_count
    and (pattern + line) & 7 == line
    and (pattern + line) & 56 == pattern
}

// A cell's parts, as numbers that are added and not as bits.
proof fn joins_cell(idle: Int, pattern: u8, operation: u8, next: u8, if_zero: u8) {
  require 0 <= idle < counter_count, pattern & 56 == pattern, exists <= operation < 16

  spec cell = Cell.new(idle, pattern, operation, next, if_zero)
  spec bit = bit_of(idle, operation % 4)
  spec jump = if pattern & bit == 0 { if_zero } else { next }
  spec is_add = operation >= exists + adds
  claim cell.is_exit == if jump > packed_stop { 255 } else { 0 }
  claim if jump == packed_stop { cell.can_stop == 255 }
  claim cell.one & 63 == (if is_add { pattern | bit } else { pattern }) + jump % 8 by bits
  claim cell.other & 63 == (if is_add { pattern | bit } else { pattern & ~bit }) + jump % 8 by bits
  claim (pattern | bit) % 8 == 0 and (pattern & ~bit) % 8 == 0 and pattern % 8 == 0
}

// The jump that the cell has for a state is the one that the redirection takes.
proof fn takes_jump(
  space: Space,
  waiting: Waiting,
  line: PackedLine,
  at: PackedLine,
  found_zero: Bool,
) {
  require waiting.is_in(space), line < waiting.run.size(), at < waiting.run.size()

  spec program = redirection(space, waiting, line)
  spec jumps = waiting.run.jumps | waiting.exit
  spec jump = nibble(if found_zero { jumps >> 32 } else { jumps }, at)
  claim program.size == waiting.run.size()
  claim waiting.run.parts(at).operation == Parts.of(program[at]).operation
  claim jump == packed_stop
    or (jump <= packed_stop + 1
      and likeness.jump(program[at], found_zero) == if jump > packed_stop { line } else { jump })
  claim jump >= packed_stop or jump < program.size

  packed.packs_back(waiting.run, space.gain)
  packed.reads_operation(waiting.run, at)
  marks_jump(waiting.run.jumps, waiting.exit, at)
}

proof fn holds_next(cells: Cells, space: Space, waiting: Waiting, line: PackedLine, now: Snapshot) {
  require cells.describe(waiting),
    cells.are_settled(),
    waiting.is_in(space),
    line < waiting.run.size()
  require cells.hold(waiting, line, now),
    every counter in 0..counter_count { now.counters[counter] >= 0 }

  spec idle = waiting.run.idle_counter()
  spec program = redirection(space, waiting, line)

  require idle < counter_count, now.counters[idle] == 0 or waiting.run.lacks(exists + idle)

  claim cells.hold(waiting, line, meaning.step(program, now))

  next = meaning.step(program, now)
  operation = u8(waiting.run.parts(now.line).operation)
  jumps = waiting.run.jumps | waiting.exit
  pattern = pattern_at(idle, now)
  found_zero = pattern & bit_of(idle, operation % 4) == 0
  takes_jump(space, waiting, line, now.line, found_zero)
  counter = program[now.line].counter()
  is_add = program[now.line] is :add(_, _, _)
  prove counter == operation % 4 and is_add == (operation >= exists + adds)
  changes_pattern(idle, now, next, counter, is_add)
  prove next.line == likeness.jump(program[now.line], found_zero)
  splits_cell(pattern, now.line)
  k = pattern + now.line
  (if_any, if_zero) = (u8(nibble(jumps, now.line)), u8(nibble(jumps >> 32, now.line)))
  prove Cell.of(waiting, k) == Cell.new(idle, pattern, operation, if_any, if_zero)
  joins_cell(idle, pattern, operation, if_any, if_zero)
  prove has_all(cells.can_stop[k], Cell.of(waiting, k).can_stop)
  prove Cell.of(waiting, k).can_stop != 255
  prove 0 <= next.line < waiting.run.size()
  reached = pattern_at(idle, next) + next.line
  prove reached == cells.resolve(k, cells.one[k], line)
    or reached == cells.resolve(k, cells.other[k], line)
}

proof fn holds_on(cells: Cells, space: Space, waiting: Waiting, line: PackedLine, steps: Int) {
  require cells.describe(waiting),
    cells.are_settled(),
    waiting.is_in(space),
    line < waiting.run.size()
  require not has_bit(cells.can_stop[cells.start + line], line), steps > waiting.run.steps()

  spec program = redirection(space, waiting, line)
  claim cells.hold(waiting, line, after(program, start(), steps))

  decreases steps

  run = waiting.run
  idle = run.idle_counter()
  last = after(program, start(), steps - 1)
  if steps == run.steps() + 1 {
    packed.takes_next_exit(run, space.gain)
    packed.packs_back(run, space.gain)
    packed.reads_operation(run, run.line())
    candidates.runs_as_parent(space, run.code(space.gain), run.next_exit(), line, run.steps())
    prove last == snapshot(run.state())
    next = meaning.step(program, last)
    prove next.line == line
    prove every counter in 0..counter_count {
      (next.counters[counter] > 0) == run.is_in_use_after_exit(counter)
    }
  } else {
    holds_on(cells, space, waiting, line, steps - 1)
    prove every counter in 0..counter_count { last.counters[counter] >= 0 } by {
      meaning.never_negative(program, start(), steps - 1, counter)
    }

    if not run.lacks(exists + idle) {
      prove every at in 0..program.size {
        not (program[at] is :add(counter, _, _) and counter == idle)
      } by {
        takes_jump(space, waiting, line, at, false)
      }

      stays_empty(program, idle, steps - 1)
    }

    holds_next(cells, space, waiting, line, last)
  }
}

proof fn stays_empty(program: Program, idle: Counter, steps: Int) {
  require every at in 0..program.size {
    not (program[at] is :add(counter, _, _) and counter == idle)
  }

  claim after(program, start(), steps).counters[idle] == 0
}

proof fn fenced_forever(cells: Cells, waiting: Waiting, line: PackedLine) {
  require cells.describe(waiting),
    cells.are_settled(),
    not has_bit(cells.can_stop[cells.start + line], line)
  claim is_hopeless(waiting, line)

  prove every space: Space {
    if waiting.is_in(space) and line < waiting.run.size() {
      never_stops(redirection(space, waiting, line), start())
    }
  } by {
    program = redirection(space, waiting, line)
    prove every n: Number { is_running(program, after(program, start(), n.value)) } by {
      later = max(n.value, waiting.run.steps() + 1)
      holds_on(cells, space, waiting, line, later)
      if not is_running(program, after(program, start(), n.value)) {
        meaning.stays_stopped(program, start(), n.value, later)
      }
    }
  }
}
