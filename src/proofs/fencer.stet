// Why a run can't leave a packed fence.
part of fencer

spec fn field(cell: Cell, counter: Int) -> Int {
  require 0 <= counter < counter_count

  (cell >> (counter * value_bits)) & (value_count - 1)
}

// The cell stands for this state, among others. It says nothing of a counter that's never tested.
spec fn covers(program: Program, grain: Grain, cell: Cell, now: Snapshot) -> Bool {
  now.line == cell >> line_shift and every counter in 0..counter_count {
    if meaning.tests(program, counter) {
      grain.blurred(now.counters[counter]) == field(cell, counter)
    }
  }
}

spec fn follows_at(flips: [Flips; 256], grain: Grain, gain: Int, value: Int) -> Bool {
  if not 0 <= value < value_count { return false }
  (more, less) = (flips[adding + value], flips[subtracting + value])
  value ^ more.one == grain.blurred(grain.blurred(value) + grain.blurred(gain))
    and value ^ less.one == max(value - 1, 0)
    and if value == grain.exact_below { value ^ less.other == value + grain.modulus - 1 }
}

// The table does the grain's arithmetic, and no flip spills into the next counter.
spec fn follows(flips: [Flips; 256], grain: Grain, gain: Int) -> Bool {
  opaque

  (every at in 0..256 {
    flips[at].one < value_count and flips[at].other < value_count
  })
    and every value in 0..grain.exact_below + grain.modulus {
      follows_at(flips, grain, gain, value)
    }
}

spec fn Jump.stands_for(self, program: Program, line: Int) -> Bool {
  0 <= line < program.size and match program[line] {
    :add(counter, _, next) => @shift == counter * value_bits
      and @next == next
      and @if_zero == next
      and (@kind == adding or (@kind == skipping and not meaning.tests(program, counter)))
    :subtract(counter, next, if_zero) => @shift == counter * value_bits
      and @next == next
      and @if_zero == if_zero
      and @kind == subtracting
  }
}

spec fn has_loaded(jumps: [Jump; 32], program: Program) -> Bool {
  program.size <= 32 and every line in 0..program.size { jumps[line].stands_for(program, line) }
}

// No slot is from a later fence, and each one from this fence has a cell that's inside it.
spec fn holds_only(slots: [u64; slot_count], fence_number: u32, inside: [Cell]) -> Bool {
  every at in 0..slot_count {
    u32.wrap(slots[at]) <= fence_number
      and if u32.wrap(slots[at]) == fence_number { inside.has(u32.wrap(slots[at] >> 32)) }
  }
}

// The cell has been visited, or will be.
spec fn is_known(
  cell: Cell,
  inside: [Cell],
  current: Cell,
  waiting: [Cell; slot_count],
  forks: Int,
) -> Bool {
  inside.has(cell)
    or cell == current
    or any fork in 0..min(forks, slot_count) { waiting[fork] == cell }
}

spec fn flipped(cell: Cell, line: u8, shift: Int, flip: u8) -> Cell {
  (u32(line) <<% line_shift) | ((cell & ((1 << line_shift) - 1)) ^ (u32(flip) <<% (shift & 31)))
}

spec fn successor(jumps: [Jump; 32], flips: [Flips; 256], cell: Cell, is_other: Bool) -> Cell {
  jump = jumps[Int((cell >> line_shift) & 31)]
  value = u8.wrap((cell & ((1 << line_shift) - 1)) >> Int(jump.shift & 31)) % value_count
  flip = flips[jump.kind | value]
  line = if value == 0 { jump.if_zero } else { jump.next }
  flipped(cell, line, jump.shift, if is_other { flip.other } else { flip.one })
}

proof fn flips_one_field(cell: Cell, line: u8, counter: Int, flip: u8) {
  require 0 <= counter < counter_count, flip < value_count

  spec next = flipped(cell, line, counter * value_bits, flip)
  claim next >> line_shift == line
  claim field(next, counter) == field(cell, counter) ^ flip
  claim every other in 0..counter_count {
    other == counter or field(next, other) == field(cell, other)
  }

  claim u8.wrap((cell & ((1 << line_shift) - 1)) >> (counter * value_bits)) % value_count
    == field(cell, counter)
}

proof fn blurs_step(grain: Grain, value: Int, gain: Int) {
  require value >= 0, gain >= 0

  spec blurred = grain.blurred(value)
  claim grain.blurred(value + gain) == grain.blurred(grain.blurred(blurred) + grain.blurred(gain))
  claim 0 <= blurred < grain.exact_below + grain.modulus and (blurred == 0) == (value == 0)
  claim value == 0
    or grain.blurred(value - 1) == blurred - 1
    or (blurred == grain.exact_below and grain.blurred(value - 1) == blurred + grain.modulus - 1)
}

proof fn successors_cover(
  program: Program,
  grain: Grain,
  gain: Int,
  jumps: [Jump; 32],
  flips: [Flips; 256],
  cell: Cell,
  now: Snapshot,
) {
  require gain >= 1,
    adds_only(program, gain),
    has_loaded(jumps, program),
    follows(flips, grain, gain)
  require is_running(program, now), covers(program, grain, cell, now)
  claim covers(program, grain, successor(jumps, flips, cell, false), meaning.step(program, now))
    or covers(program, grain, successor(jumps, flips, cell, true), meaning.step(program, now))

  jump = jumps[now.line]
  prove jump.stands_for(program, now.line)
  counter = program[now.line].counter()
  value = field(cell, counter)
  flip = flips[jump.kind + value]
  line = if value == 0 { jump.if_zero } else { jump.next }
  flips_one_field(cell, line, counter, flip.one)
  flips_one_field(cell, line, counter, flip.other)
  prove jump.kind | u8(value) == jump.kind + value
  if meaning.tests(program, counter) {
    blurs_step(grain, now.counters[counter], gain)
    prove follows_at(flips, grain, gain, value)
  }
}

proof fn fenced_forever(
  program: Program,
  grain: Grain,
  gain: Int,
  jumps: [Jump; 32],
  flips: [Flips; 256],
  inside: [Cell],
  start: Cell,
) {
  require gain >= 1,
    adds_only(program, gain),
    has_loaded(jumps, program),
    follows(flips, grain, gain)
  require inside.has(start), is_closed(program, jumps, flips, inside)
  claim every now: Snapshot {
    if covers(program, grain, start, now) { never_stops(program, now) }
  }

  prove every now: Snapshot {
    if covers(program, grain, start, now) { never_stops(program, now) }
  } by {
    prove every n: Number { is_running(program, after(program, now, n.value)) } by {
      stays_covered(program, grain, gain, jumps, flips, inside, start, now, max(n.value, 0))
    }
  }
}

spec fn is_closed(
  program: Program,
  jumps: [Jump; 32],
  flips: [Flips; 256],
  inside: [Cell],
) -> Bool {
  every cell in inside {
    cell >> line_shift < program.size
      and inside.has(successor(jumps, flips, cell, false))
      and inside.has(successor(jumps, flips, cell, true))
  }
}

proof fn stays_covered(
  program: Program,
  grain: Grain,
  gain: Int,
  jumps: [Jump; 32],
  flips: [Flips; 256],
  inside: [Cell],
  start: Cell,
  now: Snapshot,
  steps: Int,
) {
  require gain >= 1,
    adds_only(program, gain),
    has_loaded(jumps, program),
    follows(flips, grain, gain)
  require inside.has(start), is_closed(program, jumps, flips, inside)
  require covers(program, grain, start, now), steps >= 0
  claim any cell in inside { covers(program, grain, cell, after(program, now, steps)) }
  decreases steps

  if steps > 0 {
    stays_covered(program, grain, gain, jumps, flips, inside, start, now, steps - 1)
    last = after(program, now, steps - 1)
    prove every cell in inside {
      if covers(program, grain, cell, last) {
        any next in inside { covers(program, grain, next, meaning.step(program, last)) }
      }
    } by {
      successors_cover(program, grain, gain, jumps, flips, cell, last)
    }
  }
}
