// Tells whether a candidate can be fenced in, with the same answers as src/fence.stet, but faster.
//
// A cell is one word, with 6 bits for each counter and the line above them. The set of cells is a
// hash table that's used again for each fence.
part proofs/fencer

import ./fence { Grain, grains, max_cells }
import ./machine { Amount, Program, State, counter_count }
import ./meaning { Number, Snapshot, adds_only, after, is_running, never_stops, snapshot }

const value_bits = 6
const value_count = 1 << value_bits  // No grain tells more values apart than this.
const line_shift = counter_count * value_bits
const slot_bits = 13
const slot_count = 1 << slot_bits

type Cell = u32
type Value = Int where 0 <= it < value_count

// What a line does to a blurred value, as the bits that it flips. A subtraction may have two
// results.
data Flips { one: u8 = 0, other: u8 = 0 }

fn Flips.between(value: Value, one: Value, other: Value) -> Flips {
  claim result.one < value_count and result.other < value_count
  claim value ^ result.one == one and value ^ result.other == other

  Flips { one: u8(value ^ one), other: u8(value ^ other) }
}

// These are where each kind of line begins in a table of flips.
const skipping = 0
const adding = value_count
const subtracting = 2 * value_count

// A grain's arithmetic, at one gain. `orbits` has how many values the adds can make of each value.
data Tables { flips: [Flips; 256], orbits: [u8; value_count] }

// An instruction, as it applies to cells.
data Jump { shift: u8 = 0, kind: u8 = skipping, next: u8 = 0, if_zero: u8 = 0 }

// A slot holds a cell above the number of the fence that put it there, so it never needs clearing.
pub type Fencer {
  pub readonly gain: ProofOnly<Amount>,
  tables: [Tables; grains.size],
  jumps: [Jump; 32] = [Jump {}; 32],
  slots: Box<[u64; slot_count]> = Box.of([0; slot_count]),
  waiting: Box<[Cell; slot_count]> = Box.of([0; slot_count]),
  fence_number: u32 = 0,
}
  claim every index in 0..grains.size { follows(@tables[index].flips, grains[index], @gain) }
  claim every at in 0..slot_count { u32.wrap(@slots[at]) <= @fence_number }

// It's only for programs in which every add gives `gain`.
pub fn Fencer.new(gain: Amount) -> Fencer {
  claim result.gain == gain

  var tables = [Tables { flips: [Flips {}; 256], orbits: [0; value_count] }; grains.size]
  for index, grain in grains { tables[index] = Tables.new(grain, gain) }

  Fencer { gain: proof_only(gain), tables }
}

fn Tables.new(grain: Grain, gain: Amount) -> Tables {
  require grain.exact_below + grain.modulus <= value_count
  claim follows(result.flips, grain, gain)

  var flips = [Flips {}; 256], orbits = [u8(0); value_count]
  top = grain.exact_below + grain.modulus - 1
  for value in 0..top + 1 {
    more = grain.blur_sum(value, gain)
    less = max(value - 1, 0)
    flips[adding + value] = Flips.between(value, more, more)

    // The smallest blurred value also stands for larger ones, which stay blurred.
    other = if value == grain.exact_below { top } else { less }
    flips[subtracting + value] = Flips.between(value, less, other)
  }

  for first in 0..=top {
    var seen: u64 = 0, value = first
    while ((seen >> value) & 1) == 0 {
      seen |= u64(1) << value
      value ^= flips[adding + value].one
    }

    orbits[first] = u8(seen.count_ones())
  }

  Tables { flips, orbits }
}

// Returns true if any of the grains from `first` up to `end` rules out a stop from this state.
pub fn Fencer.encloses(
  edit self,
  program: Program,
  state: State,
  first: Size = 0,
  end: Size = grains.size,
) -> Bool {
  require program.size <= machine.max_lines, end <= grains.size
  claim @gain == old @gain
  claim if result and adds_only(program, @gain) { never_stops(program, snapshot(state)) }

  var added = 0, tested = 0
  for line, instruction in program {
    invariant every counter in 0..counter_count {
      if meaning.tests(program[..line], counter) { ((tested >> counter) & 1) == 1 }
    }

    is_add = Int(instruction is :add(_, _, _))
    added |= is_add << instruction.counter()
    tested |= (1 - is_add) << instruction.counter()
  }

  // A counter that's never tested can't lead to a stop, and only multiplies the cells. So it's left
  // out, unless there might then be too many.
  untested = added & ~tested
  @load(program, untested)
  for index in first..end {
    var values: [Value; counter_count] = [0; counter_count], multiple = 1
    for counter, value in state.counters {
      blurred = grains[index].blur(value)
      values[counter] = blurred
      multiple *= if ((untested >> counter) & 1) == 1 { @tables[index].orbits[blurred] } else { 1 }
    }

    cell = cell_of(state.line, values)
    cells = @count_cells(cell, index, program) else continue
    if cells * multiple <= max_cells { return true }
    @load(program, 0)
    if @count_cells(cell, index, program) is not none { return true }
    @load(program, untested)
  }

  false
}

inline fn cell_of(line: machine.Line, values: [Value; counter_count]) -> Cell {
  claim result >> line_shift == line
  claim every counter in 0..counter_count { field(result, counter) == values[counter] } by bits

  var cell = u32(line) << line_shift
  for counter in 0..counter_count { cell |= u32(values[counter]) << (counter * value_bits) }
  cell
}

// `skipped` has a bit for each counter that's to be left as it is.
fn Fencer.load(edit self, program: Program, skipped: Int) {
  require program.size <= machine.max_lines
  proved require every counter in 0..counter_count {
    if ((skipped >> counter) & 1) == 1 { not meaning.tests(program, counter) }
  }

  claim has_loaded(@jumps, program)

  for line, instruction in program {
    counter = instruction.counter()
    [next, if_zero] = instruction.targets()
    kind = if instruction is :add(_, _, _) { adding } else { subtracting }
    @jumps[line] = Jump {
      shift: u8(counter * value_bits),
      kind: if ((skipped >> counter) & 1) == 1 { skipping } else { u8(kind) },
      next: u8(next),
      if_zero: u8(if_zero),
    }
  }
}

// Returns how many cells can be reached. Returns none if a stop can, or if there are too many.
fn Fencer.count_cells(edit self, start: Cell, grain: Size, program: Program) -> Int? {
  require grain < grains.size
  proved require has_loaded(@jumps, program)
  claim if result is some(cells) { 0 <= cells <= max_cells }
  claim if result is not none and adds_only(program, @gain) {
    every now: Snapshot {
      if covers(program, grains[grain], start, now) { never_stops(program, now) }
    }
  }

  number = @next_number()
  edit slots = @slots
  edit waiting = @waiting
  flips = @tables[grain].flips
  var line = start >> line_shift, values = start % (1 << line_shift), cells = 0, forks = 0
  spec var inside = List<Cell>()
  loop {
    spec current = (line <<% line_shift) | values

    invariant line < 256 and values < 1 << line_shift and 0 <= forks <= cells <= max_cells

    // The table only has cells that were visited, and the successors of those are all known.
    invariant holds_only(slots, number, inside)
    invariant inside.has(start) or current == start
    invariant every each in inside {
      each >> line_shift < program.size
        and is_known(successor(@jumps, flips, each, false), inside, current, waiting, forks)
        and is_known(successor(@jumps, flips, each, true), inside, current, waiting, forks)
    }

    cell = (line <<% line_shift) | values
    if not add(edit slots, cell, number, proof_only(inside)) {
      if forks == 0 {
        proof {
          if adds_only(program, @gain) {
            fenced_forever(program, grains[grain], @gain, @jumps, flips, inside, start)
          }
        }

        return cells
      }

      forks -= 1
      (line, values) = (waiting[forks] >> line_shift, waiting[forks] % (1 << line_shift))
      continue
    }

    spec inside = inside + [cell]
    cells += 1
    if line >= program.size or cells > max_cells { return none }
    jump = @jumps[Int(line & 31)]
    shift = Int(jump.shift & 31)
    value = u8.wrap(values >> shift) % value_count
    flip = flips[jump.kind | value]
    (next, if_zero) = (jump.next, jump.if_zero)
    line = if value == 0 { if_zero } else { next }

    // This is always stored and seldom kept, since a branch here would be hard to predict.
    waiting[forks] = (line <<% line_shift) | (values ^ (u32(flip.other) <<% shift))
    forks += Int(flip.other != flip.one)
    values ^= u32(flip.one) <<% shift
  }
}

fn Fencer.next_number(edit self) -> u32 {
  claim result == @fence_number and every at in 0..slot_count { u32.wrap(@slots[at]) < result }

  if @fence_number == u32.max_value() {
    @slots.fill(0)
    @fence_number = 0
  }

  @fence_number += 1
  @fence_number
}

// Returns false if the cell was there already.
inline fn add(
  edit slots: [u64; slot_count],
  cell: Cell,
  fence_number: u32,
  inside: ProofOnly<[Cell]>,
) -> Bool {
  proved require holds_only(slots, fence_number, inside)
  claim if result {
    holds_only(slots, fence_number, inside + [cell])
  } else {
    inside.has(cell) and slots == old slots
  }

  entry = (u64(cell) << 32) | fence_number
  var at = Int((cell *% 0x9e37_79b1) >> (32 - slot_bits))
  while u32.wrap(slots[at]) == fence_number {
    if slots[at] == entry { return false }
    at = (at + 1) % slot_count
  }

  slots[at] = entry
  true
}
