// Tells whether a candidate can be fenced in, with the same answers as src/fence.stet, but faster.
//
// A cell is one word, with 6 bits for each counter and the line above them. The set of cells is a
// hash table that's used again for each fence.
import ./fence { Grain, grains, max_cells }
import ./machine { Amount, Program, State, counter_count }

const value_bits = 6
const value_count = 1 << value_bits  // No grain tells more values apart than this.
const line_shift = counter_count * value_bits
const slot_bits = 13
const slot_count = 1 << slot_bits

type Cell = u32

// What a line does to a blurred value, as the bits that it flips. A subtraction may have two
// results.
data Flips { one: u8 = 0, other: u8 = 0 }

// These are where each kind of line begins in a table of flips.
const skipping = 0
const adding = value_count
const subtracting = 2 * value_count

// A grain's arithmetic, at one gain. `orbits` has how many values the adds can make of each value.
data Tables { flips: [Flips; 256], orbits: [u8; value_count] }

// An instruction, as it applies to cells.
data Jump { shift: u8 = 0, kind: u8 = skipping, next: u8 = 0, if_zero: u8 = 0 }

// A slot holds a cell above the number of the fence that put it there, so it never needs clearing.
pub type Fencer {
  tables: [Tables; grains.size],
  jumps: [Jump; 32] = [Jump {}; 32],
  slots: Box<[u64; slot_count]> = Box.of([0; slot_count]),
  waiting: Box<[Cell; slot_count]> = Box.of([0; slot_count]),
  fence_number: u32 = 0,
}

// It's only for programs in which every add gives `gain`.
pub fn Fencer.new(gain: Amount) -> Fencer {
  var tables = [Tables { flips: [Flips {}; 256], orbits: [0; value_count] }; grains.size]
  for index, grain in grains { tables[index].fill(grain, gain) }
  Fencer { tables }
}

fn Tables.fill(edit self, grain: Grain, gain: Amount) {
  top = grain.exact_below + grain.modulus - 1
  for value in 0..=top {
    more = u8(value ^ grain.blur_sum(value, gain))
    less = u8(value ^ max(value - 1, 0))
    @flips[adding + value] = Flips { one: more, other: more }

    // The smallest blurred value also stands for larger ones, which stay blurred.
    other = if value == grain.exact_below { u8(value ^ top) } else { less }
    @flips[subtracting + value] = Flips { one: less, other }
  }

  for first in 0..=top {
    var seen: u64 = 0, value = first
    while ((seen >> value) & 1) == 0 {
      seen |= u64(1) << value
      value ^= @flips[adding + value].one
    }

    @orbits[first] = u8(seen.count_ones())
  }
}

// Returns true if any of the grains from `first` up to `end` rules out a stop from this state.
pub fn Fencer.encloses(
  edit self,
  program: Program,
  state: State,
  first: Size = 0,
  end: Size = grains.size,
) -> Bool {
  var added = 0, tested = 0
  for instruction in program {
    is_add = Int(instruction is :add(_, _, _))
    added |= is_add << instruction.counter()
    tested |= (1 - is_add) << instruction.counter()
  }

  // A counter that's never tested can't lead to a stop, and only multiplies the cells. So it's left
  // out, unless there might then be too many.
  untested = added & ~tested
  @load(program, untested)
  for index in first..end {
    var cell = u32(state.line) << line_shift, multiple = 1
    for counter, value in state.counters {
      blurred = grains[index].blur(value)
      cell |= u32(blurred) << (counter * value_bits)
      multiple *= if ((untested >> counter) & 1) == 1 { @tables[index].orbits[blurred] } else { 1 }
    }

    cells = @count_cells(cell, index, program.size) else continue
    if cells * multiple <= max_cells { return true }
    @load(program, 0)
    if @count_cells(cell, index, program.size) is not none { return true }
    @load(program, untested)
  }

  false
}

// `skipped` has a bit for each counter that's to be left as it is.
fn Fencer.load(edit self, program: Program, skipped: Int) {
  for line, instruction in program {
    counter = instruction.counter()
    [next, if_zero] = instruction.targets()
    kind = if instruction is :add(_, _, _) { adding } else { subtracting }
    @jumps[line] = Jump {
      shift: u8(counter * value_bits),
      kind: if ((skipped >> counter) & 1) == 1 { skipping } else { u8(kind) },
      next: u8(next),
      if_zero: u8(if_zero),
    }
  }
}

// Returns how many cells can be reached. Returns none if a stop can, or if there are too many.
fn Fencer.count_cells(edit self, start: Cell, grain: Size, lines: Size) -> Int? {
  number = @next_number()
  edit slots = @slots
  edit waiting = @waiting
  flips = @tables[grain].flips
  var line = start >> line_shift, values = start % (1 << line_shift), cells = 0, forks = 0
  loop {
    cell = (line <<% line_shift) | values
    if not add(edit slots, cell, number) {
      if forks == 0 { return cells }
      forks -= 1
      (line, values) = (waiting[forks] >> line_shift, waiting[forks] % (1 << line_shift))
      continue
    }

    cells += 1
    if line >= lines or cells > max_cells { return none }
    jump = @jumps[Int(line & 31)]
    shift = Int(jump.shift & 31)
    value = u8.wrap(values >> shift) % value_count
    flip = flips[jump.kind | value]
    (next, if_zero) = (jump.next, jump.if_zero)
    line = if value == 0 { if_zero } else { next }

    // This is always stored and seldom kept, since a branch here would be hard to predict.
    waiting[forks] = (line <<% line_shift) | (values ^ (u32(flip.other) <<% shift))
    forks += Int(flip.other != flip.one)
    values ^= u32(flip.one) <<% shift
  }
}

fn Fencer.next_number(edit self) -> u32 {
  if @fence_number == u32.max_value() {
    @slots.fill(0)
    @fence_number = 0
  }

  @fence_number += 1
  @fence_number
}

// Returns false if the cell was there already.
inline fn add(edit slots: [u64; slot_count], cell: Cell, fence_number: u32) -> Bool {
  entry = (u64(cell) << 32) | fence_number
  var at = Int((cell *% 0x9e37_79b1) >> (32 - slot_bits))
  while u32.wrap(slots[at]) == fence_number {
    if slots[at] == entry { return false }
    at = (at + 1) % slot_count
  }

  slots[at] = entry
  true
}
