// Tells whether a candidate can be fenced in, with the same answers as src/fence.stet, but faster.
//
// A cell is one word, with 6 bits for each counter and the line above them. The set of cells is a
// hash table that's used again for each fence.
import ./fence { Grain, grains, max_cells }
import ./machine { Amount, Program, State, counter_count }

const value_bits = 6
const value_count = 1 << value_bits  // No grain tells more values apart than this.
const line_shift = counter_count * value_bits
const slot_bits = 13
const slot_count = 1 << slot_bits

type Cell = u32

// What an instruction can do to a blurred value. If there's only one result, it's given twice.
type Results = [[u8; 2]; value_count]

// A slot holds a cell above the number of the fence that put it there, so it never needs clearing.
pub type Fencer {
  added: [Results; grains.size],
  subtracted: [Results; grains.size],
  slots: List<u64> = List.filled(slot_count, 0),
  waiting: List<Cell> = [],
  fence_number: u32 = 0,
}

// It's only for programs in which every add gives `gain`.
pub fn Fencer.new(gain: Amount) -> Fencer {
  var added = [[[u8(0); 2]; value_count]; grains.size]
  var subtracted = [[[u8(0); 2]; value_count]; grains.size]
  for index, grain in grains {
    top = grain.exact_below + grain.modulus - 1
    for value in 0..=top {
      added[index][value] = [u8(grain.blur_sum(value, gain)); 2]
      less = max(value - 1, 0)
      subtracted[index][value] = [u8(less), u8(if value == grain.exact_below { top } else { less })]
    }
  }

  Fencer { added, subtracted }
}

// Returns true if any of the grains from `first` up to `end` rules out a stop from this state.
pub fn Fencer.encloses(
  edit self,
  program: Program,
  state: State,
  first: Size = 0,
  end: Size = grains.size,
) -> Bool {
  for index in first..end {
    if @encloses_at(program, state, index) { return true }
  }

  false
}

fn Fencer.encloses_at(edit self, program: Program, state: State, index: Size) -> Bool {
  @clear()
  var cell = cell_of(state, grains[index]), cells = 0
  loop {
    while not @add(cell) { cell = @waiting.pop() else return true }
    cells += 1
    line = Int(cell >> line_shift)
    if line >= program.size or cells > max_cells { return false }

    shift = program[line].counter() * value_bits
    value = Int(cell >> shift) % value_count
    others = cell & ((1 << line_shift) - 1) & ~(u32(value_count - 1) << shift)
    (results, next) = match program[line] {
      :add(_, _, next) => (@added[index][value], next)
      :subtract(_, next, if_zero) =>
        (@subtracted[index][value], if value == 0 { if_zero } else { next })
    }

    moved = others | (u32(next) << line_shift)
    if results[0] != results[1] { @waiting.push(moved | (u32(results[1]) << shift)) }
    cell = moved | (u32(results[0]) << shift)
  }
}

fn cell_of(state: State, grain: Grain) -> Cell {
  var cell = u32(state.line) << line_shift
  for counter, value in state.counters { cell |= u32(grain.blur(value)) << (counter * value_bits) }
  cell
}

fn Fencer.clear(edit self) {
  if @fence_number == u32.max_value() {
    @slots.fill(0)
    @fence_number = 0
  }

  @fence_number += 1
  @waiting.clear()
}

// Returns false if the cell was there already.
inline fn Fencer.add(edit self, cell: Cell) -> Bool {
  entry = (u64(cell) << 32) | @fence_number
  var at = Int((cell *% 0x9e37_79b1) >> (32 - slot_bits))
  while u32.wrap(@slots[at]) == @fence_number {
    if @slots[at] == entry { return false }
    at = (at + 1) % slot_count
  }

  @slots[at] = entry
  true
}
