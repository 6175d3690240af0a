// Proves that a run never stops, when it has no loop that could be summarized, by putting a fence
// around everywhere that it could go.
//
// A counter's value is blurred, so that a large one is known only by its remainder. That leaves
// finitely many cells for the machine to be in. If no stop can be reached from the current cell,
// whichever values the cells stand for, then the real machine can't reach one either.
import ./machine { Amount, Count, Counters, Line, Program, State, counter_count }

// Past this, a fence is given up.
const max_cells = 5000

// Values below `exact_below` are told apart, and the rest only by their remainder.
pub data Grain { exact_below: Amount, modulus: Amount } where exact_below <= 1000, modulus <= 1000

// Returns the smallest value that can't be told from this one.
fn Grain.blur(self, value: Count) -> Count {
  if value < @exact_below { value } else { @exact_below + (value - @exact_below) % @modulus }
}

// Returns the blur of a sum, without forming a sum that may be too large.
fn Grain.blur_sum(self, value: Count, amount: Count) -> Count {
  @blur(@blur(value) + @blur(amount))
}

data Cell { line: Line, counters: Counters }

fn Grain.cell(self, state: State) -> Cell {
  var counters = state.counters
  for i in 0..counter_count { counters[i] = @blur(state.counters[i]) }
  Cell { line: state.line, counters }
}

pub data Fence { grain: Grain, cells: Size }

// Returns none if a stop can't be ruled out at this grain.
pub fn Fence.around(program: Program, state: State, grain: Grain) -> Fence? {
  start = grain.cell(state)
  var inside = Set.of([start]), waiting: List<Cell> = [start]
  while waiting.pop() is some(cell) {
    if cell.line >= program.size or inside.size > max_cells { return none }
    for next in cell.successors(program, grain) {
      if inside.add(next) { waiting.push(next) }
    }
  }

  Fence { grain, cells: inside.size }
}

// Returns the cells that one step can lead to. If there's only one, it's given twice.
fn Cell.successors(self, program: Program, grain: Grain) -> [Cell; 2] {
  require @line < program.size

  counter = program[@line].counter()
  value = @counters[counter]
  match program[@line] {
    :add(_, amount, next) => [@moved(next, counter, grain.blur_sum(value, amount)); 2]
    :subtract(_, _, if_zero) if value == 0 => [@moved(if_zero, counter, 0); 2]
    :subtract(_, next, _) => {
      // The smallest blurred value also stands for larger ones, which stay blurred.
      other = if value == grain.exact_below { value + grain.modulus - 1 } else { value - 1 }
      [@moved(next, counter, other), @moved(next, counter, value - 1)]
    }
  }
}

fn Cell.moved(self, line: Line, counter: machine.Counter, value: Count) -> Cell {
  var counters = @counters
  counters[counter] = value
  Cell { line, counters }
}
