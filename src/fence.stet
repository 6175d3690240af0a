// Proves that a run never stops, when it has no loop that could be summarized, by putting a fence
// around everywhere that it could go.
//
// A counter's value is blurred, so that a large one is known only by its remainder. That leaves
// finitely many cells for the machine to be in. If no stop can be reached from the current cell,
// whichever values the cells stand for, then the real machine can't reach one either.
part proofs/fence

import ./machine { Amount, Count, Line, Program, State, counter_count }
import ./meaning { Number, Snapshot, after, is_running, never_stops, snapshot }
import ./whole { Whole }

// Past this, a fence is given up.
pub const max_cells = 5000

// Values below `exact_below` are told apart, and the rest only by their remainder.
pub data Grain { exact_below: Amount, modulus: Amount } where exact_below <= 1000, modulus <= 1000

// The coarser grains are quicker to try, and the finer ones prove more.
pub const grains = [
  Grain { exact_below: 1, modulus: 1 },
  Grain { exact_below: 3, modulus: 2 },
  Grain { exact_below: 9, modulus: 1 },
  Grain { exact_below: 4, modulus: 12 },
  Grain { exact_below: 4, modulus: 7 },
  Grain { exact_below: 4, modulus: 5 },
  Grain { exact_below: 15, modulus: 42 },
]

// Returns the smallest value that can't be told from this one.
pub fn Grain.blur(self, value: Count) -> Count {
  claim result == @blurred(value)

  if value < @exact_below { value } else { @exact_below + (value - @exact_below) % @modulus }
}

// Blurs a count of any size.
fn Grain.blur_whole<N: Whole>(self, count: N) -> Count {
  proved require count.value() >= 0
  claim result == @blurred(count.value())

  if count.to_int() is some(value) { return @blur(value) }
  @exact_below + count.difference(N.from_int(@exact_below)).remainder(@modulus)
}

// Returns the blur of a sum, without forming a sum that may be too large.
pub fn Grain.blur_sum(self, value: Count, amount: Count) -> Count {
  claim result == @blurred(@blurred(value) + @blurred(amount))

  @blur(@blur(value) + @blur(amount))
}

data Cell { line: Line, counters: [Count; counter_count] }

fn Grain.cell<N: Whole>(self, state: State<N>) -> Cell {
  claim @covers(result, snapshot(state))

  var counters: [Count; counter_count] = [0; counter_count]
  for i in 0..counter_count { counters[i] = @blur_whole(state.counters[i]) }
  Cell { line: state.line, counters }
}

pub data Fence { grain: Grain, cells: Size }

// Returns none if a stop can't be ruled out at this grain.
pub fn Fence.around<N: Whole>(program: Program, state: State<N>, grain: Grain) -> Fence? {
  claim if result is not none { never_stops(program, snapshot(state)) }
  claim terminates

  start = grain.cell(state)
  var inside = Set.of([start]), waiting: List<Cell> = [start]
  while waiting.pop() is some(cell) {
    invariant inside.has(start)
    invariant every each in inside { waiting.has(each) or grain.stays_in(program, each, inside) }

    if cell.line >= program.size or inside.size > max_cells { return none }
    [one, other] = cell.successors(program, grain)
    if inside.add(one) { waiting.push(one) }
    if inside.add(other) { waiting.push(other) }
  }

  proof fenced_forever(program, grain, inside, start, snapshot(state))
  Fence { grain, cells: inside.size }
}

// Returns the cells that one step can lead to. If there's only one, it's given twice.
fn Cell.successors(self, program: Program, grain: Grain) -> [Cell; 2] {
  require @line < program.size
  claim grain.leads_to(program, self, result[0], result[1]) by {
    successors_cover(program, grain, self, result[0], result[1])
  }

  counter = program[@line].counter()
  value = @counters[counter]
  match program[@line] {
    :add(_, amount, next) => [@moved(next, counter, grain.blur_sum(value, amount)); 2]
    :subtract(_, _, if_zero) if value == 0 => [@moved(if_zero, counter, 0); 2]
    :subtract(_, next, _) => {
      // The smallest blurred value also stands for larger ones, which stay blurred.
      other = if value == grain.exact_below { value + grain.modulus - 1 } else { value - 1 }
      [@moved(next, counter, other), @moved(next, counter, value - 1)]
    }
  }
}

fn Cell.moved(self, line: Line, counter: machine.Counter, value: Count) -> Cell {
  var counters = @counters
  counters[counter] = value
  Cell { line, counters }
}
