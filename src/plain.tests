// What the tests compare with: a machine that only ever takes one step at a time. It shares no code
// with the real one. This file also makes programs for it to run.
import big { Integer }
import random
import ./machine { Instruction, Program, State }
import ./notation

// Returns the state after `steps` more steps, or the one in which the machine stops, if that's
// sooner.
pub fn run(program: Program, start: State, steps: Int) -> State {
  var line = start.line, counters = start.counters, taken = 0
  while taken < steps and line < program.size {
    taken += 1
    match program[line] {
      :add(counter, amount, next) => {
        counters[counter] += amount
        line = next
      }
      :subtract(counter, next, if_zero) => {
        line = if counters[counter] > 0 { next } else { if_zero }
        if counters[counter] > 0 { counters[counter] -= 1 }
      }
    }
  }

  State { line, counters, steps: start.steps + taken }
}

// Like `run` from the start, but its counters have no limit.
pub fn run_wide(program: Program, steps: Int) -> State<Integer> {
  var line = 0, counters = [Integer.from_int(0); machine.counter_count], taken = 0
  while taken < steps and line < program.size {
    taken += 1
    match program[line] {
      :add(counter, amount, next) => {
        counters[counter] = counters[counter].add_int(amount)
        line = next
      }
      :subtract(counter, next, if_zero) => {
        line = if counters[counter].sign() > 0 { next } else { if_zero }
        counters[counter] = counters[counter].sub_int(counters[counter].sign())
      }
    }
  }

  State { line, counters, steps: Integer.from_int(taken) }
}

// Keeps every state of the first `steps` steps. If one comes back, returns how many steps it first
// came after, and how many it came back after.
pub fn first_repeat(program: Program, steps: Int) -> (Int, Int)? {
  var state = State {}, seen = Map<(Int, machine.Counters), Int>()
  while state.steps <= steps and state.line < program.size {
    place = (Int(state.line), state.counters)
    if seen.get(place) is some(earlier) { return (earlier, state.steps) }
    seen[place] = state.steps
    state = run(program, state, 1)
  }

  none
}

// Most jumps go to the next line, so that the program has long paths and loops inside loops.
pub fn random_program(edit rng: random.Rng) -> List<Instruction> {
  size = 2 + rng.below(9)
  counters = 1 + rng.below(machine.counter_count)
  var program = List<Instruction>()
  for line in 0..size {
    counter = rng.below(counters)
    next = if rng.below(3) > 0 { (line + 1) % size } else { rng.below(size) }
    program.push(match rng.below(8) {
      0..=3 => :add(counter, 1 + rng.below(5), next)
      4 => :subtract(counter, next, machine.stop)
      else => :subtract(counter, next, rng.below(size))
    })
  }

  program
}

// About half of its amounts are of any size up to the largest.
pub fn random_large_program(edit rng: random.Rng) -> List<Instruction> {
  var program = random_program(edit rng)
  for edit instruction in program {
    if instruction is :add(counter, _, next) and rng.below(2) == 0 {
      instruction = :add(counter, Int.max_value() >> rng.below(63), next)
    }
  }

  program
}

// Few random programs come back to a state with no loop or fence to show for it. In these, a and b
// count down and are refilled, each at its own rate, which makes for a long round. The stop needs d
// to run out before c, and no fence can rule that out.
pub fn random_circle(edit rng: random.Rng) -> List<Instruction> {
  (first, a, b, both) = (1 + rng.below(20), 1 + rng.below(9), 1 + rng.below(9), 15 + rng.below(9))
  notation.parse("a+{first}B a-DC a+{a}D b-FE b+{b}F c+{both}G d+{both}H c-IB d-H.")
}

pub fn random_counters(edit rng: random.Rng) -> machine.Counters {
  [rng.below(4), rng.below(4), rng.below(9), rng.below(30)]
}

// Makes every add give the same amount, as in a hunt.
pub fn with_gain(program: Program, gain: Int) -> List<Instruction> {
  program.map(instruction => match instruction {
    :add(counter, _, next) => Instruction.add(counter, gain, next)
    :subtract(_, _, _) => instruction
  })
}
