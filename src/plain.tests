// What the tests compare with: a machine that only ever takes one step at a time. It shares no code
// with the real one. This file also makes programs for it to run.
import random
import ./machine { Instruction, Program, State }

// Returns the state after `steps` more steps, or the one in which the machine stops, if that's
// sooner.
pub fn run(program: Program, start: State, steps: Int) -> State {
  var line = start.line, counters = start.counters, taken = 0
  while taken < steps and line < program.size {
    taken += 1
    match program[line] {
      :add(counter, amount, next) => {
        counters[counter] += amount
        line = next
      }
      :subtract(counter, next, if_zero) => {
        line = if counters[counter] > 0 { next } else { if_zero }
        if counters[counter] > 0 { counters[counter] -= 1 }
      }
    }
  }

  State { line, counters, steps: start.steps + taken }
}

// Most jumps go to the next line, so that the program has long paths and loops inside loops.
pub fn random_program(edit rng: random.Rng) -> List<Instruction> {
  size = 2 + rng.below(9)
  counters = 1 + rng.below(machine.counter_count)
  var program = List<Instruction>()
  for line in 0..size {
    counter = rng.below(counters)
    next = if rng.below(3) > 0 { (line + 1) % size } else { rng.below(size) }
    program.push(match rng.below(8) {
      0..=3 => :add(counter, 1 + rng.below(5), next)
      4 => :subtract(counter, next, machine.stop)
      else => :subtract(counter, next, rng.below(size))
    })
  }

  program
}

pub fn random_counters(edit rng: random.Rng) -> machine.Counters {
  [rng.below(4), rng.below(4), rng.below(9), rng.below(30)]
}

// Makes every add give the same amount, as in a hunt.
pub fn with_gain(program: Program, gain: Int) -> List<Instruction> {
  program.map(instruction => match instruction {
    :add(counter, _, next) => Instruction.add(counter, gain, next)
    :subtract(_, _, _) => instruction
  })
}
