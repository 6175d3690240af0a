// Generates every program up to a length, once.
//
// A candidate starts with all of its jumps set to stop. Only when a run reaches one of those does
// it matter where that jump might have gone instead, so that's when the alternatives are generated.
// Lines and counters are named in the order in which the run first uses them. So no candidate is a
// renaming of another, and none differs from another only in code that never runs.
import ./machine { Amount, Exit, Instruction, Line, Program, stop }

pub type Length = Int where 1 <= it <= machine.max_lines

// The programs that have at most `length` lines, and in which every add gives `gain`.
pub data Space { length: Length, gain: Amount }

pub type Candidate = List<Instruction>

// Calls `visit` with each candidate of one line.
pub fn Space.each_first(self, visit: fn(take Candidate)) {
  @each_new_line([], instruction => visit([instruction]))
}

// Calls `visit` with each candidate that goes on from the exit at which `program` stopped.
pub fn Space.each_extension(self, program: Program, exit: Exit, visit: fn(take Candidate)) {
  for line in 0..program.size { visit(redirected(program, exit, line)) }
  if program.size >= @length { return }
  @each_new_line(program, instruction => {
    var longer = redirected(program, exit, program.size)
    longer.push(instruction)
    visit(longer)
  })
}

pub fn Space.extension_count(self, program: Program) -> Int {
  program.size + if program.size < @length { 2 * usable_counters(program) } else { 0 }
}

// A new line can use any counter that the program has used, or the first that it hasn't.
fn usable_counters(program: Program) -> Int {
  var used = 0
  for instruction in program { used = max(used, instruction.counter() + 1) }
  min(used + 1, machine.counter_count)
}

fn Space.each_new_line(self, program: Program, visit: fn(Instruction)) {
  for counter in 0..usable_counters(program) {
    visit(:add(counter, @gain, stop))
    visit(:subtract(counter, stop, stop))
  }
}

fn redirected(program: Program, exit: Exit, target: Line) -> Candidate {
  var changed = copy program
  changed[exit.line] = program[exit.line].redirected(exit.found_zero, target)
  changed
}
