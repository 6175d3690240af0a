// Generates every program up to a length, once.
//
// A candidate starts with all of its jumps set to stop. Only when a run reaches one of those does
// it matter where that jump might have gone instead, so that's when the alternatives are generated.
// Lines and counters are named in the order in which the run first uses them. So no candidate is a
// renaming of another, and none differs from another only in code that never runs.
part proofs/candidates

import ./likeness { Naming, begins_like, gift, jump, matches }
import ./machine { Amount, Exit, Instruction, Program, counter_count, stop }
import ./meaning { adds_only, after, is_running, start, stops_after, stops_at }

pub type Length = Int where 1 <= it <= machine.max_lines

// The programs that have at most `length` lines, and in which every add gives `gain`.
pub data Space { length: Length, gain: Amount }

pub spec fn Space.has(self, program: Program) -> Bool {
  1 <= program.size <= @length and adds_only(program, @gain)
}

pub type Candidate = List<Instruction>

// Returns the candidates of one line.
pub fn Space.firsts(self) -> [Candidate; 2] {
  claim every first in result { @has_candidate(first) }

  // Each program begins like just one of them.
  claim every program: Candidate {
    if @has(program) {
      begins_like(program, result[0]) != begins_like(program, result[1])
    }
  } by {
    if @has(program) { begins_like_one_first(self, program) }
  }

  [[@new_line(0)], [@new_line(1)]]
}

// Returns the candidates that go on from the exit at which `program` stopped.
pub fn Space.extensions(self, program: Program, exit: Exit) -> List<Candidate> {
  require exit.line < program.size <= @length
  claim result.size == @choice_count(program)
  claim every choice, extension in result { extension == @extension(program, exit, choice) }

  List.filled_by(@extension_count(program), choice => {
    var changed = copy program
    changed[exit.line] = program[exit.line].redirected(exit.found_zero, min(choice, program.size))
    if choice >= program.size { changed.push(@new_line(choice - program.size)) }
    changed
  })
}

// Returns the extension that a program begins like, if it goes on where `parent` has a stop.
// `lines` has the program's name for each of the parent's lines.
pub fn Space.extension_like(
  self,
  parent: Program,
  exit: Exit,
  program: Program,
  lines: [Int],
) -> Candidate {
  proved require @is_open_at(parent, exit), @has(program), matches(parent, program, lines)
  proved require jump(program[lines[exit.line]], exit.found_zero) < program.size
  claim @has_candidate(result) and matches(result, program, lines_past(exit, program, lines))

  proof makes_choice(self, parent, exit, program, lines)
  choice = find_choice(parent, exit, program, lines)
  proof extension_is_candidate(self, parent, exit, choice)
  @extensions(parent, exit)[choice]
}

fn find_choice(parent: Program, exit: Exit, program: Program, lines: [Int]) -> Int {
  proved require matches(parent, program, lines), exit.line < parent.size
  proved require jump(program[lines[exit.line]], exit.found_zero) < program.size
  claim result == choice_made(parent, exit, program, lines)

  target = program[lines[exit.line]].target(exit.found_zero)
  if lines.find(target) is some(line) { return line }

  next = program[target]
  counter = match lines.find_where(line => program[line].counter() == next.counter()) {
    some(line) => parent[line].counter()
    none => first_unused_counter(parent)
  }

  parent.size + 2 * counter + Int(next is :subtract(_, _, _))
}

pub fn Space.extension_count(self, program: Program) -> Int {
  claim result == @choice_count(program)

  program.size + if program.size < @length { 2 * usable_counters(program) } else { 0 }
}

// A new line can use any counter that the program has used, or the first that it hasn't.
fn usable_counters(program: Program) -> Int {
  claim result == min(used_counters(program) + 1, counter_count)

  min(first_unused_counter(program) + 1, counter_count)
}

fn first_unused_counter(program: Program) -> Int {
  claim result == used_counters(program)

  var used = 0
  for instruction in program { used = max(used, instruction.counter() + 1) }

  used
}

// The new lines are numbered by counter, with each add before its subtraction.
pub fn Space.new_line(self, number: Int) -> Instruction {
  require 0 <= number < 2 * counter_count

  if number % 2 == 0 { :add(number / 2, @gain, stop) } else { :subtract(number / 2, stop, stop) }
}
