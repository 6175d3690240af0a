// What it means for a program to begin like a candidate, and why the two then share their fate.
// None of this is ever run.
import ./machine { Exit, Instruction, Program }
import ./meaning { Number, after, is_running, never_stops, start, stops_after, stops_at }

// For each line of a candidate, the line of another program that plays its part.
pub spec data Naming { lines: List<Int> }

pub spec fn jump(instruction: Instruction, found_zero: Bool) -> Int {
  match instruction {
    :add(_, _, next) => next
    :subtract(_, next, if_zero) => if found_zero { if_zero } else { next }
  }
}

// A subtraction gives nothing.
pub spec fn gift(instruction: Instruction) -> Int {
  if instruction is :add(_, amount, _) { amount } else { 0 }
}

// Under other names for its lines and counters, the program has each line of the candidate, and
// each jump that isn't a stop. It may have more lines, and may go on where the candidate stops.
pub spec fn matches(candidate: Program, program: Program, lines: [Int]) -> Bool {
  0 < candidate.size == lines.size
    and lines[0] == 0
    and (every i in 0..lines.size { 0 <= lines[i] < program.size })
    and (every i in 0..lines.size {
      (mine, theirs) = (candidate[i], program[lines[i]])
      (next, if_zero) = (jump(mine, false), jump(mine, true))
      gift(mine) == gift(theirs)
        and (next >= lines.size or jump(theirs, false) == lines[next])
        and (if_zero >= lines.size or jump(theirs, true) == lines[if_zero])
    })
    and every i in 0..lines.size {
      every j in 0..lines.size {
        (i == j) == (lines[i] == lines[j])
          and (candidate[i].counter() == candidate[j].counter())
            == (program[lines[i]].counter() == program[lines[j]].counter())
      }
    }
}

pub spec fn begins_like(program: Program, candidate: Program) -> Bool {
  opaque

  any naming: Naming { matches(candidate, program, naming.lines) }
}

// The two differ only in their names, if at all.
pub spec fn is_renaming(program: Program, candidate: Program) -> Bool {
  any naming: Naming {
    matches(candidate, program, naming.lines) and has_same_stops(candidate, program, naming.lines)
  }
}

spec fn has_same_stops(candidate: Program, program: Program, lines: [Int]) -> Bool {
  require matches(candidate, program, lines)

  program.size == lines.size and every i in 0..lines.size {
    every found_zero: Bool {
      if jump(candidate[i], found_zero) >= lines.size {
        jump(program[lines[i]], found_zero) >= lines.size
      }
    }
  }
}

pub proof fn named(candidate: Program, program: Program, naming: Naming) {
  require matches(candidate, program, naming.lines)
  claim begins_like(program, candidate)
}

pub proof fn is_no_shorter(candidate: Program, program: Program) {
  require begins_like(program, candidate)
  claim program.size >= candidate.size

  prove every naming: Naming {
    if matches(candidate, program, naming.lines) { program.size >= candidate.size }
  } by {
    pigeonhole_in_range(naming.lines, line => line, 0, program.size)
  }
}

// For as long as the candidate runs, the program is at the same line with the same counters.
proof fn keeps_in_step(candidate: Program, program: Program, lines: [Int], steps: Int) {
  require matches(candidate, program, lines), steps >= 0
  require is_running(candidate, after(candidate, start(), steps))

  spec mine = after(candidate, start(), steps)
  spec theirs = after(program, start(), steps)
  claim theirs.line == lines[mine.line] and theirs.steps == steps
  claim every i in 0..lines.size {
    mine.counters[candidate[i].counter()] == theirs.counters[program[lines[i]].counter()]
  }

  decreases steps

  if steps > 0 { keeps_in_step(candidate, program, lines, steps - 1) }
}

// A program that begins like an endless candidate is endless, so that one needn't be extended.
pub proof fn endless_alike(candidate: Program, program: Program) {
  require begins_like(program, candidate), never_stops(candidate, start())
  claim never_stops(program, start())

  prove every naming: Naming {
    if matches(candidate, program, naming.lines) { never_stops(program, start()) }
  } by {
    prove every n: Number { is_running(program, after(program, start(), n.value)) } by {
      if n.value > 0 { keeps_in_step(candidate, program, naming.lines, n.value) }
    }
  }
}

// The program gets to the candidate's last exit, and stops with it just if that's a stop there too.
pub proof fn stops_alike(
  candidate: Program,
  program: Program,
  lines: [Int],
  exit: Exit,
  steps: Int,
) {
  require matches(candidate, program, lines), stops_at(candidate, exit, steps)
  claim stops_after(program, steps)
    == (jump(program[lines[exit.line]], exit.found_zero) >= program.size)

  keeps_in_step(candidate, program, lines, steps - 1)
}

pub proof fn renames_itself(program: Program) {
  require program.size > 0
  claim is_renaming(program, program)

  naming = Naming { lines: range_list(0, program.size) }
  prove matches(program, program, naming.lines) and has_same_stops(program, program, naming.lines)
}

pub proof fn renamed_alike(candidate: Program, program: Program, steps: Int) {
  require is_renaming(program, candidate), candidate.size <= machine.max_lines
  claim begins_like(program, candidate)
  claim if stops_after(candidate, steps) { stops_after(program, steps) }

  prove every naming: Naming {
    if matches(candidate, program, naming.lines)
        and has_same_stops(candidate, program, naming.lines) {
      begins_like(program, candidate)
        and if stops_after(candidate, steps) { stops_after(program, steps) }
    }
  } by {
    if stops_after(candidate, steps) {
      meaning.ran_until(candidate, start(), steps - 1, steps)
      last = after(candidate, start(), steps - 1)
      found_zero = candidate[last.line] is :subtract(counter, _, _) and last.counters[counter] <= 0
      stops_alike(candidate, program, naming.lines, Exit { line: last.line, found_zero }, steps)
    }
  }
}

// The program begins like the candidate, and if either stops, both do after the same steps.
pub spec fn can_stand_for(candidate: Program, program: Program) -> Bool {
  opaque

  begins_like(program, candidate) and every steps: Number {
    stops_after(candidate, steps.value) == stops_after(program, steps.value)
  }
}

pub proof fn stands_if_both_stop(
  candidate: Program,
  program: Program,
  lines: [Int],
  exit: Exit,
  steps: Int,
) {
  require matches(candidate, program, lines), stops_at(candidate, exit, steps)
  require jump(program[lines[exit.line]], exit.found_zero) >= program.size
  claim can_stand_for(candidate, program)

  stops_alike(candidate, program, lines, exit, steps)
  prove every n: Number {
    stops_after(candidate, n.value) == stops_after(program, n.value)
  } by {
    if stops_after(candidate, n.value) { meaning.stops_once(candidate, n.value, steps) }
    if stops_after(program, n.value) { meaning.stops_once(program, n.value, steps) }
  }
}

pub proof fn stands_if_endless(candidate: Program, program: Program, lines: [Int]) {
  require matches(candidate, program, lines), never_stops(candidate, start())
  claim can_stand_for(candidate, program)

  endless_alike(candidate, program)
}

// The candidate has a stop at this exit, and the program goes on.
pub spec fn is_gap(
  candidate: Program,
  program: Program,
  lines: [Int],
  line: Int,
  found_zero: Bool,
) -> Bool {
  require matches(candidate, program, lines)

  0 <= line < candidate.size
    and jump(candidate[line], found_zero) >= candidate.size
    and jump(program[lines[line]], found_zero) < program.size
}

pub spec fn has_no_gap(candidate: Program, program: Program, lines: [Int], end: Int) -> Bool {
  require matches(candidate, program, lines)

  every line in 0..end {
    not is_gap(candidate, program, lines, line, false)
      and not is_gap(candidate, program, lines, line, true)
  }
}

proof fn stop_together(candidate: Program, program: Program, lines: [Int], steps: Int) {
  require matches(candidate, program, lines), has_no_gap(candidate, program, lines, candidate.size)

  spec mine = after(candidate, start(), steps)
  spec theirs = after(program, start(), steps)
  claim mine.steps == theirs.steps and is_running(candidate, mine) == is_running(program, theirs)

  decreases steps

  if steps > 0 {
    stop_together(candidate, program, lines, steps - 1)
    if is_running(candidate, after(candidate, start(), steps - 1)) {
      keeps_in_step(candidate, program, lines, steps - 1)
    }
  }
}

pub proof fn stands_without_gaps(candidate: Program, program: Program, lines: [Int]) {
  require matches(candidate, program, lines), has_no_gap(candidate, program, lines, candidate.size)
  claim can_stand_for(candidate, program)

  prove every n: Number {
    stops_after(candidate, n.value) == stops_after(program, n.value)
  } by {
    stop_together(candidate, program, lines, n.value)
  }
}
