import random
import ./machine { State }
import ./notation
import ./origin
import ./plain
import ./samples { plan_for }

// No program of up to four lines, with a gain of 1 or 2, finds anything new after this many steps.
const plain_steps = 60

// Rewrites a program as the hunt should have it: lines and counters are named in the order of their
// first use, and each jump that isn't taken is a stop. Also returns the exit at which it stops.
fn normal_form(program: Program) -> (Candidate, Exit?) {
  var lines: List<Int> = [0], counters = List<Int>(), jumps = Map<(Int, Bool), Int>()
  var state = State {}, last: Exit? = none
  while state.steps < plain_steps and last is none {
    counter = program[state.line].counter()
    counters.push_unique(counter)
    line = lines.find(state.line) else panic("the line was listed when it was reached")
    found_zero = program[state.line] is :subtract(_, _, _) and state.counters[counter] == 0
    state = plain.run(program, state, 1)
    if state.line == stop {
      last = Exit { line, found_zero }
    } else {
      lines.push_unique(state.line)
      jumps[(line, found_zero)] = lines.find(state.line) else panic("it was just listed")
    }
  }

  renamed: Candidate = List.filled_by(lines.size, line => {
    counter = counters.find(program[lines[line]].counter()) else panic("the line was run")
    next = jumps.get((line, false)) else stop
    match program[lines[line]] {
      :add(_, amount, _) => Instruction.add(counter, amount, next)
      :subtract(_, _, _) => Instruction.subtract(counter, next, jumps.get((line, true)) else stop)
    }
  })

  (renamed, last)
}

fn all_candidates(space: Space) -> List<Text> {
  var waiting = List<Candidate>(), found = List<Text>()
  waiting.extend(space.firsts())
  while waiting.pop() is some(program) {
    (normal, last) = normal_form(program)
    expect normal == program
    found.push(notation.format(program))
    if last is some(exit) { waiting.append(space.extensions(program, exit)) }
  }

  found
}

fn all_instructions(space: Space) -> List<Instruction> {
  var targets = List.filled_by(space.length, line => line), found = List<Instruction>()
  targets.push(stop)
  for counter in 0..machine.counter_count {
    for next in targets {
      found.push(:add(counter, space.gain, next))
      for if_zero in targets { found.push(:subtract(counter, next, if_zero)) }
    }
  }

  found
}

test "these are the candidates of one line" {
  expect all_candidates(Space { length: 1, gain: 7 }).sorted() == ["a+7.", "a+7A", "a-..", "a-.A"]
}

test "the candidates are the normal forms of all the programs, each once" {
  set_time_limit(120s)
  space = Space { length: 3, gain: each(1, 2) }
  instructions = all_instructions(space)
  var expected = Set<Text>()

  // Renaming the counters could give any program's first line counter a.
  for first in instructions.filter(instruction => instruction.counter() == 0) {
    for second in instructions {
      for third in instructions {
        expected.add(notation.format(normal_form([first, second, third]).0))
      }
    }
  }

  expect all_candidates(space).sorted() == expected.keys().sorted()
}

test "a random program of four lines is among the candidates" {
  space = Space { length: 4, gain: 1 }
  candidates = all_candidates(space)
  distinct = Set.of(candidates)
  expect distinct.size == candidates.size

  instructions = all_instructions(space)
  var rng = random.new(1)
  for _ in 0..20_000 {
    program = List.filled_by(4, _ => instructions[rng.below(instructions.size)])
    expect distinct.has(notation.format(normal_form(program).0))
  }
}

// The candidate is the normal form, but for some jumps that it hasn't filled in yet.
fn is_outline(candidate: Program, normal: Program) -> Bool {
  candidate.size <= normal.size and every line, mine in candidate {
    theirs = normal[line]
    mine.counter() == theirs.counter()
      and (mine is :add(_, _, _)) == (theirs is :add(_, _, _))
      and every exit in 0..2 {
        mine.targets()[exit] == stop or mine.targets()[exit] == theirs.targets()[exit]
      }
  }
}

// Follows the one line of descent that leads to the program's normal form, and returns that.
fn descend_to(space: Space, program: Program) -> Candidate {
  (normal, _) = normal_form(program)
  var choices = List<Candidate>()
  choices.extend(space.firsts())
  loop {
    outlines = choices.filter(choice => is_outline(choice, normal))
    expect outlines.size == 1
    if outlines[0] == normal { return normal }
    exit = normal_form(outlines[0]).1 else panic("it has a jump left to fill in")
    choices = space.extensions(outlines[0], exit)
  }
}

test "just one line of descent leads to a longer program, even if it uses all four counters" {
  var rng = random.new(1), using_all = 0
  for _ in 0..3000 {
    program = plain.with_gain(plain.random_program(edit rng), 2)
    normal = descend_to(Space { length: program.size, gain: 2 }, program)
    using_all += Int(normal.any(line => line.counter() == machine.counter_count - 1))
  }

  expect using_all >= 50
}

test "a hunt from a program that stops starts from its normal form" {
  set_time_limit(120s)
  var rng = random.new(1), stopping = 0
  plan = plan_for(10, 2, budget: 1000)
  for _ in 0..2000 {
    program = plain.with_gain(plain.random_program(edit rng), 2)
    (normal, some(_)) = normal_form(program) else continue
    expect origin.candidate_for(program, plan) == normal
    stopping += 1
  }

  expect stopping >= 300
}
