// Finds the candidate that a hunt starts from, when it's given a program.
//
// A program from a notebook may have any names, and code that never runs. Extending it as it stands
// would try some programs twice, and miss others. So this goes down the tree of candidates, and
// fills in each jump as the program has it.
import ./candidates { Candidate, Space }
import ./judge { Judge }
import ./likeness { can_stand_for, is_gap, jump, matches }
import ./machine { Amount, Exit, Instruction, Line, Program }
import ./notation
import ./plan { Plan }

// Why a program isn't among those of a hunt.
pub type Misfit = too_long(lines: Size, most: Size) | wrong_gain(add: Instruction, gain: Amount)

pub Misfit is Shown {
  fn text(self) -> Text {
    match self {
      :too_long(lines, most) => "the program has {lines} lines, but the hunt only goes up to {most}"
      :wrong_gain(add, gain) =>
        "{notation.format_instruction(add)} doesn't give the hunt's gain, which is {gain}"
    }
  }
}

// Returns the program as a hunt would write it. It fails if the program isn't in the plan's space.
pub fn candidate_for(program: Program, plan: Plan) -> Candidate {
  require program.size >= 1
  claim succeeds == plan.space.has(program)
  claim if succeeds {
    plan.space.has_candidate(result) and can_stand_for(result, program)
  }

  Space { length, gain } = plan.space
  if program.size > length { fail Misfit.too_long(program.size, length) }
  for line in program {
    if line is :add(_, amount, _) and amount != gain { fail Misfit.wrong_gain(line, gain) }
  }

  descend(program, plan)
}

fn descend(program: Program, plan: Plan) -> Candidate {
  proved require plan.space.has(program)
  claim plan.space.has_candidate(result) and can_stand_for(result, program)

  space = plan.space
  var judge = Judge.new(space.gain, plan.budget, plan.digits), outline = Outline.new(program, space)
  loop {
    invariant outline.is_of(program, space) and judge.gain() == space.gain

    match judge.rule(outline.candidate) {
      :stops(exit, _) if outline.target(program, exit) < program.size =>
        outline.fill_in(program, space, exit)
      :stops(exit, end) => {
        proof likeness.stands_if_both_stop(
          outline.candidate,
          program,
          outline.lines,
          exit,
          end.steps(),
        )
        return outline.candidate
      }
      :endless => {
        proof likeness.stands_if_endless(outline.candidate, program, outline.lines)
        return outline.candidate
      }
      :undecided(_) => break
    }
  }

  // Any of the other jumps may yet be taken, so they're all kept.
  while outline.next_gap(program) is some(exit) { outline.fill_in(program, space, exit) }

  proof likeness.stands_without_gaps(outline.candidate, program, outline.lines)
  outline.candidate
}

// A candidate that the program begins like, and the program's name for each of its lines.
data Outline { candidate: Candidate, lines: List<Int> }

spec fn Outline.is_of(self, program: Program, space: Space) -> Bool {
  space.has(program) and space.has_candidate(@candidate) and matches(@candidate, program, @lines)
}

fn Outline.new(program: Program, space: Space) -> Outline {
  proved require space.has(program)
  claim result.is_of(program, space)

  Outline { candidate: space.firsts()[Int(program[0] is :subtract(_, _, _))], lines: [0] }
}

// Returns where the program goes from one of the candidate's exits.
fn Outline.target(self, program: Program, exit: Exit) -> Line {
  proved require matches(@candidate, program, @lines), exit.line < @candidate.size
  claim result == jump(program[@lines[exit.line]], exit.found_zero)

  program[@lines[exit.line]].target(exit.found_zero)
}

// Of the jumps that the candidate lacks, returns one that leads to the program's earliest line. So
// lines that are in order stay that way.
fn Outline.next_gap(self, program: Program) -> Exit? {
  proved require matches(@candidate, program, @lines), @candidate.size <= machine.max_lines
  claim match result {
    some(exit) => is_gap(@candidate, program, @lines, exit.line, exit.found_zero)
    none => likeness.has_no_gap(@candidate, program, @lines, @candidate.size)
  }

  var gap: Exit? = none, earliest = program.size
  for line, instruction in @candidate {
    invariant match gap {
      some(exit) => is_gap(@candidate, program, @lines, exit.line, exit.found_zero)
      none => earliest == program.size and likeness.has_no_gap(@candidate, program, @lines, line)
    }

    invariant earliest <= program.size

    for found_zero in [false, true] {
      exit = Exit { line, found_zero }
      target = @target(program, exit)
      if instruction.target(found_zero) >= @candidate.size and target < earliest {
        gap = exit
        earliest = target
      }
    }
  }

  gap
}

// Goes on to the one extension that the program begins like.
fn Outline.fill_in(edit self, program: Program, space: Space, exit: Exit) {
  proved require @is_of(program, space),
    is_gap(@candidate, program, @lines, exit.line, exit.found_zero)
  claim @is_of(program, space)

  target = @target(program, exit)
  @candidate = space.extension_like(@candidate, exit, program, @lines)
  if not @lines.has(target) { @lines.push(target) }
}
