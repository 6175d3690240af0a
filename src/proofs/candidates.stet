// Why each program that goes on past a candidate's stop begins like just one of its extensions.
part of candidates

// One more than the highest counter that it uses.
pub spec fn used_counters(program: Program) -> Int {
  claim 0 <= result <= counter_count
  claim every line in 0..program.size { program[line].counter() < result }
  claim result == 0 or uses(program, result - 1)

  last = program.last() else return 0
  max(used_counters(program[..program.size - 1]), last.counter() + 1)
}

pub spec fn uses(program: Program, counter: Int) -> Bool {
  any line in 0..program.size { program[line].counter() == counter }
}

spec fn is_led_to(program: Program, line: Int) -> Bool {
  any earlier in 0..min(line, program.size) {
    jump(program[earlier], false) == line or jump(program[earlier], true) == line
  }
}

pub spec fn has_no_stray_jump(program: Program) -> Bool {
  every line in 0..program.size {
    (next, if_zero) = (jump(program[line], false), jump(program[line], true))
    (next < program.size or next == stop) and (if_zero < program.size or if_zero == stop)
  }
}

// Each line is led to from an earlier one, and no counter's name is skipped.
spec fn is_in_order(program: Program) -> Bool {
  opaque

  (every line in 1..program.size { is_led_to(program, line) })
    and every counter in 0..used_counters(program) { uses(program, counter) }
}

pub spec fn Space.has_candidate(self, program: Program) -> Bool {
  @has(program) and has_no_stray_jump(program) and is_in_order(program)
}

pub spec fn Space.choice_count(self, program: Program) -> Int {
  program.size
    + if program.size < @length { 2 * min(used_counters(program) + 1, counter_count) } else { 0 }
}

// The choices are each line that it has, and then each new line.
pub spec fn Space.extension(self, program: Program, exit: Exit, choice: Int) -> [Instruction] {
  if not (exit.line < program.size <= stop and 0 <= choice < program.size + 2 * counter_count) {
    return program
  }

  turned = program[exit.line].redirected(exit.found_zero, min(choice, program.size))
  changed = program.with_item_at(exit.line, turned)
  if choice < program.size { changed } else { changed + [@new_line(choice - program.size)] }
}

// It's a candidate that has a stop at this exit.
pub spec fn Space.is_open_at(self, candidate: Program, exit: Exit) -> Bool {
  @has_candidate(candidate)
    and exit.line < candidate.size
    and jump(candidate[exit.line], exit.found_zero) == stop
}

pub proof fn extension_is_candidate(space: Space, parent: Program, exit: Exit, choice: Int) {
  require space.is_open_at(parent, exit), 0 <= choice < space.choice_count(parent)
  claim space.has_candidate(space.extension(parent, exit, choice))

  child = space.extension(parent, exit, choice)
  prove every line in 1..parent.size { is_led_to(parent, line) }

  prove every counter in 0..used_counters(parent) { uses(parent, counter) }
  prove every counter in 0..used_counters(child) { uses(child, counter) }
}

// Until its parent stops, an extension runs in just the same way.
pub proof fn runs_as_parent(space: Space, parent: Program, exit: Exit, choice: Int, steps: Int) {
  require space.is_open_at(parent, exit), is_running(parent, after(parent, start(), steps))
  claim after(space.extension(parent, exit, choice), start(), steps)
    == after(parent, start(), steps)
  decreases steps

  if steps > 0 { runs_as_parent(space, parent, exit, choice, steps - 1) }
}

proof fn begins_like_one_first(space: Space, program: Program) {
  require space.has(program)
  claim begins_like(program, [space.new_line(0)]) != begins_like(program, [space.new_line(1)])

  first = if program[0] is :add(_, _, _) { space.new_line(0) } else { space.new_line(1) }
  likeness.named([first], program, Naming { lines: [0] })
}

// A candidate's jumps leave only one way to match it.
proof fn same_naming(candidate: Program, program: Program, one: [Int], other: [Int], end: Int) {
  require is_in_order(candidate), 0 <= end <= candidate.size
  require matches(candidate, program, one), matches(candidate, program, other)
  claim every line in 0..end { one[line] == other[line] }
  decreases end

  if end > 1 { same_naming(candidate, program, one, other, end - 1) }
}

proof fn matches_parent(
  space: Space,
  parent: Program,
  exit: Exit,
  choice: Int,
  program: Program,
  lines: [Int],
) {
  require space.is_open_at(parent, exit), 0 <= choice < space.choice_count(parent)
  require matches(space.extension(parent, exit, choice), program, lines)
  claim lines.size > min(choice, parent.size) and lines.size >= parent.size
  claim matches(parent, program, lines[..parent.size])
  claim jump(program[lines[exit.line]], exit.found_zero) == lines[min(choice, parent.size)]
}

proof fn same_choice(
  space: Space,
  parent: Program,
  exit: Exit,
  program: Program,
  first: Int,
  one: [Int],
  second: Int,
  other: [Int],
) {
  require space.is_open_at(parent, exit), 0 <= first <= second < space.choice_count(parent)
  require matches(space.extension(parent, exit, first), program, one)
  require matches(space.extension(parent, exit, second), program, other)
  claim first == second

  size = parent.size
  matches_parent(space, parent, exit, first, program, one)
  matches_parent(space, parent, exit, second, program, other)
  same_naming(parent, program, one[..size], other[..size], size)
  prove every line in 0..size { one[line] == other[line] } by {
    prove one[..size][line] == other[..size][line]
  }

  prove one[min(first, size)] == other[min(first, size)] or first >= size
  prove min(first, size) == min(second, size)
  if first >= size {
    (low, high) = (space.extension(parent, exit, first), space.extension(parent, exit, second))
    prove one[size] == other[size] and gift(low[size]) == gift(high[size])
    prove every line in 0..size {
      if parent[line].counter() == low[size].counter() {
        low[size].counter() == high[size].counter()
      }
    } by {
      prove low[line].counter() == parent[line].counter()
        and high[line].counter() == parent[line].counter()
    }

    if low[size].counter() < used_counters(parent) { prove uses(parent, low[size].counter()) }
    prove low[size].counter() == high[size].counter()
  }
}

// Returns the first line of the candidate whose counter plays the part of this one.
spec fn line_using(program: Program, lines: [Int], counter: Int) -> Int? {
  lines.find_where(line => program.get(line) is some(played) and played.counter() == counter)
}

// The choice that a matching program makes, if it goes on past the exit.
spec fn choice_made(parent: Program, exit: Exit, program: Program, lines: [Int]) -> Int {
  require matches(parent, program, lines), exit.line < parent.size

  target = jump(program[lines[exit.line]], exit.found_zero)
  if lines.find(target) is some(line) { return line }
  next = program.get(target) else return -1
  counter = if line_using(program, lines, next.counter()) is some(line) {
    parent[line].counter()
  } else {
    used_counters(parent)
  }

  parent.size + 2 * counter + Int(gift(next) == 0)
}

// If a candidate uses all four counters, then they play the parts of all four.
proof fn has_spare_counter(
  parent: Program,
  program: Program,
  lines: [Int],
  counter: machine.Counter,
) {
  require is_in_order(parent), matches(parent, program, lines)
  require line_using(program, lines, counter) is none
  claim used_counters(parent) < counter_count

  if used_counters(parent) == counter_count {
    prove uses(parent, 0) and uses(parent, 1) and uses(parent, 2) and uses(parent, 3)
  }
}

// The program's name for each line of the extension that it begins like.
pub spec fn lines_past(exit: Exit, program: Program, lines: [Int]) -> [Int] {
  require exit.line < lines.size, 0 <= lines[exit.line] < program.size

  target = jump(program[lines[exit.line]], exit.found_zero)
  if lines.has(target) { lines } else { lines + [target] }
}

proof fn makes_choice(space: Space, parent: Program, exit: Exit, program: Program, lines: [Int]) {
  require space.is_open_at(parent, exit), space.has(program), matches(parent, program, lines)
  require jump(program[lines[exit.line]], exit.found_zero) < program.size

  spec choice = choice_made(parent, exit, program, lines)
  claim 0 <= choice < space.choice_count(parent)
  claim matches(space.extension(parent, exit, choice), program, lines_past(exit, program, lines))
  claim begins_like(program, space.extension(parent, exit, choice))

  target = jump(program[lines[exit.line]], exit.found_zero)
  child = space.extension(parent, exit, choice)
  if lines.find(target) is not none {} else {
    longer = lines + [target]
    pigeonhole_in_range(longer, line => line, 0, program.size)
    if line_using(program, lines, program[target].counter()) is none {
      has_spare_counter(parent, program, lines, program[target].counter())
    }

    prove parent.size <= choice < space.choice_count(parent)
    prove every line in 0..parent.size {
      child[line].counter() == parent[line].counter() and gift(child[line]) == gift(parent[line])
    }

    prove gift(child[parent.size]) == gift(program[target])
    prove every line in 0..parent.size {
      (parent[line].counter() == child[parent.size].counter())
        == (program[lines[line]].counter() == program[target].counter())
    }

    likeness.named(child, program, Naming { lines: longer })
  }
}

// The first choice that gives an extension which the program begins like, or else -1.
pub spec fn Space.choice_of(self, parent: Program, exit: Exit, program: Program) -> Int {
  opaque

  claim -1 <= result < @choice_count(parent)

  range_list(0, @choice_count(parent))
      .find_where(choice => begins_like(program, @extension(parent, exit, choice)))
    else -1
}

// A program begins like at most one extension.
pub proof fn makes_one_choice(
  space: Space,
  parent: Program,
  exit: Exit,
  choice: Int,
  program: Program,
) {
  require space.is_open_at(parent, exit), 0 <= choice < space.choice_count(parent)
  claim begins_like(program, space.extension(parent, exit, choice))
    == (space.choice_of(parent, exit, program) == choice)

  first = space.choice_of(parent, exit, program)
  prove first < 0 or begins_like(program, space.extension(parent, exit, first))
  if begins_like(program, space.extension(parent, exit, choice)) {
    prove range_list(0, space.choice_count(parent))[choice] == choice
    prove 0 <= first <= choice
    prove every one: Naming {
      if matches(space.extension(parent, exit, first), program, one.lines) { first == choice }
    } by {
      prove every other: Naming {
        if matches(space.extension(parent, exit, choice), program, other.lines) { first == choice }
      } by {
        same_choice(space, parent, exit, program, first, one.lines, choice, other.lines)
      }
    }
  }
}

// A program makes a choice just if it begins like the parent, and doesn't stop where that does.
pub proof fn stops_or_chooses(
  space: Space,
  parent: Program,
  exit: Exit,
  steps: Int,
  program: Program,
) {
  require space.has_candidate(parent), stops_at(parent, exit, steps), space.has(program)

  spec chosen = space.choice_of(parent, exit, program)
  spec goes_on = begins_like(program, parent) and not stops_after(program, steps)
  claim (chosen >= 0) == goes_on

  if chosen >= 0 {
    makes_one_choice(space, parent, exit, chosen, program)
    prove every naming: Naming {
      if matches(space.extension(parent, exit, chosen), program, naming.lines) { goes_on }
    } by {
      matches_parent(space, parent, exit, chosen, program, naming.lines)
      likeness.stops_alike(parent, program, naming.lines[..parent.size], exit, steps)
    }
  } else if goes_on {
    prove every naming: Naming { not matches(parent, program, naming.lines) } by {
      if matches(parent, program, naming.lines) {
        makes_choice(space, parent, exit, program, naming.lines)
      }
    }
  }
}
