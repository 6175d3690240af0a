// Builds a program from calls that read like structured code, and fills in its jumps.
import ./machine { Amount, Counter, Exit, Instruction, Line, stop }

// The loose ends are the jumps that will lead to whatever is built next. Until then, they stop.
pub type Builder { lines: List<Instruction>, loose_ends: List<Exit> }
  claim @lines.size <= machine.max_lines
  claim every exit in @loose_ends { exit.line < @lines.size }

// Returns the program that `body` builds, which stops when it gets to the end.
pub fn build(body: fn(edit Builder)) -> List<Instruction> {
  claim 1 <= result.size <= machine.max_lines

  var builder = Builder { lines: [], loose_ends: [] }
  body(edit builder)
  if builder.lines.is_empty() { panic("a program needs a line") }
  builder.lines
}

pub fn Builder.add(edit self, counter: Counter, amount: Amount) {
  _ = @append(:add(counter, amount, stop))
}

// Takes 1 from a counter, or stops if it's 0.
pub fn Builder.take_or_stop(edit self, counter: Counter) {
  _ = @append(:subtract(counter, stop, stop))
}

// Takes 1 from a counter and does `taken`, or does `if_zero` if there's nothing to take.
pub fn Builder.branch(
  edit self,
  counter: Counter,
  taken: fn(edit Builder),
  if_zero: fn(edit Builder),
) {
  line = @append(:subtract(counter, stop, stop))
  taken(edit self)
  after_taken = replace(edit @loose_ends, [Exit { line, found_zero: true }])
  if_zero(edit self)
  @loose_ends.extend(after_taken)
}

// Takes 1 from a counter and does `body`, until there's nothing to take.
pub fn Builder.count_down(edit self, counter: Counter, body: fn(edit Builder)) {
  line = @append(:subtract(counter, stop, stop))
  body(edit self)
  @tie_to(line)
  @loose_ends = [Exit { line, found_zero: true }]
}

// Does `body`, which can't be empty, over and over.
pub fn Builder.forever(edit self, body: fn(edit Builder)) {
  line = @lines.size
  body(edit self)
  if @lines.size == line { panic("a loop needs a line to jump to") }
  @tie_to(line)
}

// Empties one counter into each of the others.
pub fn Builder.pour(edit self, from: Counter, into: [Counter]) {
  @count_down(from, (edit code) => {
    for counter in into { code.add(counter, 1) }
  })
}

fn Builder.append(edit self, instruction: Instruction) -> Line {
  claim result < @lines.size

  line = @lines.size
  if line == machine.max_lines { panic("the program is too long") }
  @tie_to(line)
  @lines.push(instruction)
  @loose_ends = [Exit { line, found_zero: false }]
  line
}

fn Builder.tie_to(edit self, target: Line) {
  for exit in @loose_ends {
    @lines[exit.line] = @lines[exit.line].redirected(exit.found_zero, target)
  }

  @loose_ends.clear()
}
