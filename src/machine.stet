// The counter machine, and what one step of it does.
//
// It has four counters, which start at 0, and runs a program from its first line. A line either
// adds to a counter or subtracts 1 from one, and then names the line to run next.
import ./checked { TooLarge }
import ./meaning
import ./whole { Whole }

pub const counter_count = 4
pub const max_lines = 26  // Each line is named by a letter.

// A jump to this line stops the machine, since no program is long enough to have it.
pub const stop = max_lines

pub type Counter = Int where 0 <= it < counter_count
pub type Line = Int where 0 <= it <= stop
pub type Count = Int where it >= 0
pub type Amount = Int where it >= 1
pub type Counters<N = Int> = [N; counter_count]

// Subtracting from a counter that's 0 leaves it alone, and jumps to `if_zero` in place of `next`.
pub type Instruction =
  | add(counter: Counter, amount: Amount, next: Line)
  | subtract(counter: Counter, next: Line, if_zero: Line)

pub fn Instruction.counter(self) -> Counter {
  match self {
    :add(counter, _, _) | :subtract(counter, _, _) => counter
  }
}

// Returns the lines that it can jump to. An add has only one, which is given twice.
pub fn Instruction.targets(self) -> [Line; 2] {
  match self {
    :add(_, _, next) => [next, next]
    :subtract(_, next, if_zero) => [next, if_zero]
  }
}

// Returns the line that one of its jumps goes to.
pub fn Instruction.target(self, found_zero: Bool) -> Line { @targets()[Int(found_zero)] }

// Returns it with one of its jumps changed.
pub fn Instruction.redirected(self, found_zero: Bool, target: Line) -> Instruction {
  match self {
    :add(counter, amount, _) => :add(counter, amount, target)
    :subtract(counter, next, _) if found_zero => :subtract(counter, next, target)
    :subtract(counter, _, if_zero) => :subtract(counter, target, if_zero)
  }
}

pub type Program = [Instruction]

pub data State<N: Whole = Int> {
  line: Line = 0,
  counters: Counters<N> = [N.from_int(0); counter_count],
  steps: N = N.from_int(0),
} where not steps.is_negative(), are_counts(counters)

pub inline fn are_counts<N: Whole>(counters: Counters<N>) -> Bool {
  [a, b, c, d] = counters
  not (a.is_negative() or b.is_negative() or c.is_negative() or d.is_negative())
}

pub fn State.has_stopped(self, program: Program) -> Bool { @line >= program.size }

// One of the ways out of a line. Only a subtraction has one for a counter that's 0.
pub data Exit { line: Line, found_zero: Bool }

pub fn State.next_exit(self, program: Program) -> Exit {
  require @line < program.size

  found_zero = program[@line] is :subtract(counter, _, _) and @counters[counter].is_zero()
  Exit { line: @line, found_zero }
}

// Takes one step. If a number would be above `limit`, it fails and changes nothing.
pub fn State.step(edit self, program: Program, limit: N) {
  require @line < program.size
  claim if succeeds {
    meaning.snapshot(self) == meaning.step(program, meaning.snapshot(old self))
  }

  claim if fails {
    self == old self and not meaning.step(program, meaning.snapshot(self)).fits(limit.value())
  }

  claim if meaning.snapshot(old self).fits(limit.value()) {
    meaning.snapshot(self).fits(limit.value())
  }

  steps = sum_within(@steps, N.from_int(1), limit)
  match program[@line] {
    :add(counter, amount, next) => {
      @counters[counter] = sum_within(@counters[counter], N.from_int(amount), limit)
      @line = next
    }
    :subtract(counter, _, if_zero) if @counters[counter].is_zero() => @line = if_zero
    :subtract(counter, next, _) => {
      @counters[counter] = @counters[counter].difference(N.from_int(1))
      @line = next
    }
  }

  @steps = steps
}

// Adds to a counter or a step count. It fails if the sum is above `limit`.
pub inline fn sum_within<N: Whole>(count: N, change: N, limit: N) -> N {
  sum = count.plus(change)
  if limit.is_below(sum) { fail TooLarge {} }
  sum
}
