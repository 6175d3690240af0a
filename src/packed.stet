// A short candidate and the state of its run, in four words.
//
// A run is never taken past a stop. It waits at the line that would stop it, so an extension only
// has to change that jump and go on.
part proofs/packed

import ./candidates { Candidate, Space, has_no_stray_jump, used_counters }
import ./likeness { jump }
import ./machine { Amount, Counter, Exit, Instruction, Program, State, counter_count }
import ./meaning { adds_only, is_reached, is_running, snapshot, stops_at }
import ./order { Choices }

pub const max_packed_lines = 8

// Counters and step counts have 16 bits.
pub const max_number = 0xffff

// A jump has 4 bits, which can't hold `machine.stop`. So it's a line or this.
pub const packed_stop = 8

// An operation has 4 bits too, and is a counter with these flags.
pub const adds = 4
pub const exists = 8

const nibble_ones = 0x1111_1111_1111_1111

pub type PackedLine = Int where 0 <= it < max_packed_lines
pub type Place = Int where 0 <= it < 16
type Jump = Int where 0 <= it <= packed_stop

pub data Run {
  // The low half has each line's `next`, and the high half its `if_zero`. An add's are the same.
  jumps: u64 = 0,
  // From the bottom, each line's operation, the step count, and 4 times the line that's next.
  status: u64 = 0,
  counters: u64 = 0,
  // 4 bits for each choice, below a 1. The first choice needs only one bit.
  choices: u64 = 0,
}

pub fn Run.size(self) -> Int { u32.wrap(@status).bit_width() / 4 }

pub fn Run.steps(self) -> Int { u16.wrap(@status >> 32) }

pub fn Run.line(self) -> Int { Int(@status >> 50) % max_packed_lines }

pub fn Run.value(self, counter: Counter) -> Int { u16.wrap(@counters >> (16 * counter)) }

pub fn nibble(word: u64, index: Place) -> Int { Int((word >> (4 * index)) & 15) }

fn Run.counter(self, line: PackedLine) -> Counter { nibble(@status, line) % counter_count }

fn Run.is_add(self, line: PackedLine) -> Bool { (nibble(@status, line) & adds) != 0 }

// Returns the first counter that's never added to or never tested, or `counter_count` if none is.
pub fn Run.idle_counter(self) -> Int {
  claim 0 <= result <= counter_count
  claim result == counter_count or @lacks(exists + result) or @lacks(exists + adds + result)

  [a, b, c, d] = u32.wrap(@status).le_bytes()
  seen = operation_sets[a] | operation_sets[b] | operation_sets[c] | operation_sets[d]
  idle = (~(seen & (seen >> adds) & 15)).trailing_zeros()
  proof { sees_operations(self, seen) }

  idle
}

// For any two lines' operations, has a bit for each.
const operation_sets =
  List.filled_by(256, pair => u8(((1 << (pair % 16)) | (1 << (pair / 16))) >> exists))

// Has a bit for each counter that won't be 0 after the next step.
pub fn Run.in_use_after_exit(self) -> Int {
  claim 0 <= result < 16
  claim every each in 0..counter_count { has_bit(u64(result), each) == @is_in_use_after_exit(each) }

  var in_use = 0
  for counter in 0..counter_count { in_use |= Int(@value(counter) != 0) << counter }
  counter = @counter(@line())
  stays = @is_add(@line()) | (@value(counter) > 1)
  (in_use & ~(1 << counter)) | (Int(stays) << counter)
}

// A run that's waiting at a stop. `exit` has a 1 at the bottom of that jump.
pub data Waiting { run: Run = Run {}, exit: u64 = 0 }

pub inline fn Waiting.new(run: Run) -> Waiting {
  claim result.run == run and result.marks_exit()

  line = run.line()
  is_zero = run.value(run.counter(line)) == 0
  is_add = run.is_add(line)
  halves = u64(Int(is_add | (not is_zero))) | (u64(Int(is_add | is_zero)) << 32)
  Waiting { run, exit: halves << (4 * line) }
}

pub fn Waiting.has_other_stop(self) -> Bool { ((@run.jumps >> 3) & nibble_ones) != @exit }

// Returns the extension that goes to `line` instead of stopping.
pub fn Waiting.redirected(self, line: PackedLine) -> Run {
  claim every space: Space {
    if @is_in(space) and line < @run.size() { @leads_to(space, line, result) }
  } by {
    extends(space, self, line, result)
  }

  @chosen(line, line)
}

// Returns the extension that goes to a new line.
pub fn Waiting.lengthened(self, counter: Counter, is_add: Bool) -> Run {
  require @run.size() < max_packed_lines
  spec choice = @run.size() + 2 * counter + Int(not is_add)
  claim every space: Space {
    if @is_in(space) and choice < space.choice_count(@run.code(space.gain)) {
      @leads_to(space, choice, result)
    }
  } by {
    extends(space, self, choice, result)
  }

  line = @run.size()
  var longer = @chosen(line, line + 2 * counter + Int(not is_add))
  longer.set_line(line, counter, is_add, [packed_stop, packed_stop])
  longer
}

inline fn Waiting.chosen(self, line: PackedLine, choice: Size) -> Run {
  claim result.status == @run.status and result.counters == @run.counters
  claim if @is_well_formed() {
    every each in 0..max_packed_lines { result.parts(each) == @turned(each, line) }
  } by {
    turns_exit(self, line, result)
  }

  jumps = @run.jumps ^ (@exit *% u64(packed_stop ^ line))
  Run { ..@run, jumps, choices: with_choice(@run.choices, choice) }
}

// Each choice after the first fills in a jump, and a run that's started has a stop left.
inline fn with_choice(choices: u64, choice: Size) -> u64 {
  (choices.checked_mul(16) else panic("a run has at most 16 choices")) | u64(choice)
}

fn Run.set_line(edit self, line: PackedLine, counter: Counter, is_add: Bool, targets: [Jump; 2]) {
  claim @counters == old @counters and @status >> 32 == old @status >> 32
  claim every other in 0..max_packed_lines {
    other == line or @parts(other) == (old self).parts(other)
  }

  claim if (old self).parts(line) == Parts {} {
    @parts(line) == Parts {
      operation: exists + counter + adds * Int(is_add),
      next: targets[0],
      if_zero: targets[1],
    }
  }

  @status = with_nibble(@status, line, exists | counter | if is_add { adds } else { 0 })
  @jumps = with_nibble(with_nibble(@jumps, line, targets[0]), max_packed_lines + line, targets[1])
}

// The nibble has to be 0 so far.
inline fn with_nibble(word: u64, index: Place, value: Int) -> u64 {
  require 0 <= value < 16
  claim every other in 0..16 {
    other == index or nibble(result, other) == nibble(word, other)
  }

  claim if nibble(word, index) == 0 { nibble(result, index) == value }
  claim if index < max_packed_lines { result >> 32 == word >> 32 }

  word | (u64(value) << (4 * index))
}

// A new line can use any counter that the program has used, or the first that it hasn't.
pub fn Run.usable_counters(self) -> Int {
  claim every gain: Amount {
    if @is_well_formed() { result == min(used_counters(@code(gain)) + 1, counter_count) }
  }

  var used = 0
  for line in 0..max_packed_lines {
    invariant every done in 0..line { @counter(done) < used }
    invariant used == 0 or any done in 0..line { @counter(done) == used - 1 }

    used = max(used, @counter(line) + 1)
  }

  min(used + 1, counter_count)
}

fn fits(state: State) -> Bool {
  state.steps <= max_number and state.counters.all(value => value <= max_number)
}

pub fn Run.new(program: Program, state: State, choices: [u8]) -> Run {
  require state.line < program.size <= max_packed_lines, fits(state)
  claim result.state() == state
  claim every gain: Amount {
    if has_no_stray_jump(program) and adds_only(program, gain) {
      result.is_well_formed() and result.code(gain) == program
    }
  } by {
    if has_no_stray_jump(program) and adds_only(program, gain) {
      spelled_out(result, program, gain)
    }
  }

  var run = Run {}
  for line, instruction in program {
    invariant every each in 0..max_packed_lines {
      run.parts(each) == if each < line { Parts.of(program[each]) } else { Parts {} }
    }

    targets = instruction.targets()
    is_add = instruction is :add(_, _, _)
    run.set_line(line, instruction.counter(), is_add, [
      min(targets[0], packed_stop),
      min(targets[1], packed_stop),
    ])
  }

  run.set_state(state)
  run.choices = 2 | u64(choices.first() else panic("each candidate began with a choice"))
  for choice in choices[1..] { run.choices = with_choice(run.choices, choice) }
  run
}

fn Run.set_state(edit self, state: State) {
  require state.line < max_packed_lines, fits(state)
  claim @state() == state and @status >> 48 == 4 * state.line
  claim every line in 0..max_packed_lines { @parts(line) == (old self).parts(line) }

  [a, b, c, d] = state.counters
  @counters = u64(u16(a)) | (u64(u16(b)) << 16) | (u64(u16(c)) << 32) | (u64(u16(d)) << 48)
  @status = (@status & 0xffff_ffff) | (u64(u16(state.steps)) << 32) | (u64(state.line) << 50)
}

pub fn Run.program(self, gain: Amount) -> Candidate {
  claim result == @code(gain)

  var program = List<Instruction>()
  @unpack(gain, edit program)
  program
}

pub fn Run.unpack(self, gain: Amount, edit program: Candidate) {
  claim program == @code(gain)

  program.clear()
  for line in 0..@size() {
    invariant program.size == line
      and every done in 0..line { program[done] == @parts(done).instruction(gain) }

    next = unpacked_line(nibble(@jumps, line))
    if_zero = unpacked_line(nibble(@jumps, max_packed_lines + line))
    counter = @counter(line)
    program.push(
      if @is_add(line) { :add(counter, gain, next) } else { :subtract(counter, next, if_zero) }
    )
  }
}

fn unpacked_line(jump: Place) -> machine.Line {
  if jump == packed_stop { machine.stop } else { jump }
}

pub fn Run.state(self) -> State {
  State { line: @line(), counters: [@value(0), @value(1), @value(2), @value(3)], steps: @steps() }
}

pub fn Run.choice_list(self) -> Choices {
  last = (@choices >> 1).bit_width() / 4
  List.filled_by(
    last + 1,
    level => u8(nibble(@choices, last - level) % if level == 0 { 2 } else { 16 }),
  )
}
