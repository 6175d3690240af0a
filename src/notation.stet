// Programs as text. Each line of a program is one word, and the lines are named A, B, C and so on.
//
//   a+7B   add 7 to counter a, and go to line B
//   a-BC   subtract 1 from a and go to B, or if a is 0, go to C
//
// A period in place of a line's name stops the machine.
import ./machine { Amount, Counter, Instruction, Line, Program }

pub type BadProgram = empty | too_long | bad_word(Text) | missing_line(Text)

pub BadProgram is Shown {
  fn text(self) -> Text {
    match self {
      :empty => "the program has no lines"
      :too_long => "a program can have at most {machine.max_lines} lines"
      :bad_word(word) => "{word} isn't an instruction like a+7B or a-BC, on a counter from a to d"
      :missing_line(word) => "{word} jumps to a line that the program doesn't have"
    }
  }
}

pub fn parse(text: Str) -> List<Instruction> {
  claim if succeeds { 1 <= result.size <= machine.max_lines }

  words = text.words().list()
  if words.is_empty() { fail BadProgram.empty }
  if words.size > machine.max_lines { fail BadProgram.too_long }

  words.map(word => {
    instruction = parse_instruction(word.bytes) else fail BadProgram.bad_word(word)
    if instruction.targets().any(line => line != machine.stop and line >= words.size) {
      fail BadProgram.missing_line(word)
    }

    instruction
  })
}

fn parse_instruction(word: [u8]) -> Instruction? {
  if word.size < 4 { return none }
  counter = try Counter.of(Int(word[0]) - Int('a'))
  last = try parse_line(word[word.size - 1])
  match word[1] {
    '+' => :add(counter, try Amount.of(try word[2..word.size - 1].parse_digits(10)), last)
    '-' if word.size == 4 => :subtract(counter, try parse_line(word[2]), last)
    else => none
  }
}

fn parse_line(name: u8) -> Line? {
  match name {
    '.' => machine.stop
    'A'..='Z' => Int(name) - Int('A')
    else => none
  }
}

pub fn counter_name(counter: Counter) -> Char { Char(u8(Int('a') + counter)) }

pub fn line_name(line: Line) -> Char {
  if line == machine.stop { '.' } else { Char(u8(Int('A') + line)) }
}

pub fn format(program: Program) -> Text { program.map(format_instruction).join(" ") }

pub fn format_instruction(instruction: Instruction) -> Text {
  match instruction {
    :add(counter, amount, next) => "{counter_name(counter)}+{amount}{line_name(next)}"
    :subtract(counter, next, if_zero) =>
      "{counter_name(counter)}-{line_name(next)}{line_name(if_zero)}"
  }
}
