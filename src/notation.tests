test "it reads both instructions" {
  expect parse(" a+70B\nd-A. ") == [:add(0, 70, 1), :subtract(3, 0, machine.stop)]
}

test "a program reads back as it was written" (instruction: Instruction) {
  program = List.filled(machine.max_lines, instruction)
  expect parse(format(program)) == program
}

test "a word that isn't an instruction is refused" {
  word = each("a", "a+A", "a+0A", "a+-1A", "e+1A", "A+1A", "a*1A", "a-A", "a-AAA", "a-aA", "é+1A")
  expect parse(word) fails :bad_word(_)
  expect parse("a+9223372036854775808A") fails :bad_word(_)
}

test "a program has from 1 to 26 lines, and jumps only to those" {
  expect parse(" ") fails :empty
  expect parse("a+1A ".repeat(27)) fails :too_long
  expect parse("a+1B a-AC") fails :missing_line("a-AC")
}

test "no text makes it panic" (text: Text) {
  _ = parse(text) catch _ { return }
}
