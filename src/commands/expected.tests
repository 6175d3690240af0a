// Checks a command's whole output, from the parts that differ between one command and another.
import server/scenarios { CommandResult, run_command }

// Works out a program's listing from its text. It shares no code with src/report.stet.
pub fn listing(program: Str) -> Text {
  words = program.words().list()
  width = words.map(word => word.size).max() else 0
  List
    .filled_by(words.size, line => {
      "  {Char(u8(Int('A') + line))}  {words[line].pad_end(width)}  {in_words(words[line])}"
    })
    .join("\n")
}

fn in_words(word: Str) -> Text {
  (counter, last) = (Char(word[0]), jump(word[word.size - 1]))
  if word[1] == '-' {
    return "take 1 from {counter} and {jump(word[2])}, or if it's 0, {last}"
  }

  amount = word.bytes[2..word.size - 1].to_int() else panic("an add has an amount")
  "add {amount.with_commas()} to {counter} and {last}"
}

fn jump(name: u8) -> Text {
  if name == '.' { "stop" } else { "go to {Char(name)}" }
}

// The command succeeds, and prints just these paragraphs.
pub fn expect_printed(command: Str, paragraphs: [Str]) {
  expect run_command(command) == CommandResult { stdout: "{paragraphs.join("\n\n")}\n" }
}

// `run` prints the program's listing, and then just this.
pub fn expect_run(program: Str, options: Str, result: Str) {
  expect_printed("run {program} {options}", [listing(program), result])
}
