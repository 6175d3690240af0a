// beaver hunts for the tiny counter machine program that runs longest and still stops.
import cli
import io
import system
import ./machine { Count, Program }
import ./notation
import ./report
import ./runner { Leap, Runner }

// Hunts for the tiny counter machine program that runs longest and still stops.
type Command =
  | run(program: Words, RunOptions)  // run one program, such as: a+7B a-C. b+7B

type Words = List<Text> where it.size > 0

data RunOptions {
  budget: Count = 10_000_000,  // give up after N moves, each of which is one step or one leap
  trace: Bool,                 // print every leap
}

Command is cli.Cli
RunOptions is cli.Cli { budget as "--budget N" }

fn main() -> u8 {
  command = cli.read<Command>("beaver") catch e { return cli.report(e) }
  match command {
    :run(words, options) => {
      program = notation.parse(words.join(" ")) catch e { return refuse("{e}") }
      explain(program, options)
    }
  }

  0
}

fn refuse(message: Str) -> u8 { io.report(2, "beaver: {system.unquoted_line(message)}") }

// Runs a program, and prints it with its verdict and its longest leap.
fn explain(program: Program, options: RunOptions) {
  Console.print("{report.listing(program)}\n")
  var runner = Runner.new(), leaps = 0, longest: Leap? = none
  outcome = runner.run(program, options.budget, leap => {
    leaps += 1
    if options.trace { Console.print("Leap {leaps}: {report.leap_text(leap)}") }
    if leap.steps() > (longest?.steps() else 0) { longest = leap }
  })

  if options.trace and leaps > 0 { Console.print("") }
  Console.print(report.verdict(outcome))
  if longest is some(leap) {
    moves = outcome.moves.with_commas()
    Console.print("\nThe run took {moves} moves, with {leaps.with_noun("leap", "leaps")}.")
    Console.print("Longest leap: {report.leap_text(leap)}")
  }
}
