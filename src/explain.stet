// Runs one program, and prints what happens in src/report.stet's words.
import ./any_runner { AnyRunner }
import ./machine { Count, Program }
import ./report
import ./runner { Digits, Leap, Runner }
import ./whole { Whole }

// Prints its listing, its verdict and its longest leap, and with `trace`, every leap on the way.
pub fn explain(program: Program, budget: Count, digits: Digits?, trace: Bool) {
  require 1 <= program.size <= machine.max_lines

  Console.print("{report.listing(program)}\n")
  match AnyRunner.new(digits) {
    :narrow(runner) => follow(runner, program, budget, digits, trace)
    :wide(runner) => follow(runner, program, budget, digits, trace)
  }
}

fn follow<N: Whole>(
  take runner: Runner<N>,
  program: Program,
  budget: Count,
  digits: Digits?,
  trace: Bool,
) {
  require 1 <= program.size <= machine.max_lines

  var leaps = 0, longest: Leap<N>? = none
  outcome = runner.run(program, budget, leap => {
    leaps += 1
    if trace { Console.print(report.traced_leap(leaps, leap)) }
    if (longest?.steps() else N.from_int(0)).is_below(leap.steps()) { longest = leap }
  })

  if trace and leaps > 0 { Console.print("") }
  Console.print(report.verdict(outcome, digits))
  if longest is some(leap) {
    Console.print("\n{report.effort(outcome.moves, leaps, leap)}")
  }
}
