// beaver hunts for the tiny counter machine program that runs longest and still stops.
must only panic explicitly

import cli
import io
import system
import ./any_runner { AnyRunner }
import ./candidates { Length, Space }
import ./demos { Demo }
import ./hunt
import ./machine { Amount, Count, Program }
import ./notation
import ./origin
import ./plan { Plan }
import ./report
import ./runner { Digits, Leap, Runner }
import ./tally { Tally }
import ./whole { Whole }

// Hunts for the tiny counter machine program that runs longest and still stops.
type Command =
  | hunt(lines: Length, HuntOptions)  // try every program of up to LINES lines
  | run(program: Words, RunOptions)   // run one program, such as: a+7B a-C. b+7B
  | demo(name: Demo?, RunOptions)     // run a long demonstration, or with no name, list them

type Words = List<Text> where it.size > 0

data HuntOptions {
  gain: Amount = 7,  // how much each add gives
  // give up on a program after N moves, each of which is one step or one leap
  budget: Count = 10_000,
  // let numbers have up to N digits, in place of 64 bits
  digits: Digits? = none,
  list: Count = 5,  // print the first N undecided programs
  // try just the programs that begin as PROGRAM does, such as: --from "a+7B a-B."
  from: Text? = none,
}

data RunOptions {
  budget: Count = 10_000_000,  // give up after N moves, each of which is one step or one leap
  // let numbers have up to N digits, in place of 64 bits
  digits: Digits? = none,
  trace: Bool,  // print every leap
}

Command is cli.Cli

HuntOptions is cli.Cli {
  gain as "--gain N",
  budget as "--budget N",
  digits as "--digits N",
  list as "--list N",
  from as "--from PROGRAM"
}

RunOptions is cli.Cli { budget as "--budget N", digits as "--digits N" }

// No search starts in silence: something has been printed first, and then sent on its way.
claim before hunt.hunt(_) { Stdout.flush called }
claim before Stdout.flush() { Console.print called }

fn main() -> u8 {
  command = cli.read<Command>("beaver") catch e { return cli.report(e) }
  match command {
    :hunt(length, options) => {
      space = Space { length, gain: options.gain }
      var plan = Plan {
        space,
        budget: options.budget,
        listed: options.list,
        digits: options.digits,
      }

      if options.from is some(text) {
        plan.first = origin.candidate_for(notation.parse(text), plan) catch e {
          return refuse("--from: {e}")
        }
      }

      hold_hunt(plan)
    }
    :run(words, options) => {
      program = notation.parse(words.join(" ")) catch e { return refuse("{e}") }
      explain(program, options)
    }
    :demo(none, _) => for demo in Demo.all { Console.print("{demo.name.pad_end(10)} {demo.about}") }
    :demo(some(demo), options) => {
      Console.print("This {demo.about}:\n")
      explain(demo.program(), options)
    }
  }

  0
}

fn refuse(message: Str) -> u8 { io.report(2, "beaver: {system.unquoted_line(message)}") }

// Prints the heading, hunts, and prints the tallies, the champion and what's left undecided.
fn hold_hunt(plan: Plan) {
  proved require plan.starts_in_space()

  lines = plan.space.length.with_noun("line", "lines")
  scope = if plan.first is some(first) {
    " that begin as {notation.format(first)} does"
  } else {
    ""
  }

  Console.print("Programs of up to {lines}{scope}, in which each add gives {plan.space.gain}:\n")
  _ = Stdout.flush()  // If output is lost, that's reported when the program exits.

  tallies = hunt.hunt(plan)
  total = hunt.total(tallies, plan.listed)
  Console.print(report.tally_table(tallies, total, plan.first?.size else 1))
  crown(plan, total)
}

fn crown(plan: Plan, total: Tally) {
  // So all that src/promises.stet shows is true of what's printed.
  proved require hunt.accounts_for(total, plan)

  if total.champion is some(champion) {
    Console.print("The champion is the slowest program that's known to stop:\n")
    explain(champion.program, RunOptions { budget: plan.budget, digits: plan.digits, trace: false })
  } else {
    Console.print("There's no champion, as no program stopped within the budget.")
  }

  Console.print("\n{report.holdouts(total, plan.digits)}")
}

// Runs a program, and prints it with its verdict and its longest leap.
fn explain(program: Program, options: RunOptions) {
  require 1 <= program.size <= machine.max_lines

  Console.print("{report.listing(program)}\n")
  match AnyRunner.new(options.digits) {
    :narrow(runner) => follow(runner, program, options)
    :wide(runner) => follow(runner, program, options)
  }
}

fn follow<N: Whole>(take runner: Runner<N>, program: Program, options: RunOptions) {
  require 1 <= program.size <= machine.max_lines

  var leaps = 0, longest: Leap<N>? = none
  outcome = runner.run(program, options.budget, leap => {
    leaps += 1
    if options.trace { Console.print("Leap {leaps}: {report.leap_text(leap)}") }
    if (longest?.steps() else N.from_int(0)).is_below(leap.steps()) { longest = leap }
  })

  if options.trace and leaps > 0 { Console.print("") }
  Console.print(report.verdict(outcome, options.digits))
  if longest is some(leap) {
    moves = outcome.moves.with_commas()
    Console.print("\nThe run took {moves} moves, with {leaps.with_noun("leap", "leaps")}.")
    Console.print("Longest leap: {report.leap_text(leap)}")
  }
}
