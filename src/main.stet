// beaver hunts for the tiny counter machine program that runs longest and still stops.
must only panic explicitly

import cli
import io
import system
import ./candidates { Length, Space }
import ./demos { Demo }
import ./explain { explain }
import ./hunt
import ./machine { Amount, Count }
import ./notation
import ./origin
import ./plan { Plan }
import ./report
import ./runner { Digits }
import ./tally { Tally }

// Hunts for the tiny counter machine program that runs longest and still stops.
type Command =
  | hunt(lines: Length, HuntOptions)  // try every program of up to LINES lines
  | run(program: Words, RunOptions)   // run one program, such as: a+7B a-C. b+7B
  | demo(name: Demo?, RunOptions)     // run a long demonstration, or with no name, list them

type Words = List<Text> where it.size > 0

data HuntOptions {
  gain: Amount = 7,  // how much each add gives
  // give up on a program after N moves, each of which is one step or one leap
  budget: Count = 10_000,
  // let numbers have up to N digits, in place of 64 bits
  digits: Digits? = none,
  list: Count = 5,  // print the first N undecided programs
  // try just the programs that begin as PROGRAM does, such as: --from "a+7B a-B."
  from: Text? = none,
}

data RunOptions {
  budget: Count = 10_000_000,  // give up after N moves, each of which is one step or one leap
  // let numbers have up to N digits, in place of 64 bits
  digits: Digits? = none,
  trace: Bool,  // print every leap
}

Command is cli.Cli

HuntOptions is cli.Cli {
  gain as "--gain N",
  budget as "--budget N",
  digits as "--digits N",
  list as "--list N",
  from as "--from PROGRAM"
}

RunOptions is cli.Cli { budget as "--budget N", digits as "--digits N" }

// No search starts in silence: something has been printed first, and then sent on its way.
claim before hunt.hunt(_) { Stdout.flush called }
claim before Stdout.flush() { Console.print called }

fn main() -> u8 {
  command = cli.read<Command>("beaver") catch e { return cli.report(e) }
  match command {
    :hunt(length, options) => {
      plan = options.plan(length) catch e { return refuse("--from: {e}") }
      hold_hunt(plan)
    }
    :run(words, options) => {
      program = notation.parse(words.join(" ")) catch e { return refuse("{e}") }
      explain(program, options.budget, options.digits, options.trace)
    }
    :demo(none, _) => Console.print(report.demo_list())
    :demo(some(demo), options) => {
      Console.print("{report.demo_heading(demo)}\n")
      explain(demo.program(), options.budget, options.digits, options.trace)
    }
  }

  0
}

fn refuse(message: Str) -> u8 { io.report(2, "beaver: {system.unquoted_line(message)}") }

// It fails if the program after `--from` can't be read, or isn't among those of the hunt.
fn HuntOptions.plan(self, length: Length) -> Plan {
  claim if succeeds { result.starts_in_space() }

  space = Space { length, gain: @gain }
  whole = Plan { space, budget: @budget, listed: @list, digits: @digits }
  text = @from else return whole
  Plan { ..whole, first: origin.candidate_for(notation.parse(text), whole) }
}

// Prints the heading, hunts, and prints the tallies, the champion and what's left undecided.
fn hold_hunt(plan: Plan) {
  proved require plan.starts_in_space()

  Console.print("{report.hunt_heading(plan)}\n")
  _ = Stdout.flush()  // If output is lost, that's reported when the program exits.

  tallies = hunt.hunt(plan)
  total = hunt.total(tallies, plan.listed)
  Console.print(report.tally_table(tallies, total, plan.first?.size else 1))
  crown(plan, total)
}

fn crown(plan: Plan, total: Tally) {
  // So all that src/promises.stet shows is true of what's printed.
  proved require hunt.accounts_for(total, plan)

  if total.champion is some(champion) {
    Console.print("{report.champion_heading}\n")
    explain(champion.program, plan.budget, plan.digits, trace: false)
  } else {
    Console.print(report.no_champion)
  }

  Console.print("\n{report.holdouts(total, plan.digits)}")
}
