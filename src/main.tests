// What the command line refuses, and what its help says. These tests, and those in src/commands/,
// run the real main on a simulated machine.
import server/scenarios { CommandResult, run_command }
import ./samples { five_line_champion }

pub fn with_tool(scene: fn()) { scenarios.run(main, autostart: false, scene) }

test "a bad program or option is refused" with scenarios {
  with_tool(() => {
    expect run_command("run a+7B") == CommandResult {
      exit_code: 2,
      stderr: "beaver: a+7B jumps to a line that the program doesn't have\n",
    }

    expect run_command("run").exit_code == 2
    expect run_command("run a+1. --budget -1").exit_code == 2
  })
}

test "hunt refuses a length or a gain that's out of range" with scenarios {
  arguments = each("hunt", "hunt 0", "hunt 27", "hunt 2 --gain 0", "hunt 2 --list -1")
  with_tool(() => { expect run_command(arguments).exit_code == 2 })
}

test "digits that are out of range are refused, by the option's name" with scenarios {
  command = "{each("hunt 1", "run a+7.", "demo square")} --digits {each("18", "10001", "-1", "x")}"
  with_tool(() => {
    refusal = run_command(command)
    expect refusal.exit_code == 2 and refusal.stdout == "" and refusal.stderr.contains("--digits")
  })
}

test "--from refuses a bad program, a long one or another gain, and says which" with scenarios {
  (length, program, reason) = each(
    (4, five_line_champion, "the program has 5 lines, but the hunt only goes up to 4"),
    (5, "a+3B b-.C a-..", "a+3B doesn't give the hunt's gain, which is 7"),
    (5, "", "the program has no lines"),
    (5, "a+7B", "a+7B jumps to a line that the program doesn't have"),
    (5, "e+7.", "e+7. isn't an instruction like a+7B or a-BC, on a counter from a to d"),
    (26, "a+7. ".repeat(27), "a program can have at most 26 lines"),
  )
  with_tool(() => {
    expect run_command("hunt {length} --from '{program}'")
      == CommandResult { exit_code: 2, stderr: "beaver: --from: {reason}\n" }
  })
}

test "each command's help describes --digits" with scenarios {
  command = each("hunt", "run", "demo")
  with_tool(() => {
    expect run_command("{command} --help").stdout.contains("--digits N")
  })
}

test "hunt's help describes --from, with an example" with scenarios {
  with_tool(() => {
    help = run_command("hunt --help").stdout
    expect help.contains("--from PROGRAM") and help.contains(`--from "a+7B a-B."`)
  })
}
