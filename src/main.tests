// These tests run the real main on a simulated machine.
import server/scenarios { CommandResult, run_command }

fn with_tool(scene: fn()) { scenarios.run(main, autostart: false, scene) }

test "run explains a program that stops" with scenarios {
  expected = """
      A  a+7B  add 7 to a and go to B
      B  a-C.  take 1 from a and go to C, or if it's 0, stop
      C  b+7B  add 7 to b and go to B

    It stops after 16 steps, with a = 0, b = 49, c = 0, d = 0.

    The run took 7 moves, with 1 leap.
    Longest leap: 14 steps from step 1, in 7 rounds
      at B, if a >= 1, a round of 2 steps gives a -1, b +7

    """
  with_tool(() => {
    expect run_command("run a+7B a-C. b+7B") == CommandResult { stdout: expected }
  })
}

test "run gives the reason for each other verdict" with scenarios {
  with_tool(() => {
    expect run_command("run a+1A").stdout.ends_with("never stops: none of its jumps is a stop.\n")
    expect run_command("run b-.B a+2A").stdout
      .ends_with("sets up the next.\n  at A, if b = 0, a round of 2 steps gives a +2\n")
    expect run_command("run a+7B b-FC a-DE b+7C c-.A b-EB").stdout
      .contains("It never stops: it's fenced in to ")
    expect run_command("run a+1B a+1. --budget 1").stdout.ends_with(
      "It's undecided: the budget ran out after 1 step, with a = 1, b = 0, c = 0, d = 0.\n"
    )
    expect run_command("run a+9223372036854775807B a+1.").stdout
      .contains("It's undecided: its numbers were about to outgrow 64 bits after 1 step")
  })
}

test "run shows how a sliding loop changes from round to round" with scenarios {
  with_tool(() => {
    expect run_command("run a+90B a-CE b+1D c+1B b-FG a+1E a-B.").stdout.ends_with(
      "if a = 90 - k and b = 0, round k (from 0) of 453 - 5k steps gives a -1, c +(90 - k)\n"
    )
  })
}

test "--trace prints every leap" with scenarios {
  with_tool(() => {
    output = run_command("run a+7B a-CD b+7B b-D. --trace").stdout
    expect output.contains("Leap 1: 14 steps from step 1, in 7 rounds\n")
    expect output.contains("Leap 2: 49 steps from step 16, in 49 rounds\n")
  })
}

test "a bad program or option is refused" with scenarios {
  with_tool(() => {
    expect run_command("run a+7B") == CommandResult {
      exit_code: 2,
      stderr: "beaver: a+7B jumps to a line that the program doesn't have\n",
    }

    expect run_command("run").exit_code == 2
    expect run_command("run a+1. --budget -1").exit_code == 2
  })
}

test "hunt prints its tallies and crowns a champion" with scenarios {
  expected = """
    Programs of up to 2 lines, in which each add gives 3:

    lines  candidates  stop  endless  undecided  most steps  taken by
        1           4     2        2          0           1  a+3.
        2          28    10       18          0           5  a+3B a-B.
      all          32    12       20          0

    The champion is the slowest program that's known to stop:

      A  a+3B  add 3 to a and go to B
      B  a-B.  take 1 from a and go to B, or if it's 0, stop

    It stops after 5 steps, with a = 0, b = 0, c = 0, d = 0.

    The run took 5 moves, with 1 leap.
    Longest leap: 3 steps from step 1, in 3 rounds
      at B, if a >= 1, a round of 1 step gives a -1

    Every candidate was decided.

    """
  with_tool(() => {
    expect run_command("hunt 2 --gain 3") == CommandResult { stdout: expected }
  })
}

test "hunt lists the programs that outrun its budget" with scenarios {
  with_tool(() => {
    output = run_command("hunt 1 --budget 0 --list 1").stdout
    expect output.contains("There's no champion") and output.contains("Undecided: 2 candidates.")
    expect output.ends_with("\n  a+7.  (the budget ran out)\n  and 1 more\n")
  })
}

test "hunt refuses a length or a gain that's out of range" with scenarios {
  arguments = each("hunt", "hunt 0", "hunt 27", "hunt 2 --gain 0", "hunt 2 --list -1")
  with_tool(() => { expect run_command(arguments).exit_code == 2 })
}

test "demo lists the demonstrations, or runs one" with scenarios {
  with_tool(() => {
    expect run_command("demo").stdout.lines().size == Demo.all.size
    expect run_command("demo square").stdout.contains("b = 0, c = 9,000,000,000,000, d = 0.\n")
    expect run_command("demo nonsense").exit_code == 2
  })
}
