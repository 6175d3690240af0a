// What a whole hunt prints.
import server/scenarios { CommandResult, run_command }
import ../main { with_tool }

// This spells out a whole report, whose fixed parts the tests of `--from` work out.
test "hunt prints its tallies and crowns a champion" with scenarios {
  expected = """
    Programs of up to 2 lines, in which each add gives 3:

    lines  candidates  stop  endless  undecided  most steps  taken by
        1           4     2        2          0           1  a+3.
        2          28    10       18          0           5  a+3B a-B.
      all          32    12       20          0

    The champion is the slowest program that's known to stop:

      A  a+3B  add 3 to a and go to B
      B  a-B.  take 1 from a and go to B, or if it's 0, stop

    It stops after 5 steps, with a = 0, b = 0, c = 0, d = 0.

    The run took 5 moves, with 1 leap.
    Longest leap: 3 steps from step 1, in 3 rounds
      at B, if a >= 1, a round of 1 step gives a -1

    Every candidate was decided.

    """
  with_tool(() => {
    expect run_command("hunt 2 --gain 3") == CommandResult { stdout: expected }
  })
}

test "hunt lists the programs that outrun its budget" with scenarios {
  with_tool(() => {
    output = run_command("hunt 1 --budget 0 --list 1").stdout
    expect output.contains("There's no champion") and output.contains("Undecided: 2 candidates.")
    expect output.ends_with("\n  a+7.  (the budget ran out)\n  and 1 more\n")
  })
}

test "hunt crowns a champion past 64 bits, and lists the programs that outgrow its digits"
    with scenarios {
  with_tool(() => {
    output = run_command("hunt 3 --gain {Int.max_value()} --digits 19").stdout
    expect output.contains(" 9,223,372,036,854,775,809  a+{Int.max_value()}B a-B.\n")
    expect output.contains("It stops after 9,223,372,036,854,775,810 steps")
    expect output.contains("  (its numbers were about to outgrow 19 digits)\n")
  })
}
