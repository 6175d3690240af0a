// These tests run the real main on a simulated machine.
import server/scenarios { CommandResult, run_command }
import ./samples { circle }

pub fn with_tool(scene: fn()) { scenarios.run(main, autostart: false, scene) }

test "a bad program or option is refused" with scenarios {
  with_tool(() => {
    expect run_command("run a+7B") == CommandResult {
      exit_code: 2,
      stderr: "beaver: a+7B jumps to a line that the program doesn't have\n",
    }

    expect run_command("run").exit_code == 2
    expect run_command("run a+1. --budget -1").exit_code == 2
  })
}

test "hunt prints its tallies and crowns a champion" with scenarios {
  expected = """
    Programs of up to 2 lines, in which each add gives 3:

    lines  candidates  stop  endless  undecided  most steps  taken by
        1           4     2        2          0           1  a+3.
        2          28    10       18          0           5  a+3B a-B.
      all          32    12       20          0

    The champion is the slowest program that's known to stop:

      A  a+3B  add 3 to a and go to B
      B  a-B.  take 1 from a and go to B, or if it's 0, stop

    It stops after 5 steps, with a = 0, b = 0, c = 0, d = 0.

    The run took 5 moves, with 1 leap.
    Longest leap: 3 steps from step 1, in 3 rounds
      at B, if a >= 1, a round of 1 step gives a -1

    Every candidate was decided.

    """
  with_tool(() => {
    expect run_command("hunt 2 --gain 3") == CommandResult { stdout: expected }
  })
}

test "hunt lists the programs that outrun its budget" with scenarios {
  with_tool(() => {
    output = run_command("hunt 1 --budget 0 --list 1").stdout
    expect output.contains("There's no champion") and output.contains("Undecided: 2 candidates.")
    expect output.ends_with("\n  a+7.  (the budget ran out)\n  and 1 more\n")
  })
}

test "hunt refuses a length or a gain that's out of range" with scenarios {
  arguments = each("hunt", "hunt 0", "hunt 27", "hunt 2 --gain 0", "hunt 2 --list -1")
  with_tool(() => { expect run_command(arguments).exit_code == 2 })
}

test "demo lists the demonstrations, or runs one" with scenarios {
  with_tool(() => {
    expect run_command("demo").stdout.lines().size == Demo.all.size
    expect run_command("demo square").stdout.contains("b = 0, c = 9,000,000,000,000, d = 0.\n")
    expect run_command("demo nonsense").exit_code == 2
  })
}

test "a demonstration gives the same leaps and verdict with --digits" with scenarios {
  command = "demo {each(Demo.all).name} --trace"
  with_tool(() => {
    expect run_command("{command} --digits 19") == run_command(command)
  })
}

test "digits that are out of range are refused, by the option's name" with scenarios {
  command = "{each("hunt 1", "run a+7.", "demo square")} --digits {each("18", "10001", "-1", "x")}"
  with_tool(() => {
    refusal = run_command(command)
    expect refusal.exit_code == 2 and refusal.stdout == "" and refusal.stderr.contains("--digits")
  })
}

test "each command's help describes --digits" with scenarios {
  command = each("hunt", "run", "demo")
  with_tool(() => {
    expect run_command("{command} --help").stdout.contains("--digits N")
  })
}

test "hunt crowns a champion past 64 bits, and lists the programs that outgrow its digits"
    with scenarios {
  with_tool(() => {
    output = run_command("hunt 3 --gain {Int.max_value()} --digits 19").stdout
    expect output.contains(" 9,223,372,036,854,775,809  a+{Int.max_value()}B a-B.\n")
    expect output.contains("It stops after 9,223,372,036,854,775,810 steps")
    expect output.contains("  (its numbers were about to outgrow 19 digits)\n")
  })
}

test "--from extends a record past 64 bits" with scenarios {
  expected = """
    Programs of up to 8 lines that begin as a-DB a+7C b-BD b+7E c-AF c+7G a-E. does, in which each add gives 7:

    lines  candidates  stop  endless  undecided                   most steps  taken by
        7           8     1        7          0  534794...870749 (67 digits)  a-DB a+7C b-BD b+7E c-AF c+7G a-E.
        8         112    13       99          0  345581...262809 (68 digits)  a-DB a+7C b-BD b+7E c-AF c+7G a-EH b-F.
      all         120    14      106          0

    The champion is the slowest program that's known to stop:

      A  a-DB  take 1 from a and go to D, or if it's 0, go to B
      B  a+7C  add 7 to a and go to C
      C  b-BD  take 1 from b and go to B, or if it's 0, go to D
      D  b+7E  add 7 to b and go to E
      E  c-AF  take 1 from c and go to A, or if it's 0, go to F
      F  c+7G  add 7 to c and go to G
      G  a-EH  take 1 from a and go to E, or if it's 0, go to H
      H  b-F.  take 1 from b and go to F, or if it's 0, stop

    It stops after 34,558,155,872,025,402,082,423,978,149,303,630,427,493,802,961,122,840,689,111,720,262,809 steps, with a = 0, b = 0, c = 68,157,170,327,922,260,625,133,918,217,087,479,690,894,001,634,846,981,846,902,425,581,478, d = 0.

    The run took 1,813 moves, with 218 leaps.
    Longest leap: 292102...392059 (68 digits) steps from step 534794...870747 (67 digits), in 973673...797353 (67 digits) rounds
      at F, if a = 0 and b >= 1, a round of 3 steps gives b -1, c +7

    Every candidate was decided.

    """
  with_tool(() => {
    expect run_command("hunt 8 --from 'a-DB a+7C b-BD b+7E c-AF c+7G a-E.' --digits 100")
      == CommandResult { stdout: expected }
  })
}

test "an undecided program is the only candidate of its hunt" with scenarios {
  expected = """
    Programs of up to 8 lines that begin as a-DB a+7C b-BD b+7E c-AF c+7G a-E. does, in which each add gives 7:

    lines  candidates  stop  endless  undecided  most steps  taken by
        7           1     0        0          1
        8           0     0        0          0
      all           1     0        0          1

    There's no champion, as no program stopped within the budget.

    Undecided: 1 candidate. One of those, or a program that extends one, may yet run longer and stop.
      a-DB a+7C b-BD b+7E c-AF c+7G a-E.  (its numbers were about to outgrow 64 bits)

    """
  with_tool(() => {
    expect run_command("hunt 8 --from 'a-DB a+7C b-BD b+7E c-AF c+7G a-E.'")
      == CommandResult { stdout: expected }
  })
}

test "--from gives a row for each length from its program's up" with scenarios {
  expected = """
    Programs of up to 7 lines that begin as a+7B b-EC a-DE b+7C b-A. does, in which each add gives 7:

    lines  candidates  stop  endless  undecided      most steps  taken by
        5           6     1        5          0      33,567,114  a+7B b-EC a-DE b+7C b-A.
        6          54     8       46          0     159,779,453  a+7B b-EC a-DE b+7C b-AF a-E.
        7         731    97      634          0  20,148,658,535  a+7B b-EC a-DE b+7C b-AF c-.G c+7B
      all         791   106      685          0

    The champion is the slowest program that's known to stop:

      A  a+7B  add 7 to a and go to B
      B  b-EC  take 1 from b and go to E, or if it's 0, go to C
      C  a-DE  take 1 from a and go to D, or if it's 0, go to E
      D  b+7C  add 7 to b and go to C
      E  b-AF  take 1 from b and go to A, or if it's 0, go to F
      F  c-.G  take 1 from c and stop, or if it's 0, go to G
      G  c+7B  add 7 to c and go to B

    It stops after 20,148,658,535 steps, with a = 37,879,478,028, b = 0, c = 6, d = 0.

    The run took 114 moves, with 14 leaps.
    Longest leap: 16,234,062,012 steps from step 3,914,596,521, in 5,411,354,004 rounds
      at E, if b >= 2, a round of 3 steps gives a +7, b -2

    Every candidate was decided.

    """
  with_tool(() => {
    expect run_command("hunt 7 --from 'a+7B b-EC a-DE b+7C b-A.'")
      == CommandResult { stdout: expected }
  })
}

test "--from fills in the program's own stops too, at any gain" with scenarios {
  expected = """
    Programs of up to 5 lines that begin as a+3B b-.C a-.. does, in which each add gives 3:

    lines  candidates  stop  endless  undecided  most steps  taken by
        3          10     3        7          0           9  a+3B b-.C a-B.
        4         194    44      150          0          21  a+3B b-BC a-D. b+3B
        5       4,669   877    3,792          0       2,605  a+3B b-EC a-DE b+3C b-A.
      all       4,873   924    3,949          0

    The champion is the slowest program that's known to stop:

      A  a+3B  add 3 to a and go to B
      B  b-EC  take 1 from b and go to E, or if it's 0, go to C
      C  a-DE  take 1 from a and go to D, or if it's 0, go to E
      D  b+3C  add 3 to b and go to C
      E  b-A.  take 1 from b and go to A, or if it's 0, stop

    It stops after 2,605 steps, with a = 1,404, b = 0, c = 0, d = 0.

    The run took 64 moves, with 8 leaps.
    Longest leap: 1,404 steps from step 1,200, in 468 rounds
      at E, if b >= 2, a round of 3 steps gives a +3, b -2

    Every candidate was decided.

    """
  with_tool(() => {
    expect run_command("hunt 5 --from 'a+3B b-.C a-..' --gain 3")
      == CommandResult { stdout: expected }
  })
}

test "an endless program is the only candidate of its hunt" with scenarios {
  expected = """
    Programs of up to 3 lines that begin as a+7B a-A. does, in which each add gives 7:

    lines  candidates  stop  endless  undecided  most steps  taken by
        2           1     0        1          0
        3           0     0        0          0
      all           1     0        1          0

    There's no champion, as no program stopped within the budget.

    Every candidate was decided.

    """
  with_tool(() => {
    expect run_command("hunt 3 --from 'a+7B a-A.'") == CommandResult { stdout: expected }
  })
}

test "--from reaches lengths that no whole hunt could" with scenarios {
  expected = """
    Programs of up to 12 lines that begin as a+7B b-EC a-DE b+7C b-AF a-EG a+7H a-HI a+7J a-JK a+7. does, in which each add gives 7:

    lines  candidates  stop  endless  undecided   most steps  taken by
       11          12     1       11          0  159,779,472  a+7B b-EC a-DE b+7C b-AF a-EG a+7H a-HI a+7J a-JK a+7.
       12          90     7       83          0  159,779,480  a+7B b-EC a-DE b+7C b-AF a-EG a+7H a-HI a+7J a-JK a+7L a-L.
      all         102     8       94          0

    The champion is the slowest program that's known to stop:

      A  a+7B  add 7 to a and go to B
      B  b-EC  take 1 from b and go to E, or if it's 0, go to C
      C  a-DE  take 1 from a and go to D, or if it's 0, go to E
      D  b+7C  add 7 to b and go to C
      E  b-AF  take 1 from b and go to A, or if it's 0, go to F
      F  a-EG  take 1 from a and go to E, or if it's 0, go to G
      G  a+7H  add 7 to a and go to H
      H  a-HI  take 1 from a and go to H, or if it's 0, go to I
      I  a+7J  add 7 to a and go to J
      J  a-JK  take 1 from a and go to J, or if it's 0, go to K
      K  a+7L  add 7 to a and go to L
      L  a-L.  take 1 from a and go to L, or if it's 0, stop

    It stops after 159,779,480 steps, with a = 0, b = 0, c = 0, d = 0.

    The run took 101 moves, with 14 leaps.
    Longest leap: 126,212,338 steps from step 33,567,113, in 63,106,169 rounds
      at E, if a >= 1 and b = 0, a round of 2 steps gives a -1

    Every candidate was decided.

    """
  with_tool(() => {
    expect run_command(
      "hunt 12 --from 'a+7B b-EC a-DE b+7C b-AF a-EG a+7H a-HI a+7J a-JK a+7.' --digits 100 --list 0"
    ) == CommandResult { stdout: expected }
  })
}

test "--from gives the same report however its program is written" with scenarios {
  program = each("  a+07B   a-B. ", "d+7B d-B.", "c+7C b+7A c-C.")
  with_tool(() => {
    hunted = run_command("hunt 3 --from '{program}'")
    expect hunted.stdout.starts_with("Programs of up to 3 lines that begin as a+7B a-B. does, in ")
    expect hunted == run_command("hunt 3 --from 'a+7B a-B.'")
  })
}

test "--budget and --list work with --from" with scenarios {
  with_tool(() => {
    output = run_command("hunt 2 --from a+7. --budget 1 --list 1").stdout
    expect output.contains("It stops after 1 step") and output.contains("Undecided: 4 candidates.")
    expect output.ends_with("\n  a+7B a+7.  (the budget ran out)\n  and 3 more\n")
  })
}

test "--from refuses a bad program, a long one or another gain, and says which" with scenarios {
  (length, program, reason) = each(
    (4, "a+7B b-EC a-DE b+7C b-A.", "the program has 5 lines, but the hunt only goes up to 4"),
    (5, "a+3B b-.C a-..", "a+3B doesn't give the hunt's gain, which is 7"),
    (5, "", "the program has no lines"),
    (5, "a+7B", "a+7B jumps to a line that the program doesn't have"),
    (5, "e+7.", "e+7. isn't an instruction like a+7B or a-BC, on a counter from a to d"),
    (26, "a+7. ".repeat(27), "a program can have at most 26 lines"),
  )
  with_tool(() => {
    expect run_command("hunt {length} --from '{program}'")
      == CommandResult { exit_code: 2, stderr: "beaver: --from: {reason}\n" }
  })
}

test "hunt's help describes --from, with an example" with scenarios {
  with_tool(() => {
    help = run_command("hunt --help").stdout
    expect help.contains("--from PROGRAM") and help.contains(`--from "a+7B a-B."`)
  })
}

test "a hunt counts a candidate that repeats as endless" with scenarios {
  expected = """
    Programs of up to 8 lines that begin as a+7B b-AC a-DA a-EC b-CF b+7G a-D. does, in which each add gives 7:

    lines  candidates  stop  endless  undecided  most steps  taken by
        7           1     0        1          0
        8           0     0        0          0
      all           1     0        1          0

    There's no champion, as no program stopped within the budget.

    Every candidate was decided.

    """
  with_tool(() => {
    expect run_command("hunt 8 --from '{circle}'") == CommandResult { stdout: expected }
  })
}

test "a hunt leaves a candidate undecided if its repeat is past the budget" with scenarios {
  expected = """
    Programs of up to 8 lines that begin as a+7B b-AC a-DA a-EC b-CF b+7G a-D. does, in which each add gives 7:

    lines  candidates  stop  endless  undecided  most steps  taken by
        7           1     0        0          1
        8           0     0        0          0
      all           1     0        0          1

    There's no champion, as no program stopped within the budget.

    Undecided: 1 candidate. One of those, or a program that extends one, may yet run longer and stop.
      a+7B b-AC a-DA a-EC b-CF b+7G a-D.  (the budget ran out)

    """
  with_tool(() => {
    expect run_command("hunt 8 --from '{circle}' --budget 279")
      == CommandResult { stdout: expected }
  })
}
