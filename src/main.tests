// These tests run the real main on a simulated machine.
import server/scenarios { CommandResult, run_command }

fn with_tool(scene: fn()) { scenarios.run(main, autostart: false, scene) }

test "run explains a program that stops" with scenarios {
  expected = """
      A  a+7B  add 7 to a and go to B
      B  a-C.  take 1 from a and go to C, or if it's 0, stop
      C  b+7B  add 7 to b and go to B

    It stops after 16 steps, with a = 0, b = 49, c = 0, d = 0.

    The run took 7 moves, with 1 leap.
    Longest leap: 14 steps from step 1, in 7 rounds
      at B, if a >= 1, a round of 2 steps gives a -1, b +7

    """
  with_tool(() => {
    expect run_command("run a+7B a-C. b+7B") == CommandResult { stdout: expected }
  })
}

test "run gives the reason for each other verdict" with scenarios {
  with_tool(() => {
    expect run_command("run a+1A").stdout.ends_with("never stops: none of its jumps is a stop.\n")
    expect run_command("run b-.B a+2A").stdout
      .ends_with("sets up the next.\n  at A, if b = 0, a round of 2 steps gives a +2\n")
    expect run_command("run a+7B b-FC a-DE b+7C c-.A b-EB").stdout
      .contains("It never stops: it's fenced in to ")
    expect run_command("run a+1B a+1. --budget 1").stdout.ends_with(
      "It's undecided: the budget ran out after 1 step, with a = 1, b = 0, c = 0, d = 0.\n"
    )
    expect run_command("run a+9223372036854775807B a+1.").stdout
      .contains("It's undecided: its numbers were about to outgrow 64 bits after 1 step")
  })
}

test "run shows how a sliding loop changes from round to round" with scenarios {
  with_tool(() => {
    expect run_command("run a+90B a-CE b+1D c+1B b-FG a+1E a-B.").stdout.ends_with(
      "if a = 90 - k and b = 0, round k (from 0) of 453 - 5k steps gives a -1, c +(90 - k)\n"
    )
  })
}

test "--trace prints every leap" with scenarios {
  with_tool(() => {
    output = run_command("run a+7B a-CD b+7B b-D. --trace").stdout
    expect output.contains("Leap 1: 14 steps from step 1, in 7 rounds\n")
    expect output.contains("Leap 2: 49 steps from step 16, in 49 rounds\n")
  })
}

test "a bad program or option is refused" with scenarios {
  with_tool(() => {
    expect run_command("run a+7B") == CommandResult {
      exit_code: 2,
      stderr: "beaver: a+7B jumps to a line that the program doesn't have\n",
    }

    expect run_command("run").exit_code == 2
    expect run_command("run a+1. --budget -1").exit_code == 2
  })
}

test "hunt prints its tallies and crowns a champion" with scenarios {
  expected = """
    Programs of up to 2 lines, in which each add gives 3:

    lines  candidates  stop  endless  undecided  most steps  taken by
        1           4     2        2          0           1  a+3.
        2          28    10       18          0           5  a+3B a-B.
      all          32    12       20          0

    The champion is the slowest program that's known to stop:

      A  a+3B  add 3 to a and go to B
      B  a-B.  take 1 from a and go to B, or if it's 0, stop

    It stops after 5 steps, with a = 0, b = 0, c = 0, d = 0.

    The run took 5 moves, with 1 leap.
    Longest leap: 3 steps from step 1, in 3 rounds
      at B, if a >= 1, a round of 1 step gives a -1

    Every candidate was decided.

    """
  with_tool(() => {
    expect run_command("hunt 2 --gain 3") == CommandResult { stdout: expected }
  })
}

test "hunt lists the programs that outrun its budget" with scenarios {
  with_tool(() => {
    output = run_command("hunt 1 --budget 0 --list 1").stdout
    expect output.contains("There's no champion") and output.contains("Undecided: 2 candidates.")
    expect output.ends_with("\n  a+7.  (the budget ran out)\n  and 1 more\n")
  })
}

test "hunt refuses a length or a gain that's out of range" with scenarios {
  arguments = each("hunt", "hunt 0", "hunt 27", "hunt 2 --gain 0", "hunt 2 --list -1")
  with_tool(() => { expect run_command(arguments).exit_code == 2 })
}

test "demo lists the demonstrations, or runs one" with scenarios {
  with_tool(() => {
    expect run_command("demo").stdout.lines().size == Demo.all.size
    expect run_command("demo square").stdout.contains("b = 0, c = 9,000,000,000,000, d = 0.\n")
    expect run_command("demo nonsense").exit_code == 2
  })
}

test "with --digits, a verdict has its numbers in full, and a leap has long ones shortened"
    with scenarios {
  expected = """
      A  a-DB  take 1 from a and go to D, or if it's 0, go to B
      B  a+7C  add 7 to a and go to C
      C  b-BD  take 1 from b and go to B, or if it's 0, go to D
      D  b+7E  add 7 to b and go to E
      E  c-AF  take 1 from c and go to A, or if it's 0, go to F
      F  c+7G  add 7 to c and go to G
      G  a-E.  take 1 from a and go to E, or if it's 0, stop

    It stops after 5,347,940,017,201,576,100,223,727,484,837,567,702,824,945,117,616,991,326,153,537,870,749 steps, with a = 0, b = 9,736,738,618,274,608,660,733,416,888,155,354,241,556,285,947,835,283,120,986,060,797,353, c = 7, d = 0.

    The run took 1,805 moves, with 217 leaps.
    Longest leap: 476901...002768 (67 digits) steps from step 578925...867978 (66 digits), in 198708...791782 (66 digits) rounds of loops nested 2 deep
      at E, if a >= 8 and c = 0, a round of 24 steps gives a -8, b +49

    """
  with_tool(() => {
    expect run_command("run a-DB a+7C b-BD b+7E c-AF c+7G a-E. --digits 67")
      == CommandResult { stdout: expected }
  })
}

test "a run ends before a leap that would outgrow its digits" with scenarios {
  expected = """
      A  a+7B  add 7 to a and go to B
      B  b-EC  take 1 from b and go to E, or if it's 0, go to C
      C  b+7D  add 7 to b and go to D
      D  c-FE  take 1 from c and go to F, or if it's 0, go to E
      E  c+7B  add 7 to c and go to B
      F  c-CG  take 1 from c and go to C, or if it's 0, go to G
      G  a-C.  take 1 from a and go to C, or if it's 0, stop

    It's undecided: its numbers were about to outgrow 29 digits after 26,937,207,668,690,119,788,899,286,253 steps, with a = 0, b = 50,641,950,417,137,425,203,130,658,222, c = 14, d = 0.

    The run took 357 moves, with 40 leaps.
    Longest leap: 21,703,693,035,916,039,372,770,282,093 steps from step 5,233,514,632,774,080,416,129,004,154, in 7,234,564,345,305,346,457,590,094,031 rounds
      at C, if c >= 2, a round of 3 steps gives b +7, c -2

    """
  with_tool(() => {
    expect run_command("run a+7B b-EC b+7D c-FE c+7B c-CG a-C. --digits 29")
      == CommandResult { stdout: expected }
  })
}

test "a run ends before a step that would outgrow its digits" with scenarios {
  expected = """
      A  a+9223372036854775807B  add 9,223,372,036,854,775,807 to a and go to B
      B  a+776627963145224192C   add 776,627,963,145,224,192 to a and go to C
      C  a+1.                    add 1 to a and stop

    It's undecided: its numbers were about to outgrow 19 digits after 2 steps, with a = 9,999,999,999,999,999,999, b = 0, c = 0, d = 0.

    """
  with_tool(() => {
    expect run_command("run a+9223372036854775807B a+776627963145224192C a+1. --digits 19")
      == CommandResult { stdout: expected }
  })
}

test "one more digit lets that run stop" with scenarios {
  expected = """
      A  a+9223372036854775807B  add 9,223,372,036,854,775,807 to a and go to B
      B  a+776627963145224192C   add 776,627,963,145,224,192 to a and go to C
      C  a+1.                    add 1 to a and stop

    It stops after 3 steps, with a = 10,000,000,000,000,000,000, b = 0, c = 0, d = 0.

    """
  with_tool(() => {
    expect run_command("run a+9223372036854775807B a+776627963145224192C a+1. --digits 20")
      == CommandResult { stdout: expected }
  })
}

test "a sliding loop is leapt past 64 bits" with scenarios {
  expected = """
      A  a+1000000000000000000B  add 1,000,000,000,000,000,000 to a and go to B
      B  a-CE                    take 1 from a and go to C, or if it's 0, go to E
      C  b+1D                    add 1 to b and go to D
      D  c+1B                    add 1 to c and go to B
      E  b-FG                    take 1 from b and go to F, or if it's 0, go to G
      F  a+1E                    add 1 to a and go to E
      G  a-B.                    take 1 from a and go to B, or if it's 0, stop

    It stops after 2,500,000,000,000,000,005,500,000,000,000,000,004 steps, with a = 0, b = 0, c = 500,000,000,000,000,000,500,000,000,000,000,000, d = 0.

    The run took 35 moves, with 5 leaps.
    Longest leap: 2,500,000,000,000,000,005,500,000,000,000,000,000 steps from step 1, in 1,000,000,000,000,000,000 rounds of loops nested 2 deep
      at B, if a = 1,000,000,000,000,000,000 - k and b = 0, round k (from 0) of 5,000,000,000,000,000,003 - 5k steps gives a -1, c +(1,000,000,000,000,000,000 - k)

    """
  with_tool(() => {
    expect run_command("run a+1000000000000000000B a-CE b+1D c+1B b-FG a+1E a-B. --digits 10000")
      == CommandResult { stdout: expected }
  })
}

test "the number of digits has commas" with scenarios {
  with_tool(() => {
    // This multiplies a by 10^18, a hundred times.
    expect run_command(
      "run c+100B a+1C c-D. a-EF b+1000000000000000000D b-GC a+1F --digits 1000"
    ).stdout.contains("It's undecided: its numbers were about to outgrow 1,000 digits after ")
  })
}

test "an endless loop has its long numbers shortened" with scenarios {
  // This puts 10^54 in a, and then carries it to and fro.
  program = "c+3B a+1C c-DH a-EF b+1000000000000000000D b-GC a+1F a-IJ b+1H b-KL a+1J c-.H"
  with_tool(() => {
    expect run_command("run {program} --digits 60").stdout.contains(
      "if a = 100000...000000 (55 digits) and b = 0 and c = 0, "
        + "a round of 400000...000003 (55 digits) steps changes nothing\n"
    )
  })
}

test "a demonstration gives the same leaps and verdict with --digits" with scenarios {
  command = "demo {each(Demo.all).name} --trace"
  with_tool(() => {
    expect run_command("{command} --digits 19") == run_command(command)
  })
}

test "digits that are out of range are refused, by the option's name" with scenarios {
  command = "{each("hunt 1", "run a+7.", "demo square")} --digits {each("18", "10001", "-1", "x")}"
  with_tool(() => {
    refusal = run_command(command)
    expect refusal.exit_code == 2 and refusal.stdout == "" and refusal.stderr.contains("--digits")
  })
}

test "each command's help describes --digits" with scenarios {
  command = each("hunt", "run", "demo")
  with_tool(() => {
    expect run_command("{command} --help").stdout.contains("--digits N")
  })
}

test "hunt crowns a champion past 64 bits, and lists the programs that outgrow its digits"
    with scenarios {
  with_tool(() => {
    output = run_command("hunt 3 --gain {Int.max_value()} --digits 19").stdout
    expect output.contains(" 9,223,372,036,854,775,809  a+{Int.max_value()}B a-B.\n")
    expect output.contains("It stops after 9,223,372,036,854,775,810 steps")
    expect output.contains("  (its numbers were about to outgrow 19 digits)\n")
  })
}

test "--from extends a record past 64 bits" with scenarios {
  expected = """
    Programs of up to 8 lines that begin as a-DB a+7C b-BD b+7E c-AF c+7G a-E. does, in which each add gives 7:

    lines  candidates  stop  endless  undecided                   most steps  taken by
        7           8     1        7          0  534794...870749 (67 digits)  a-DB a+7C b-BD b+7E c-AF c+7G a-E.
        8         112    13       99          0  345581...262809 (68 digits)  a-DB a+7C b-BD b+7E c-AF c+7G a-EH b-F.
      all         120    14      106          0

    The champion is the slowest program that's known to stop:

      A  a-DB  take 1 from a and go to D, or if it's 0, go to B
      B  a+7C  add 7 to a and go to C
      C  b-BD  take 1 from b and go to B, or if it's 0, go to D
      D  b+7E  add 7 to b and go to E
      E  c-AF  take 1 from c and go to A, or if it's 0, go to F
      F  c+7G  add 7 to c and go to G
      G  a-EH  take 1 from a and go to E, or if it's 0, go to H
      H  b-F.  take 1 from b and go to F, or if it's 0, stop

    It stops after 34,558,155,872,025,402,082,423,978,149,303,630,427,493,802,961,122,840,689,111,720,262,809 steps, with a = 0, b = 0, c = 68,157,170,327,922,260,625,133,918,217,087,479,690,894,001,634,846,981,846,902,425,581,478, d = 0.

    The run took 1,813 moves, with 218 leaps.
    Longest leap: 292102...392059 (68 digits) steps from step 534794...870747 (67 digits), in 973673...797353 (67 digits) rounds
      at F, if a = 0 and b >= 1, a round of 3 steps gives b -1, c +7

    Every candidate was decided.

    """
  with_tool(() => {
    expect run_command("hunt 8 --from 'a-DB a+7C b-BD b+7E c-AF c+7G a-E.' --digits 100")
      == CommandResult { stdout: expected }
  })
}

test "an undecided program is the only candidate of its hunt" with scenarios {
  expected = """
    Programs of up to 8 lines that begin as a-DB a+7C b-BD b+7E c-AF c+7G a-E. does, in which each add gives 7:

    lines  candidates  stop  endless  undecided  most steps  taken by
        7           1     0        0          1
        8           0     0        0          0
      all           1     0        0          1

    There's no champion, as no program stopped within the budget.

    Undecided: 1 candidate. One of those, or a program that extends one, may yet run longer and stop.
      a-DB a+7C b-BD b+7E c-AF c+7G a-E.  (its numbers were about to outgrow 64 bits)

    """
  with_tool(() => {
    expect run_command("hunt 8 --from 'a-DB a+7C b-BD b+7E c-AF c+7G a-E.'")
      == CommandResult { stdout: expected }
  })
}

test "--from gives a row for each length from its program's up" with scenarios {
  expected = """
    Programs of up to 7 lines that begin as a+7B b-EC a-DE b+7C b-A. does, in which each add gives 7:

    lines  candidates  stop  endless  undecided      most steps  taken by
        5           6     1        5          0      33,567,114  a+7B b-EC a-DE b+7C b-A.
        6          54     8       46          0     159,779,453  a+7B b-EC a-DE b+7C b-AF a-E.
        7         731    97      634          0  20,148,658,535  a+7B b-EC a-DE b+7C b-AF c-.G c+7B
      all         791   106      685          0

    The champion is the slowest program that's known to stop:

      A  a+7B  add 7 to a and go to B
      B  b-EC  take 1 from b and go to E, or if it's 0, go to C
      C  a-DE  take 1 from a and go to D, or if it's 0, go to E
      D  b+7C  add 7 to b and go to C
      E  b-AF  take 1 from b and go to A, or if it's 0, go to F
      F  c-.G  take 1 from c and stop, or if it's 0, go to G
      G  c+7B  add 7 to c and go to B

    It stops after 20,148,658,535 steps, with a = 37,879,478,028, b = 0, c = 6, d = 0.

    The run took 114 moves, with 14 leaps.
    Longest leap: 16,234,062,012 steps from step 3,914,596,521, in 5,411,354,004 rounds
      at E, if b >= 2, a round of 3 steps gives a +7, b -2

    Every candidate was decided.

    """
  with_tool(() => {
    expect run_command("hunt 7 --from 'a+7B b-EC a-DE b+7C b-A.'")
      == CommandResult { stdout: expected }
  })
}

test "--from fills in the program's own stops too, at any gain" with scenarios {
  expected = """
    Programs of up to 5 lines that begin as a+3B b-.C a-.. does, in which each add gives 3:

    lines  candidates  stop  endless  undecided  most steps  taken by
        3          10     3        7          0           9  a+3B b-.C a-B.
        4         194    44      150          0          21  a+3B b-BC a-D. b+3B
        5       4,669   877    3,792          0       2,605  a+3B b-EC a-DE b+3C b-A.
      all       4,873   924    3,949          0

    The champion is the slowest program that's known to stop:

      A  a+3B  add 3 to a and go to B
      B  b-EC  take 1 from b and go to E, or if it's 0, go to C
      C  a-DE  take 1 from a and go to D, or if it's 0, go to E
      D  b+3C  add 3 to b and go to C
      E  b-A.  take 1 from b and go to A, or if it's 0, stop

    It stops after 2,605 steps, with a = 1,404, b = 0, c = 0, d = 0.

    The run took 64 moves, with 8 leaps.
    Longest leap: 1,404 steps from step 1,200, in 468 rounds
      at E, if b >= 2, a round of 3 steps gives a +3, b -2

    Every candidate was decided.

    """
  with_tool(() => {
    expect run_command("hunt 5 --from 'a+3B b-.C a-..' --gain 3")
      == CommandResult { stdout: expected }
  })
}

test "an endless program is the only candidate of its hunt" with scenarios {
  expected = """
    Programs of up to 3 lines that begin as a+7B a-A. does, in which each add gives 7:

    lines  candidates  stop  endless  undecided  most steps  taken by
        2           1     0        1          0
        3           0     0        0          0
      all           1     0        1          0

    There's no champion, as no program stopped within the budget.

    Every candidate was decided.

    """
  with_tool(() => {
    expect run_command("hunt 3 --from 'a+7B a-A.'") == CommandResult { stdout: expected }
  })
}

test "--from reaches lengths that no whole hunt could" with scenarios {
  expected = """
    Programs of up to 12 lines that begin as a+7B b-EC a-DE b+7C b-AF a-EG a+7H a-HI a+7J a-JK a+7. does, in which each add gives 7:

    lines  candidates  stop  endless  undecided   most steps  taken by
       11          12     1       11          0  159,779,472  a+7B b-EC a-DE b+7C b-AF a-EG a+7H a-HI a+7J a-JK a+7.
       12          90     7       83          0  159,779,480  a+7B b-EC a-DE b+7C b-AF a-EG a+7H a-HI a+7J a-JK a+7L a-L.
      all         102     8       94          0

    The champion is the slowest program that's known to stop:

      A  a+7B  add 7 to a and go to B
      B  b-EC  take 1 from b and go to E, or if it's 0, go to C
      C  a-DE  take 1 from a and go to D, or if it's 0, go to E
      D  b+7C  add 7 to b and go to C
      E  b-AF  take 1 from b and go to A, or if it's 0, go to F
      F  a-EG  take 1 from a and go to E, or if it's 0, go to G
      G  a+7H  add 7 to a and go to H
      H  a-HI  take 1 from a and go to H, or if it's 0, go to I
      I  a+7J  add 7 to a and go to J
      J  a-JK  take 1 from a and go to J, or if it's 0, go to K
      K  a+7L  add 7 to a and go to L
      L  a-L.  take 1 from a and go to L, or if it's 0, stop

    It stops after 159,779,480 steps, with a = 0, b = 0, c = 0, d = 0.

    The run took 101 moves, with 14 leaps.
    Longest leap: 126,212,338 steps from step 33,567,113, in 63,106,169 rounds
      at E, if a >= 1 and b = 0, a round of 2 steps gives a -1

    Every candidate was decided.

    """
  with_tool(() => {
    expect run_command(
      "hunt 12 --from 'a+7B b-EC a-DE b+7C b-AF a-EG a+7H a-HI a+7J a-JK a+7.' --digits 100 --list 0"
    ) == CommandResult { stdout: expected }
  })
}

test "--from gives the same report however its program is written" with scenarios {
  program = each("  a+07B   a-B. ", "d+7B d-B.", "c+7C b+7A c-C.")
  with_tool(() => {
    hunted = run_command("hunt 3 --from '{program}'")
    expect hunted.stdout.starts_with("Programs of up to 3 lines that begin as a+7B a-B. does, in ")
    expect hunted == run_command("hunt 3 --from 'a+7B a-B.'")
  })
}

test "--budget and --list work with --from" with scenarios {
  with_tool(() => {
    output = run_command("hunt 2 --from a+7. --budget 1 --list 1").stdout
    expect output.contains("It stops after 1 step") and output.contains("Undecided: 4 candidates.")
    expect output.ends_with("\n  a+7B a+7.  (the budget ran out)\n  and 3 more\n")
  })
}

test "--from refuses a bad program, a long one or another gain, and says which" with scenarios {
  (length, program, reason) = each(
    (4, "a+7B b-EC a-DE b+7C b-A.", "the program has 5 lines, but the hunt only goes up to 4"),
    (5, "a+3B b-.C a-..", "a+3B doesn't give the hunt's gain, which is 7"),
    (5, "", "the program has no lines"),
    (5, "a+7B", "a+7B jumps to a line that the program doesn't have"),
    (5, "e+7.", "e+7. isn't an instruction like a+7B or a-BC, on a counter from a to d"),
    (26, "a+7. ".repeat(27), "a program can have at most 26 lines"),
  )
  with_tool(() => {
    expect run_command("hunt {length} --from '{program}'")
      == CommandResult { exit_code: 2, stderr: "beaver: --from: {reason}\n" }
  })
}

test "hunt's help describes --from, with an example" with scenarios {
  with_tool(() => {
    help = run_command("hunt --help").stdout
    expect help.contains("--from PROGRAM") and help.contains(`--from "a+7B a-B."`)
  })
}

// Its round has 65 moves, which is one too many to be noticed as a loop.
const circle = "a+7B b-AC a-DA a-EC b-CF b+7G a-D."

test "a run that's back at its start within the budget is endless" with scenarios {
  digits = each("", " --digits 19", " --digits 10000")
  with_tool(() => {
    expect run_command("run {circle} --budget 280{digits}").stdout.contains(
      "\nIt never stops: it repeats every 280 steps from step 0, "
        + "at A with a = 0, b = 0, c = 0, d = 0.\n"
    )
    expect run_command("run {circle} --budget 279{digits}").stdout
      .contains("\nIt's undecided: the budget ran out after ")
  })
}

test "a repeat is given by its shortest round and its earliest state" with scenarios {
  expected = """
      A  a+20B  add 20 to a and go to B
      B  b-FC   take 1 from b and go to F, or if it's 0, go to C
      C  b+20D  add 20 to b and go to D
      D  a-CE   take 1 from a and go to C, or if it's 0, go to E
      E  b-A.   take 1 from b and go to A, or if it's 0, stop
      F  a-BD   take 1 from a and go to B, or if it's 0, go to D

    It never stops: it repeats every 4,725 steps from step 493, at D with a = 0, b = 200, c = 0, d = 0.

    The run took 5,218 moves, with 699 leaps.
    Longest leap: 855 steps from step 43, in 19 rounds of loops nested 2 deep
      at D, if a = 0 and b >= 22, a round of 45 steps gives b -22

    """
  with_tool(() => {
    expect run_command("run a+20B b-FC b+20D a-CE b-A. a-BD --budget 5218 --digits 30")
      == CommandResult { stdout: expected }
  })
}

test "a repeat that takes one step more than the budget is undecided" with scenarios {
  expected = """
      A  a+20B  add 20 to a and go to B
      B  b-FC   take 1 from b and go to F, or if it's 0, go to C
      C  b+20D  add 20 to b and go to D
      D  a-CE   take 1 from a and go to C, or if it's 0, go to E
      E  b-A.   take 1 from b and go to A, or if it's 0, stop
      F  a-BD   take 1 from a and go to B, or if it's 0, go to D

    It's undecided: the budget ran out after 72,639 steps, with a = 17, b = 20, c = 0, d = 0.

    The run took 5,217 moves, with 699 leaps.
    Longest leap: 855 steps from step 43, in 19 rounds of loops nested 2 deep
      at D, if a = 0 and b >= 22, a round of 45 steps gives b -22

    """
  with_tool(() => {
    expect run_command("run a+20B b-FC b+20D a-CE b-A. a-BD --budget 5217")
      == CommandResult { stdout: expected }
  })
}

test "a hunt counts a candidate that repeats as endless" with scenarios {
  expected = """
    Programs of up to 8 lines that begin as a+7B b-AC a-DA a-EC b-CF b+7G a-D. does, in which each add gives 7:

    lines  candidates  stop  endless  undecided  most steps  taken by
        7           1     0        1          0
        8           0     0        0          0
      all           1     0        1          0

    There's no champion, as no program stopped within the budget.

    Every candidate was decided.

    """
  with_tool(() => {
    expect run_command("hunt 8 --from '{circle}'") == CommandResult { stdout: expected }
  })
}

test "a hunt leaves a candidate undecided if its repeat is past the budget" with scenarios {
  expected = """
    Programs of up to 8 lines that begin as a+7B b-AC a-DA a-EC b-CF b+7G a-D. does, in which each add gives 7:

    lines  candidates  stop  endless  undecided  most steps  taken by
        7           1     0        0          1
        8           0     0        0          0
      all           1     0        0          1

    There's no champion, as no program stopped within the budget.

    Undecided: 1 candidate. One of those, or a program that extends one, may yet run longer and stop.
      a+7B b-AC a-DA a-EC b-CF b+7G a-D.  (the budget ran out)

    """
  with_tool(() => {
    expect run_command("hunt 8 --from '{circle}' --budget 279")
      == CommandResult { stdout: expected }
  })
}

test "a loop whose round has too many moves stays undecided if no state comes back" with scenarios {
  expected = """
      A  a+1000000000000B  add 1,000,000,000,000 to a and go to B
      B  b-DC              take 1 from b and go to D, or if it's 0, go to C
      C  b+2D              add 2 to b and go to D
      D  c-FE              take 1 from c and go to F, or if it's 0, go to E
      E  c+3F              add 3 to c and go to F
      F  d-HG              take 1 from d and go to H, or if it's 0, go to G
      G  d+4H              add 4 to d and go to H
      H  a-B.              take 1 from a and go to B, or if it's 0, stop

    It's undecided: the budget ran out after 96,310 steps, with a = 999,999,979,866, b = 2, c = 2, d = 1.

    The run took 100,000 moves, with 3,690 leaps.
    Longest leap: 8 steps from step 7, in 2 rounds
      at H, if a >= 1 and b >= 1 and c >= 1 and d >= 1, a round of 4 steps gives a -1, b -1, c -1, d -1

    """
  with_tool(() => {
    expect run_command("run a+1000000000000B b-DC b+2D c-FE c+3F d-HG d+4H a-B. --budget 100000")
      == CommandResult { stdout: expected }
  })
}

// In the last round of its first loop, which is leapt, c is 12 above what it starts with. Then it
// goes round in the same circle as above.
fn overshooting(start: Int) -> Text {
  "c+{start}B d+10C d-DG c+3E c-F. c-C. a+7H b-GI a-JG a-KI b-IL b+7M a-J."
}

test "a repeat only counts if no single step passes the limit, even inside a leap" with scenarios {
  (fitting, over) = (overshooting(Int.max_value() - 12), overshooting(Int.max_value() - 11))
  repeat = "It never stops: it repeats every 280 steps from step 43, at G with a = 0, b = 0, c = "
  with_tool(() => {
    expect run_command("run {fitting} --budget 323").stdout
      .contains("{repeat}9,223,372,036,854,775,805, d = 0.\n")
    expect run_command("run {over} --budget 323").stdout
      .contains("It's undecided: the budget ran out after ")
    expect run_command("run {over} --budget 323 --digits 19").stdout
      .contains("{repeat}9,223,372,036,854,775,806, d = 0.\n")
  })
}

test "a repeat's counters may be past 64 bits" with scenarios {
  most = Int.max_value()
  program = "c+{most}B c+{most}C c+{most}D a+7E b-DF a-GD a-HF b-FI b+7J a-G."
  with_tool(() => {
    expect run_command("run {program} --budget 283 --digits 20").stdout
      .contains("from step 3, at D with a = 0, b = 0, c = 27,670,116,110,564,327,421, d = 0.\n")
  })
}
