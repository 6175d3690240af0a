// How far the numbers of a run may go with `--digits`, and how long ones are printed.
import server/scenarios { run_command }
import ../main { with_tool }
import ../samples { past_64_bits, wide_champion }
import ./expected { expect_run }

test "with --digits, a verdict has its numbers in full, and a leap has long ones shortened"
    with scenarios {
  result = """
    It stops after 5,347,940,017,201,576,100,223,727,484,837,567,702,824,945,117,616,991,326,153,537,870,749 steps, with a = 0, b = 9,736,738,618,274,608,660,733,416,888,155,354,241,556,285,947,835,283,120,986,060,797,353, c = 7, d = 0.

    The run took 1,805 moves, with 217 leaps.
    Longest leap: 476901...002768 (67 digits) steps from step 578925...867978 (66 digits), in 198708...791782 (66 digits) rounds of loops nested 2 deep
      at E, if a >= 8 and c = 0, a round of 24 steps gives a -8, b +49
    """
  with_tool(() => expect_run(wide_champion, "--digits 67", result))
}

test "a run ends before a leap that would outgrow its digits" with scenarios {
  result = """
    It's undecided: its numbers were about to outgrow 29 digits after 26,937,207,668,690,119,788,899,286,253 steps, with a = 0, b = 50,641,950,417,137,425,203,130,658,222, c = 14, d = 0.

    The run took 357 moves, with 40 leaps.
    Longest leap: 21,703,693,035,916,039,372,770,282,093 steps from step 5,233,514,632,774,080,416,129,004,154, in 7,234,564,345,305,346,457,590,094,031 rounds
      at C, if c >= 2, a round of 3 steps gives b +7, c -2
    """
  with_tool(() => expect_run(past_64_bits, "--digits 29", result))
}

// Its first two steps leave 10^19 - 1 in a, and its last adds 1.
const nineteen_nines = "a+9223372036854775807B a+776627963145224192C a+1."

test "a run ends before a step that would outgrow its digits" with scenarios {
  result = """
    It's undecided: its numbers were about to outgrow 19 digits after 2 steps, with a = 9,999,999,999,999,999,999, b = 0, c = 0, d = 0.
    """
  with_tool(() => expect_run(nineteen_nines, "--digits 19", result))
}

test "one more digit lets that run stop" with scenarios {
  result = """
    It stops after 3 steps, with a = 10,000,000,000,000,000,000, b = 0, c = 0, d = 0.
    """
  with_tool(() => expect_run(nineteen_nines, "--digits 20", result))
}

test "a sliding loop is leapt past 64 bits" with scenarios {
  program = "a+1000000000000000000B a-CE b+1D c+1B b-FG a+1E a-B."
  result = """
    It stops after 2,500,000,000,000,000,005,500,000,000,000,000,004 steps, with a = 0, b = 0, c = 500,000,000,000,000,000,500,000,000,000,000,000, d = 0.

    The run took 35 moves, with 5 leaps.
    Longest leap: 2,500,000,000,000,000,005,500,000,000,000,000,000 steps from step 1, in 1,000,000,000,000,000,000 rounds of loops nested 2 deep
      at B, if a = 1,000,000,000,000,000,000 - k and b = 0, round k (from 0) of 5,000,000,000,000,000,003 - 5k steps gives a -1, c +(1,000,000,000,000,000,000 - k)
    """
  with_tool(() => expect_run(program, "--digits 10000", result))
}

test "the number of digits has commas" with scenarios {
  with_tool(() => {
    // This multiplies a by 10^18, a hundred times.
    expect run_command(
      "run c+100B a+1C c-D. a-EF b+1000000000000000000D b-GC a+1F --digits 1000"
    ).stdout.contains("It's undecided: its numbers were about to outgrow 1,000 digits after ")
  })
}

test "an endless loop has its long numbers shortened" with scenarios {
  // This puts 10^54 in a, and then carries it to and fro.
  program = "c+3B a+1C c-DH a-EF b+1000000000000000000D b-GC a+1F a-IJ b+1H b-KL a+1J c-.H"
  with_tool(() => {
    expect run_command("run {program} --digits 60").stdout.contains(
      "if a = 100000...000000 (55 digits) and b = 0 and c = 0, "
        + "a round of 400000...000003 (55 digits) steps changes nothing\n"
    )
  })
}
