// When `run` calls a program endless because a state comes back.
import server/scenarios { run_command }
import ../main { with_tool }
import ../samples { circle }
import ./expected { expect_run }

test "a run that's back at its start within the budget is endless" with scenarios {
  digits = each("", " --digits 19", " --digits 10000")
  with_tool(() => {
    expect run_command("run {circle} --budget 280{digits}").stdout.contains(
      "\nIt never stops: it repeats every 280 steps from step 0, "
        + "at A with a = 0, b = 0, c = 0, d = 0.\n"
    )
    expect run_command("run {circle} --budget 279{digits}").stdout
      .contains("\nIt's undecided: the budget ran out after ")
  })
}

test "a repeat is given by its shortest round and its earliest state, if it's within the budget"
    with scenarios {
  program = "a+20B b-FC b+20D a-CE b-A. a-BD"
  repeat = """
    It never stops: it repeats every 4,725 steps from step 493, at D with a = 0, b = 200, c = 0, d = 0.

    The run took 5,218 moves, with 699 leaps.
    """
  undecided = """
    It's undecided: the budget ran out after 72,639 steps, with a = 17, b = 20, c = 0, d = 0.

    The run took 5,217 moves, with 699 leaps.
    """
  leap = """
    Longest leap: 855 steps from step 43, in 19 rounds of loops nested 2 deep
      at D, if a = 0 and b >= 22, a round of 45 steps gives b -22
    """
  with_tool(() => {
    expect_run(program, "--budget 5218 --digits 30", "{repeat}\n{leap}")
    expect_run(program, "--budget 5217", "{undecided}\n{leap}")
  })
}

test "a loop whose round has too many moves stays undecided if no state comes back" with scenarios {
  program = "a+1000000000000B b-DC b+2D c-FE c+3F d-HG d+4H a-B."
  result = """
    It's undecided: the budget ran out after 96,310 steps, with a = 999,999,979,866, b = 2, c = 2, d = 1.

    The run took 100,000 moves, with 3,690 leaps.
    Longest leap: 8 steps from step 7, in 2 rounds
      at H, if a >= 1 and b >= 1 and c >= 1 and d >= 1, a round of 4 steps gives a -1, b -1, c -1, d -1
    """
  with_tool(() => expect_run(program, "--budget 100000", result))
}

// In the last round of its first loop, which is leapt, c is 12 above what it starts with. Then it
// goes round in the same way as `circle`.
fn overshooting(start: Int) -> Text {
  "c+{start}B d+10C d-DG c+3E c-F. c-C. a+7H b-GI a-JG a-KI b-IL b+7M a-J."
}

test "a repeat only counts if no single step passes the limit, even inside a leap" with scenarios {
  (fitting, over) = (overshooting(Int.max_value() - 12), overshooting(Int.max_value() - 11))
  repeat = "It never stops: it repeats every 280 steps from step 43, at G with a = 0, b = 0, c = "
  with_tool(() => {
    expect run_command("run {fitting} --budget 323").stdout
      .contains("{repeat}9,223,372,036,854,775,805, d = 0.\n")
    expect run_command("run {over} --budget 323").stdout
      .contains("It's undecided: the budget ran out after ")
    expect run_command("run {over} --budget 323 --digits 19").stdout
      .contains("{repeat}9,223,372,036,854,775,806, d = 0.\n")
  })
}

test "a repeat's counters may be past 64 bits" with scenarios {
  most = Int.max_value()
  program = "c+{most}B c+{most}C c+{most}D a+7E b-DF a-GD a-HF b-FI b+7J a-G."
  with_tool(() => {
    expect run_command("run {program} --budget 283 --digits 20").stdout
      .contains("from step 3, at D with a = 0, b = 0, c = 27,670,116,110,564,327,421, d = 0.\n")
  })
}
