// What `run` says of each verdict, and of its leaps.
import server/scenarios { CommandResult, run_command }
import ../main { with_tool }
import ../samples { fenced }
import ./expected { expect_run }

// This spells out a listing, which the other tests work out.
test "run explains a program that stops" with scenarios {
  expected = """
      A  a+7B  add 7 to a and go to B
      B  a-C.  take 1 from a and go to C, or if it's 0, stop
      C  b+7B  add 7 to b and go to B

    It stops after 16 steps, with a = 0, b = 49, c = 0, d = 0.

    The run took 7 moves, with 1 leap.
    Longest leap: 14 steps from step 1, in 7 rounds
      at B, if a >= 1, a round of 2 steps gives a -1, b +7

    """
  with_tool(() => {
    expect run_command("run a+7B a-C. b+7B") == CommandResult { stdout: expected }
  })
}

test "run says why a program never stops" with scenarios {
  by_loop = """
    It never stops: it reaches a loop in which every round sets up the next.
      at A, if b = 0, a round of 2 steps gives a +2
    """
  by_fence = """
    It never stops: it's fenced in to 17 states, none of which leads to a stop.
      A state is a line and the counters, with values from 1 up taken as alike.

    The run took 100 moves, with 10 leaps.
    Longest leap: 36,060,668 steps from step 6,905,239, in 9,015,167 rounds
      at E, if b >= 2 and c = 0, a round of 4 steps gives a +7, b -2
    """
  with_tool(() => {
    expect_run("a+1A", "", "It never stops: none of its jumps is a stop.")
    expect_run("b-.B a+2A", "", by_loop)
    expect_run(fenced, "", by_fence)
  })
}

test "run says why a program is undecided" with scenarios {
  with_tool(() => {
    expect run_command("run a+1B a+1. --budget 1").stdout.ends_with(
      "It's undecided: the budget ran out after 1 step, with a = 1, b = 0, c = 0, d = 0.\n"
    )
    expect run_command("run a+9223372036854775807B a+1.").stdout
      .contains("It's undecided: its numbers were about to outgrow 64 bits after 1 step")
  })
}

test "run shows how a sliding loop changes from round to round" with scenarios {
  with_tool(() => {
    expect run_command("run a+90B a-CE b+1D c+1B b-FG a+1E a-B.").stdout.ends_with(
      "if a = 90 - k and b = 0, round k (from 0) of 453 - 5k steps gives a -1, c +(90 - k)\n"
    )
  })
}

test "--trace prints every leap" with scenarios {
  result = """
    Leap 1: 14 steps from step 1, in 7 rounds
      at B, if a >= 1, a round of 2 steps gives a -1, b +7
    Leap 2: 49 steps from step 16, in 49 rounds
      at D, if b >= 1, a round of 1 step gives b -1

    It stops after 66 steps, with a = 0, b = 0, c = 0, d = 0.

    The run took 11 moves, with 2 leaps.
    Longest leap: 49 steps from step 16, in 49 rounds
      at D, if b >= 1, a round of 1 step gives b -1
    """
  with_tool(() => expect_run("a+7B a-CD b+7B b-D.", "--trace", result))
}
