// What `run` says of each verdict, and of its leaps.
import server/scenarios { CommandResult, run_command }
import ../main { with_tool }
import ../samples { fenced }
import ./expected { expect_run }

// This spells out a listing, which the other tests work out.
test "run explains a program that stops" with scenarios {
  expected = """
      A  a+7B  add 7 to a and go to B
      B  a-C.  take 1 from a and go to C, or if it's 0, stop
      C  b+7B  add 7 to b and go to B

    It stops after 16 steps, with a = 0, b = 49, c = 0, d = 0.

    The run took 7 moves, with 1 leap.
    Longest leap: 14 steps from step 1, in 7 rounds
      at B, if a >= 1, a round of 2 steps gives a -1, b +7

    """
  with_tool(() => {
    expect run_command("run a+7B a-C. b+7B") == CommandResult { stdout: expected }
  })
}

test "run gives the reason for each other verdict" with scenarios {
  with_tool(() => {
    expect run_command("run a+1A").stdout.ends_with("never stops: none of its jumps is a stop.\n")
    expect run_command("run b-.B a+2A").stdout
      .ends_with("sets up the next.\n  at A, if b = 0, a round of 2 steps gives a +2\n")
    expect run_command("run {fenced}").stdout.contains("It never stops: it's fenced in to ")
    expect run_command("run a+1B a+1. --budget 1").stdout.ends_with(
      "It's undecided: the budget ran out after 1 step, with a = 1, b = 0, c = 0, d = 0.\n"
    )
    expect run_command("run a+9223372036854775807B a+1.").stdout
      .contains("It's undecided: its numbers were about to outgrow 64 bits after 1 step")
  })
}

test "run shows how a sliding loop changes from round to round" with scenarios {
  with_tool(() => {
    expect run_command("run a+90B a-CE b+1D c+1B b-FG a+1E a-B.").stdout.ends_with(
      "if a = 90 - k and b = 0, round k (from 0) of 453 - 5k steps gives a -1, c +(90 - k)\n"
    )
  })
}

test "--trace prints every leap" with scenarios {
  with_tool(() => {
    output = run_command("run a+7B a-CD b+7B b-D. --trace").stdout
    expect output.contains("Leap 1: 14 steps from step 1, in 7 rounds\n")
    expect output.contains("Leap 2: 49 steps from step 16, in 49 rounds\n")
  })
}
