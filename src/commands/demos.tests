// What `demo` prints.
import server/scenarios { run_command }
import ../demos { Demo }
import ../main { with_tool }
import ./expected { expect_printed, listing }

test "demo lists the demonstrations" with scenarios {
  expected = """
    square     squares 3,000,000 into c, with a loop inside a loop
    cube       counts to a million cubed in d, with loops nested three deep
    triangle   adds up 1 to a billion in c, with inner loops that shrink
    factorial  works out 19! in b, with a leap for each multiplication
    fibonacci  works out the 85th Fibonacci number in b
    collatz    counts in d the Collatz steps from 63,728,127 down to 1
    treadmill  never stops, as it carries an ever larger load to and fro
    """
  expect expected.lines().size == Demo.all.size
  with_tool(() => expect_printed("demo", [expected]))
}

test "demo says what a demonstration does, and then runs it" with scenarios {
  about = "This adds up 1 to a billion in c, with inner loops that shrink:"
  program = "a+1000000000B a-CE c+1D d+1B d-FG a+1E a-B."
  result = """
    It stops after 2,500,000,005,500,000,004 steps, with a = 0, b = 0, c = 500,000,000,500,000,000, d = 0.

    The run took 35 moves, with 5 leaps.
    Longest leap: 2,500,000,005,500,000,000 steps from step 1, in 1,000,000,000 rounds of loops nested 2 deep
      at B, if a = 1,000,000,000 - k and d = 0, round k (from 0) of 5,000,000,003 - 5k steps gives a -1, c +(1,000,000,000 - k)
    """
  with_tool(() => {
    expect_printed("demo triangle", [about, listing(program), result])
    expect run_command("demo square").stdout.contains("b = 0, c = 9,000,000,000,000, d = 0.\n")
    expect run_command("demo nonsense").exit_code == 2
  })
}

test "a demonstration gives the same leaps and verdict with --digits" with scenarios {
  command = "demo {each(Demo.all).name} --trace"
  with_tool(() => {
    expect run_command("{command} --digits 19") == run_command(command)
  })
}
