// What `demo` prints.
import server/scenarios { run_command }
import ../demos { Demo }
import ../main { with_tool }

test "demo lists the demonstrations, or runs one" with scenarios {
  with_tool(() => {
    expect run_command("demo").stdout.lines().size == Demo.all.size
    expect run_command("demo square").stdout.contains("b = 0, c = 9,000,000,000,000, d = 0.\n")
    expect run_command("demo nonsense").exit_code == 2
  })
}

test "a demonstration gives the same leaps and verdict with --digits" with scenarios {
  command = "demo {each(Demo.all).name} --trace"
  with_tool(() => {
    expect run_command("{command} --digits 19") == run_command(command)
  })
}
