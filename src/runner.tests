import random
import ./notation
import ./plain

fn outcome_of(text: Str, budget: Count = 1000) -> Outcome {
  var runner = Runner.new()
  runner.run(notation.parse(text), budget, _ => {})
}

test "a program with no loop is stepped to its stop" {
  expect outcome_of("a+7B b-A.") == Outcome {
    verdict: :stops(Exit { line: 1, found_zero: true }),
    state: State { line: machine.stop, counters: [7, 0, 0, 0], steps: 2 },
    moves: 2,
  }
}

test "one leap crosses trillions of steps" {
  outcome = outcome_of("a+3000000000001B a-C. a-D. b+5B")
  expect outcome.verdict is :stops(_) and outcome.moves < 12
  expect outcome.state.counters == [0, 7_500_000_000_000, 0, 0]
  expect outcome.state.steps == 1 + 3 * 1_500_000_000_000 + 2
}

test "loops inside loops are leapt as one" {
  // This counts to a million cubed in d.
  outcome = outcome_of("a+1000000B a-C. b+1000000D b-EB c+1000000F c-GD d+1F", budget: 200)
  expect outcome.verdict is :stops(_)
  expect outcome.state.counters == [0, 0, 0, 1_000_000.pow(3)]
  expect outcome.state.steps == 2 + 1_000_000 * (3 + 1_000_000 * (3 + 1_000_000 * 2))
}

test "an outer loop is leapt though its inner loops shrink" {
  // This adds up the numbers to a billion.
  outcome = outcome_of("a+1000000000B a-CE b+1D c+1B b-FG a+1E a-B.", budget: 100)
  total = 500_000_000_500_000_000
  expect outcome.verdict is :stops(_) and outcome.state.counters == [0, 0, total, 0]
  expect outcome.state.steps == 1 + 5 * total + 3 * 1_000_000_000 + 3
}

test "a sliding loop can be the inner loop of another, even if they count down the same counter" {
  // Each round of the outer loop loads a with 1,000, and takes 1 from d for each time that a falls.
  outcome = outcome_of("d+1000000000B a+1000C a-DF b+1E c+1C b-GH a+1F a-IB d-C.")
  expect outcome.verdict is :stops(_)
  expect outcome.state.counters == [999, 0, 1_000_000 * 500_500 + 1000, 0]
}

test "a loop whose inner loops grow without end is endless" {
  expect outcome_of("a+1B a-CD b+1B b-EF a+1D c-.A").verdict is :endless(:endless_loop(:sliding(_)))
}

test "a loop that uses nothing up is endless, and so is a program that has no stop" {
  expect outcome_of("a+2B a-A.").verdict is :endless(:endless_loop(_))
  expect outcome_of("a-.A").verdict is :endless(:endless_loop(_))
  expect outcome_of("a+1B a-BA").verdict == :endless(:no_stop)
}

test "a loop that multiplies is endless if it keeps two counters in step" {
  // It would stop if b ran out before a. No fence can rule that out, as both get large.
  verdict = outcome_of("a+7B b+7C c-AD a-EC b-F. c+7D").verdict
  expect verdict is :endless(:endless_loop(:sliding(found))) and found.ratio == 49
}

test "a loop that multiplies isn't endless if it counts something down" {
  expect outcome_of("d+9B a+7C b+7D c-BE a-FH b-G. c+1E d-D.").verdict is :stops(_)
}

test "a run that multiplies along no fixed path is fenced in" {
  expect outcome_of("a+7B b-FC a-DE b+7C c-.A b-EB").verdict is :endless(:fenced(_))
}

test "a run that uses up its budget is undecided" {
  expect outcome_of("a+1B a+1C a+1.", budget: 3).verdict is :stops(_)
  expect outcome_of("a+1B a+1C a+1.", budget: 2).verdict == :undecided(:budget)
  expect outcome_of("a+1.", budget: 0).verdict == :undecided(:budget)
}

test "the largest step count is exact, and one more is undecided" {
  largest = Int.max_value()
  expect outcome_of("a+{largest - 2}B a-B.").state.steps == largest
  expect outcome_of("a+{largest - 2}B a-B.").verdict is :stops(_)
  expect outcome_of("a+{largest - 1}B a-B.").verdict == :undecided(:number_size)
  expect outcome_of("a+{largest}B a-B.").verdict == :undecided(:number_size)
}

test "a counter that outgrows 64 bits in a leap makes the run undecided" {
  expect outcome_of("a+4000000000B a-C. b+4000000000B").verdict == :undecided(:number_size)
}

test "a leap is exact even if a counter passes the largest number on the way" {
  // Each round adds 3 to a and takes 2, so in the last one it's 2 over.
  outcome = outcome_of("a+{Int.max_value() - 10}B b+10C b-D. a+3E a-F. a-C.")
  expect outcome.verdict is :stops(_)
  expect outcome.state.counters == [Int.max_value(), 0, 0, 0] and outcome.state.steps == 43
}

test "a sliding loop can count down from the largest number" {
  // This adds up the numbers to 1,000, and takes 1 from d for each.
  text = "d+{Int.max_value()}B a+1000C a-DF b+1E c+1C b-GH a+1F a-I. d-C."
  outcome = outcome_of(text)
  expect outcome.verdict is :stops(_)
  expect outcome.state == plain.run(notation.parse(text), State {}, Int.max_value())
}

test "a sliding loop whose last round is too large is given up at once" {
  text = "a+1000000000B a-CD b+1B b-EF a+1D d+1000000000000G d-H. a-B."
  expect outcome_of(text, budget: 100).verdict == :undecided(:number_size)
}

test "an outer loop with no summary is run a round at a time" {
  // This doubles a 55 times, so no two rounds of its outer loop are alike.
  outcome = outcome_of("c+55B a+1C c-D. a-EF b+2D b-GC a+1F", budget: 10_000)
  expect outcome.verdict is :stops(_) and outcome.state.counters == [1 << 55, 0, 0, 0]
}

// The plain machine is only run this far.
const plain_steps = 20_000

test "every leap and every verdict agrees with single steps" (seed: u64) {
  var rng = random.new(seed), runner = Runner.new()
  for _ in 0..10 {
    program = plain.random_program(edit rng)
    var known = State {}
    outcome = runner.run(program, 300, leap => {
      if leap.after.steps <= plain_steps {
        known = plain.run(program, known, leap.after.steps - known.steps)
        expect leap.after == known
      }
    })

    if outcome.state.steps <= plain_steps {
      expect outcome.state == plain.run(program, State {}, outcome.state.steps)
    }

    expect (outcome.verdict is :stops(_)) == (outcome.state.line == machine.stop)
    if outcome.verdict is :endless(_) {
      expect plain.run(program, State {}, plain_steps).line != machine.stop
    }
  }
}

// The proofs only cover runs that return, so this looks for panics, near the limits of an Int.
test "no program makes the runner panic, however large its amounts" (seed: u64) {
  var rng = random.new(seed), runner = Runner.new()
  for _ in 0..10 {
    var program = plain.random_program(edit rng)
    for edit instruction in program {
      if instruction is :add(counter, _, next) and rng.below(2) == 0 {
        instruction = :add(counter, Int.max_value() >> rng.below(63), next)
      }
    }

    expect runner.run(program, 300, _ => {}).moves <= 300
  }
}
