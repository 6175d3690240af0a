import random
import ./notation
import ./plain
import ./samples

pub fn outcome_of<N: Whole>(
  text: Str,
  take runner: Runner<N> = Runner.new(),
  budget: Count = 1000,
) -> Outcome<N> {
  runner.run(notation.parse(text), budget, _ => {})
}

test "a program with no loop is stepped to its stop" {
  expect outcome_of("a+7B b-A.") == Outcome {
    verdict: :stops(Exit { line: 1, found_zero: true }),
    state: State { line: machine.stop, counters: [7, 0, 0, 0], steps: 2 },
    moves: 2,
  }
}

test "one leap crosses trillions of steps" {
  outcome = outcome_of("a+3000000000001B a-C. a-D. b+5B")
  expect outcome.verdict is :stops(_) and outcome.moves < 12
  expect outcome.state.counters == [0, 7_500_000_000_000, 0, 0]
  expect outcome.state.steps == 1 + 3 * 1_500_000_000_000 + 2
}

test "loops inside loops are leapt as one" {
  // This counts to a million cubed in d.
  outcome = outcome_of("a+1000000B a-C. b+1000000D b-EB c+1000000F c-GD d+1F", budget: 200)
  expect outcome.verdict is :stops(_)
  expect outcome.state.counters == [0, 0, 0, 1_000_000.pow(3)]
  expect outcome.state.steps == 2 + 1_000_000 * (3 + 1_000_000 * (3 + 1_000_000 * 2))
}

test "an outer loop is leapt though its inner loops shrink" {
  // This adds up the numbers to a billion.
  outcome = outcome_of("a+1000000000B a-CE b+1D c+1B b-FG a+1E a-B.", budget: 100)
  total = 500_000_000_500_000_000
  expect outcome.verdict is :stops(_) and outcome.state.counters == [0, 0, total, 0]
  expect outcome.state.steps == 1 + 5 * total + 3 * 1_000_000_000 + 3
}

test "a sliding loop can be the inner loop of another, even if they count down the same counter" {
  // Each round of the outer loop loads a with 1,000, and takes 1 from d for each time that a falls.
  outcome = outcome_of("d+1000000000B a+1000C a-DF b+1E c+1C b-GH a+1F a-IB d-C.")
  expect outcome.verdict is :stops(_)
  expect outcome.state.counters == [999, 0, 1_000_000 * 500_500 + 1000, 0]
}

test "a loop whose inner loops grow without end is endless" {
  expect outcome_of("a+1B a-CD b+1B b-EF a+1D c-.A").verdict is :endless(:endless_loop(:sliding(_)))
}

test "a loop that uses nothing up is endless, and so is a program that has no stop" {
  expect outcome_of("a+2B a-A.").verdict is :endless(:endless_loop(_))
  expect outcome_of("a-.A").verdict is :endless(:endless_loop(_))
  expect outcome_of("a+1B a-BA").verdict == :endless(:no_stop)
}

test "a loop that multiplies is endless if it keeps two counters in step" {
  // It would stop if b ran out before a. No fence can rule that out, as both get large.
  verdict = outcome_of("a+7B b+7C c-AD a-EC b-F. c+7D").verdict
  expect verdict is :endless(:endless_loop(:sliding(found))) and found.ratio == 49
}

test "a loop that multiplies isn't endless if it counts something down" {
  expect outcome_of("d+9B a+7C b+7D c-BE a-FH b-G. c+1E d-D.").verdict is :stops(_)
}

test "a run that multiplies along no fixed path is fenced in" {
  expect outcome_of(samples.fenced).verdict is :endless(:fenced(_))
}

test "a run that uses up its budget is undecided" {
  expect outcome_of("a+1B a+1C a+1.", budget: 3).verdict is :stops(_)
  expect outcome_of("a+1B a+1C a+1.", budget: 2).verdict == :undecided(:budget)
  expect outcome_of("a+1.", budget: 0).verdict == :undecided(:budget)
}

test "the largest step count is exact, and one more is undecided" {
  limit = Int.max_value()
  expect outcome_of("a+{limit - 2}B a-B.").state.steps == limit
  expect outcome_of("a+{limit - 2}B a-B.").verdict is :stops(_)
  expect outcome_of("a+{limit - 1}B a-B.").verdict == :undecided(:number_size)
  expect outcome_of("a+{limit}B a-B.").verdict == :undecided(:number_size)
}

test "a counter that outgrows 64 bits in a leap makes the run undecided" {
  expect outcome_of("a+4000000000B a-C. b+4000000000B").verdict == :undecided(:number_size)
}

test "a leap is exact even if a counter passes the limit on the way" {
  // Each round adds 3 to a and takes 2, so in the last one it's 2 over.
  outcome = outcome_of("a+{Int.max_value() - 10}B b+10C b-D. a+3E a-F. a-C.")
  expect outcome.verdict is :stops(_)
  expect outcome.state.counters == [Int.max_value(), 0, 0, 0] and outcome.state.steps == 43
}

test "a sliding loop can count down from the largest number" {
  // This adds up the numbers to 1,000, and takes 1 from d for each.
  text = "d+{Int.max_value()}B a+1000C a-DF b+1E c+1C b-GH a+1F a-I. d-C."
  outcome = outcome_of(text)
  expect outcome.verdict is :stops(_)
  expect outcome.state == plain.run(notation.parse(text), State {}, Int.max_value())
}

test "a sliding loop whose last round is too large is given up at once" {
  text = "a+1000000000B a-CD b+1B b-EF a+1D d+1000000000000G d-H. a-B."
  expect outcome_of(text, budget: 100).verdict == :undecided(:number_size)
}

test "an outer loop with no summary is run a round at a time" {
  // This doubles a 55 times, so no two rounds of its outer loop are alike.
  outcome = outcome_of("c+55B a+1C c-D. a-EF b+2D b-GC a+1F", budget: 10_000)
  expect outcome.verdict is :stops(_) and outcome.state.counters == [1 << 55, 0, 0, 0]
}

// The plain machine is only run this far.
const plain_steps = 20_000

test "every leap and every verdict agrees with single steps" (seed: u64) {
  var rng = random.new(seed), runner = Runner.new()
  for _ in 0..10 {
    program = plain.random_program(edit rng)
    var known = State {}
    outcome = runner.run(program, 300, leap => {
      if leap.after.steps <= plain_steps {
        known = plain.run(program, known, leap.after.steps - known.steps)
        expect leap.after == known
      }
    })

    if outcome.state.steps <= plain_steps {
      expect outcome.state == plain.run(program, State {}, outcome.state.steps)
    }

    expect (outcome.verdict is :stops(_)) == (outcome.state.line == machine.stop)
    if outcome.verdict is :endless(_) {
      expect plain.run(program, State {}, plain_steps).line != machine.stop
    }
  }
}

// The proofs only cover runs that return, so this looks for panics, near the limits of an Int.
test "no program makes the runner panic, however large its amounts" (seed: u64) {
  var rng = random.new(seed), runner = Runner.new()
  for _ in 0..10 {
    program = plain.random_large_program(edit rng)
    expect runner.run(program, 300, _ => {}).moves <= 300
  }
}

const quintillion = 1_000_000_000_000_000_000

test "a leap may take a counter to 10^N - 1, and otherwise the run ends before it" {
  // The loop adds 9 * 10^18 to what a starts with.
  rest = "b+9C b-D. a+{quintillion}C"
  fitting = outcome_of("a+{quintillion - 1}B {rest}", wide_runner(19))
  expect fitting.verdict is :stops(_) and fitting.state.counters[0].decimal() == "9".repeat(19)

  over = outcome_of("a+{quintillion}B {rest}", wide_runner(19))
  expect over.verdict == :undecided(:number_size)
  expect over.state == plain.run_wide(notation.parse("a+{quintillion}B {rest}"), 6)
}

test "the step count may reach 10^N - 1, and one more is undecided" {
  half = 5 * quintillion
  fitting = outcome_of("a+{half}B a+{half - 4}C a-C.", wide_runner(19))
  expect fitting.verdict is :stops(_) and fitting.state.steps.decimal() == "9".repeat(19)
  expect outcome_of("a+{half}B a+{half - each(2, 3)}C a-C.", wide_runner(19)).verdict
    == :undecided(:number_size)
}

test "a number that only arises inside a leap doesn't count against the digits" {
  // Each round adds 3 to a and takes 2, so in the last one it's 2 over.
  half = 5 * quintillion
  outcome = outcome_of("a+{half}B a+{half - 11}C b+10D b-E. a+3F a-G. a-D.", wide_runner(19))
  expect outcome.verdict is :stops(_) and outcome.state.counters[0].decimal() == "9".repeat(19)
}

// This leaves 10^36 in a after 2 * 10^18 + 2 steps, and goes to line D.
const loading = "b+{quintillion}B b-CD a+{quintillion}B"

test "a sliding loop is leapt though it has more than 2^63 rounds" {
  // This adds up the numbers to 10^36.
  outcome = outcome_of("{loading} a-EG b+1F c+1D b-HI a+1G a-D.", wide_runner(73), budget: 100)
  n = Integer.from_int(10).pow(36)
  total = n.mul(n.add_int(1)).shr(1)
  expect outcome.verdict is :stops(_) and outcome.state.counters[2] == total
  expect outcome.state.steps == total.mul_int(5).add(n.mul_int(3)).add_int(2 * quintillion + 5)
}

test "loops inside loops are leapt as one past 64 bits" {
  n = quintillion
  outcome = outcome_of("a+{n}B a-C. b+{n}D b-EB c+{n}F c-GD d+1F", wide_runner(55), budget: 200)
  expect outcome.verdict is :stops(_) and outcome.state.counters[3] == Integer.from_int(n).pow(3)
}

test "a loop that's only reached past 64 bits is proved endless" {
  // These carry a to b and back, and the last two add 1 to it or double it.
  expect outcome_of("{loading} a-EF b+1D b-GH a+1F c-.D", wide_runner(40)).verdict
    is :endless(:endless_loop(:steady(_)))
  rest = each("a-EF b+1D b-GH a+1F c-.I a+1D", "a-EF b+2D b-GH a+1F c-.D")
  expect outcome_of("{loading} {rest}", wide_runner(40)).verdict
    is :endless(:endless_loop(:sliding(_)))
}

test "a run that outgrows its digits can still be fenced in" {
  expect outcome_of("{loading} c-.A", wide_runner(19)).verdict is :endless(:fenced(_))
}

// Runs a program, and also returns its leaps as text, which is the same for both kinds of number.
fn Runner.history(edit self, program: Program, budget: Count) -> (List<Text>, Outcome<N>) {
  var events = List<Text>()
  outcome = @run(program, budget, leap => events.push("{leap}"))
  (events, outcome)
}

test "more digits change nothing about a run until it outgrows the fewer" (seed: u64) {
  var rng = random.new(seed), narrow = Runner.new()
  digits = 19 + rng.below(40)
  var wide = wide_runner(digits), wider = wide_runner(digits + 1 + rng.below(40))
  for _ in 0..5 {
    program = plain.random_large_program(edit rng)
    budget = rng.below(300)
    expect_no_loss(edit narrow, edit wide, program, budget)
    expect_no_loss(edit wide, edit wider, program, budget)
  }
}

fn expect_no_loss<N: Whole>(
  edit fewer: Runner<N>,
  edit more: Runner<Integer>,
  program: Program,
  budget: Count,
) {
  (leaps, outcome) = fewer.history(program, budget)
  (more_leaps, further) = more.history(program, budget)
  expect more_leaps.first_items(leaps.size) == leaps and further.moves >= outcome.moves
  match outcome.verdict {
    :undecided(:number_size) => {}
    :endless(:fenced(_)) => expect further.verdict is :endless(_)
    else => expect "{further}" == "{outcome}" and more_leaps == leaps
  }
}

test "with counters past 64 bits, every leap and verdict agrees with single steps" (seed: u64) {
  var rng = random.new(seed), runner = wide_runner(19 + rng.below(5))
  for _ in 0..5 {
    program = plain.random_large_program(edit rng)
    var states = List<State<Integer>>()
    outcome = runner.run(program, 300, leap => states.push(leap.after))
    states.push(outcome.state)
    for state in states {
      if state.steps.to_int() is some(steps) and steps <= 2000 {
        expect state == plain.run_wide(program, steps)
      }
    }

    if outcome.verdict is :endless(_) { expect plain.run_wide(program, 2000).line != machine.stop }
  }
}

test "a run that comes back to a state within its budget is endless" (seed: u64) {
  var rng = random.new(seed), runner = Runner.new()
  program = plain.random_circle(edit rng)
  (_, later) = plain.first_repeat(program, 10_000) else panic("it goes round in a circle")
  expect runner.run(program, later + rng.below(2), _ => {}).verdict is :endless(_)
  expect runner.run(program, later - 1, _ => {}).verdict is not :endless(:repeats(_))
}
