import big { Integer }
import random
import ./notation
import ./plain

const most = Int.max_value()

test "it finds the repeat that a list of every state shows, at just its budget" (seed: u64) {
  var rng = random.new(seed)
  for program in [plain.random_program(edit rng), plain.random_circle(edit rng)] {
    budget = rng.below(1 << rng.below(13))
    (earlier, later) = plain.first_repeat(program, budget) else {
      expect find(program, budget, most) is none
      continue
    }

    expected = Repeat { state: plain.run(program, State {}, earlier), round: later - earlier }
    expect find(program, budget, most) == expected and find(program, later, most) == expected
    expect find(program, later - 1, most) is none
    expect find(program, later, Integer.from_int(most))
      == Repeat { state: plain.run_wide(program, earlier), round: later - earlier }
  }
}

test "a round can be a single step, and a machine that has stopped has none" {
  expect find(notation.parse("a-.A"), 1, most) == Repeat { state: State {}, round: 1 }
  expect find(notation.parse("a-.A"), 0, most) is none
  expect find(notation.parse("a-.."), each(0..4), most) is none
}

test "a counter may reach the limit on the way to a repeat, and may not pass it" {
  (text, peak) = each(("a+50B a-CD a-DD b-.D", 50), ("a+50B a+1C a-BB", 51))
  expect find(notation.parse(text), 10, peak) is not none
  expect find(notation.parse(text), 10, peak - 1) is none
}

test "states that differ by 2^64 aren't the same" {
  program = notation.parse("a+{1 << 62}A")
  expect find(program, 100, Integer.from_int(10).pow(30)) is none
}
