import random
import ./plain
import ./runner { Runner }
import ./samples { circle, plan_for }

fn rewritten(text: Str, plan: Plan = plan_for(9)) -> Text {
  notation.format(candidate_for(notation.parse(text), plan))
}

test "lines and counters are named in order of first use" {
  expect rewritten("d+7B d-B.") == "a+7B a-B."
  expect rewritten("c+7C a+7C c-B.") == "a+7B a-C. b+7B"
  expect rewritten("b-BC c+7. b+7A") == "a-CB a+7A b+7."
}

test "lines and jumps that never run are dropped, whether it stops or is endless" {
  expect rewritten("a+7. b+7A") == "a+7."
  expect rewritten("a-BC b+7. a+7.") == "a-.B a+7."
  expect rewritten("a-AB a+7.") == "a-.B a+7."
  expect rewritten("b+7B b-AC c+7.") == "a+7B a-A."

  // This one is only known to be endless because it repeats.
  expect rewritten("a+7B b-AC a-DA a-EC b-CF b+7G a-DH c+7.", plan_for(8, budget: 280)) == circle
}

test "an undecided program keeps each jump that it may yet take" {
  expect rewritten("d-CD d+7A b+7. d+7.", plan_for(4, budget: 0)) == "a-BC b+7. a+7."

  // Its first seven lines outgrow 64 bits, before it gets to the last.
  record = "a-DB a+7C b-BD b+7E c-AF c+7G a-EH"
  expect rewritten("{record} d-A.") == "{record} d-A."
  expect rewritten("{record} d-A.", Plan { ..plan_for(8), digits: 100 }) == "{record} d-.."
}

test "a program that's too long or has another gain is refused, even for a line that never runs" {
  expect rewritten("a+7. a+7.", plan_for(1)) fails Misfit.too_long(2, 1)
  expect rewritten("a+7. b+8A") fails Misfit.wrong_gain(:add(1, 8, 0), 7)
}

test "a hunt's own candidates are left as they are, at any budget" (seed: u64) {
  var rng = random.new(seed), runner = Runner.new()
  space = plan_for(1 + rng.below(machine.max_lines)).space
  var candidate = space.firsts()[rng.below(2)]
  while runner.run(candidate, 300, _ => {}).verdict is :stops(exit) {
    extensions = space.extensions(candidate, exit)

    // This favors new lines, which make for long programs.
    candidate = extensions[max(rng.below(extensions.size), rng.below(extensions.size))]
    plan = plan_for(space.length, budget: rng.below(1 << rng.below(10)))
    expect candidate_for(candidate, plan) == candidate
  }
}

test "a rewritten program runs as it did, and is never rewritten again" (seed: u64) {
  var rng = random.new(seed)
  program = plain.with_gain(plain.random_program(edit rng), 7)
  plan = plan_for(program.size, budget: rng.below(1 << rng.below(10)))
  candidate = candidate_for(program, plan)
  expect candidate_for(candidate, plan) == candidate

  start = machine.State {}
  (mine, theirs) = (plain.run(candidate, start, 500), plain.run(program, start, 500))
  expect mine.steps == theirs.steps and mine.counters.sorted() == theirs.counters.sorted()
}
