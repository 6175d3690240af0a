import random
import ./machine { State }
import ./notation
import ./plain
import ./plain_hunt
import ./runner { Runner, outcome_of, wide_runner }
import ./samples { past_64_bits, plan_for }

// The runs are watched from various steps, so that cycles are entered at all sorts of places.
test "the runner finds a loop in each cycle, with room to spare" (seed: u64) {
  var rng = random.new(seed), runner = Runner.new()
  gain = 1 + rng.below(20)
  var runs: Batch = [Run {}; batch.size]
  for edit run in runs {
    loop {
      program = plain.with_gain(plain.random_program(edit rng), gain)
      state = plain.run(program, State {}, rng.below(200))
      if program.size > packed.max_packed_lines or state.has_stopped(program) { continue }
      run = Run.new(program, state, [0])
      break
    }
  }

  watched = 1 + rng.below(400)
  (_, cycled) = batch.advance_watching(edit runs, u16(gain), u16(watched))
  for k in 0..batch.size {
    if ((cycled >> k) & 1) == 0 { continue }
    runner.restart()
    found_by = batch.found_by(runs[k].steps(), watched)
    expect runner.run_until(runs[k].program(gain), 2 * found_by, _ => {}) is :endless(_)
    expect runner.state.steps <= found_by / 2
  }
}

fn parent_of(program: Program, budget: Int) -> Parent? {
  outcome = outcome_of(notation.format(program), budget: budget)
  :stops(exit) = outcome.verdict else return none
  Parent { program, choices: [0], exit, end: :narrow(outcome.state) }
}

// Returns the results for all that descend from the parent, in the plain hunt's terms.
fn swept(plan: Plan, parent: Parent) -> List<plain_hunt.Results> {
  var sweeper = Sweeper.new(plan, Order { broad_level: 1 })
  sweeper.add(parent)
  plain_hunt.results(sweeper.finish())
}

fn stop_count(program: Program) -> Int {
  program.sum(line => match line {
    :add(_, _, next) => Int(next == machine.stop)
    :subtract(_, next, if_zero) => Int(next == machine.stop) + Int(if_zero == machine.stop)
  })
}

// Goes down the tree by random choices, until what's left below is small. It favors slow programs.
fn random_parent(edit rng: random.Rng, plan: Plan) -> Parent {
  var parent = parent_of([:add(0, plan.space.gain, machine.stop)], 1) else panic("it stops at once")
  while stop_count(parent.program) + 2 * (plan.space.length - parent.program.size) > 3 {
    var children = List<Parent>()
    for program in plan.space.extensions(parent.program, parent.exit) {
      if parent_of(program, plan.budget) is some(child) { children.push(child) }
    }

    one = rng.choice(children) else break
    other = rng.choice(children) else break
    (:narrow(one_end), :narrow(other_end)) = (one.end, other.end) else panic("they ran on Ints")
    parent = if one_end.steps > other_end.steps { one } else { other }
  }

  parent
}

test "deep in a long hunt, it gives the plain hunt's results" (seed: u64) {
  var rng = random.new(seed)
  (length, gain) = (6 + rng.below(4), 1 + rng.below(2 << rng.below(9)))
  budget = if rng.below(2) == 0 { 10_000 } else { 1 + rng.below(4000) }
  plan = plan_for(length, gain, budget, listed: 5)
  for _ in 0..5 {
    parent = random_parent(edit rng, plan)
    expect swept(plan, parent) == plain_hunt.search(plan, parent)
  }
}

// The first two have numbers too large to pack, and in the last all four counters matter.
test "it gives the plain hunt's results near the champions" {
  set_time_limit(120s)
  program = notation.parse(
    each(
      "a+7B b-DC c-ED b-GE b+7F a-C. c+7A",
      "a+7B b-FC a-DE b+7C b-AG b-EB c-..",
      "a+7B b+7C c+7D d+7E a-EF b-FG c-GH d-..",
    )
  )
  plan = plan_for(8, listed: 50)
  parent = parent_of(program, plan.budget) else panic("it stops")
  expect swept(plan, parent) == plain_hunt.search(plan, parent)
}

test "a candidate that stops past 64 bits is extended like any other" {
  set_time_limit(120s)
  program = notation.parse(past_64_bits)
  digits = each(31, 40)
  plan = Plan { ..plan_for(8, listed: 50), digits }
  outcome = outcome_of(past_64_bits, wide_runner(digits), plan.budget)
  :stops(exit) = outcome.verdict else panic("it stops")
  parent = Parent { program, choices: [0], exit, end: :wide(outcome.state.steps) }
  expect swept(plan, parent) == plain_hunt.search(plan, parent)
}
