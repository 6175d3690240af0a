import ./machine { State }
import ./notation
import ./plain
import ./plain_hunt
import ./samples { five_line_champion, plan_for }

fn longest_runs(tallies: [Tally]) -> List<Int?> {
  tallies.map(tally => tally.champion?.steps.to_int())
}

// With a gain of 1 this is Minsky's register machine, for which these numbers are known.
test "it finds the busy beavers of the classic register machine" {
  expect longest_runs(hunt(plan_for(5, 1, budget: 1000))) == [1, 3, 5, 10, 24]
}

test "it decides every program of up to five lines" {
  sum = total(hunt(plan_for(5, 7, budget: 1000)), 3)
  expect sum.undecided == 0 and sum.champion?.steps.to_int() == 33_567_114
}

test "its counts and champions are those that single steps give" {
  plan = plan_for(4, each(2, 7), budget: 1000)
  var stopping = [0; 4], others = [0; 4], longest: List<Int?> = [0, 0, 0, 0]
  var waiting = List<Candidate>()
  waiting.extend(plan.space.firsts())
  while waiting.pop() is some(program) {
    index = program.size - 1
    end = plain.run(program, State {}, 3000)
    if end.line != machine.stop {
      others[index] += 1
      continue
    }

    stopping[index] += 1
    longest[index] = max(longest[index] else 0, end.steps)
    exit = plain.run(program, State {}, end.steps - 1).next_exit(program)
    waiting.append(plan.space.extensions(program, exit))
  }

  tallies = hunt_in_jobs(plan, each(1, 50, 4096))
  expect tallies.map(tally => tally.stopping) == stopping
  expect tallies.map(tally => tally.endless + tally.undecided) == others
  expect longest_runs(tallies) == longest
  for tally in tallies {
    champion = tally.champion else panic("every length has a program that stops")
    end = plain.run(champion.program, State {}, 3000)
    expect end.line == machine.stop and end.steps == champion.steps.to_int()
  }
}

test "a small budget leaves programs undecided, and they can't be champion" {
  sum = total(hunt(plan_for(3, 7, budget: 2)), 3)
  expect sum.champion?.steps.to_int() == 2 and sum.undecided > 3
  expect sum.holdouts().map(holdout => holdout.obstacle) == [:budget, :budget, :budget]
  expect total(hunt(plan_for(3, 7, budget: 0)), 3).champion is none
}

fn expect_plain_results(plan: Plan) {
  expect plain_hunt.results(hunt(plan)) == plain_hunt.hunt(plan)
}

test "it gives the plain hunt's results at any gain and budget" {
  gain = each(1, 2, 7, 20, 300, 70_000, 1 << 40, Int.max_value())
  budget = each(0, 3, 11, 40, 10_000)
  expect_plain_results(plan_for(4, gain, budget, listed: 9))
}

// These have enough candidates for the order to change from breadth first to depth first.
test "it lists the same undecided programs as the plain hunt, and breaks ties in the same way" {
  set_time_limit(120s)
  (gain, budget) = each((1, 12), (7, 10_000), (5000, 10_000))
  expect_plain_results(plan_for(5, gain, budget, listed: 1_000_000))
}

test "with digits, it gives the plain hunt's results at any gain and budget" {
  set_time_limit(120s)
  gain = each(7, 1 << 40, Int.max_value())
  (budget, digits) = (each(3, 11, 40, 10_000), each(19, 20, 40, 10_000))
  expect_plain_results(Plan { ..plan_for(4, gain, budget, listed: 1_000_000), digits })
}

test "with digits, it orders ties and undecided programs as the plain hunt does" {
  set_time_limit(120s)
  (gain, budget, digits) = each((Int.max_value(), 30, 38), (1 << 40, 10_000, 100))
  expect_plain_results(Plan { ..plan_for(5, gain, budget, listed: 1_000_000), digits })
}

// The second has levels that are broad enough to share out. The last has the most lines of all.
test "from a given candidate, it gives the plain hunt's results, ties and undecided programs" {
  set_time_limit(120s)
  chain = List.filled_by(24, line => "a+7{notation.line_name(line + 1)}").join(" ")
  (length, text) = each(
    (6, "a+7B b+7C a-BD b-C."),
    (8, five_line_champion),
    (9, "a-DB a+7C b-BD b+7E c-AF c+7G a-EH b-F."),
    (3, "a+7B a-A."),
    (26, "{chain} a-Y."),
  )
  (budget, digits) = each((0, none), (45, none), (2000, some(70)))
  first = notation.parse(text)
  expect_plain_results(Plan { ..plan_for(length, 7, budget, listed: 1_000_000), digits, first })
}

// Every candidate but the two that a whole hunt starts from descends from one of their extensions.
test "hunts from the candidates of one level add up to the whole hunt" {
  set_time_limit(120s)
  plan = Plan {
    ..plan_for(4, each(1, 7, 1 << 62), each(3, 11, 1000)),
    digits: each(none, some(20)),
  }

  var parts = List<List<Tally>>()
  for parent in plan.space.firsts() {
    for first in plan.space.extensions(parent, State {}.next_exit(parent)) {
      parts.push(hunt(Plan { ..plan, first }))
    }
  }

  for index, whole in hunt(plan) {
    sum = total(parts.map(part => copy part[index]), 0)
    expect sum.stopping == whole.stopping - if index == 0 { 2 } else { 0 }
    expect sum.endless == whole.endless and sum.undecided == whole.undecided
    if index > 0 { expect sum.champion?.steps == whole.champion?.steps }
  }
}

test "from a given candidate, the results don't depend on how the work is shared out" {
  set_time_limit(120s)
  first = notation.parse("a+3B b-.C a-..")
  plan = Plan { ..plan_for(6, 3, budget: 20, listed: 50), first }
  expect plain_hunt.results(hunt_in_jobs(plan, each(1, 7, 1024))) == plain_hunt.hunt(plan)
}

// Its extensions include one that's back at its start after 280 steps, with no loop to show for it.
test "it calls the same repeats endless as the plain hunt" {
  first = notation.parse("a+7B b-AC a-DA a-EC b-CF b+7G a-..")
  plan = Plan { ..plan_for(7, 7, each(279, 280, 3000), listed: 1_000_000), first }
  expect_plain_results(Plan { ..plan, digits: each(none, some(19)) })
}
