// Walks the tree of candidates, and has each one judged.
import ./candidates { Candidate, Space }
import ./findings { Findings }
import ./judge { Judge }
import ./machine { Count, Exit, Program, State }
import ./order { Choices, Order }

// `listed` is how many of each length's undecided programs to keep.
pub data Plan { space: Space, budget: Count, listed: Count }

// A candidate that stops, with the exit at which it does and the state that it's left in.
pub data Parent { program: Candidate, choices: Choices, exit: Exit, end: State }

// Returns the state from which it takes its last step.
pub fn Parent.before_stop(self) -> State {
  var state = State { ..@end, line: @exit.line, steps: @end.steps - 1 }
  match @program[@exit.line] {
    :add(counter, amount, _) => state.counters[counter] -= amount
    :subtract(counter, _, _) => state.counters[counter] += Int(not @exit.found_zero)
  }

  state
}

// It has the findings for each length, starting with one line.
pub type Hunter { plan: Plan, order: Order, judge: Judge, pub found: List<Findings> }

pub fn Hunter.new(plan: Plan, order: Order) -> Hunter {
  judge = Judge.new(plan.space.gain, plan.budget)
  Hunter { plan, order, judge, found: List.filled(plan.space.length, Findings.new(plan.listed)) }
}

// Judges the candidates that the others all extend, and returns those that stop.
pub fn Hunter.begin(edit self) -> List<Parent> {
  var parents = List<Parent>()
  for choice, program in @plan.space.firsts() {
    if @examine(program, [u8(choice)]) is some(parent) { parents.push(parent) }
  }

  parents
}

// Judges each extension of a candidate, and adds those that stop to `parents`.
pub fn Hunter.extend(edit self, parent: Parent, edit parents: List<Parent>) {
  exit = parent.exit
  var choices = parent.choices + [0]
  for choice, program in take @plan.space.extensions(parent.program, exit) {
    choices[parent.choices.size] = u8(choice)
    reached = State { ..parent.end, line: program[exit.line].targets()[Int(exit.found_zero)] }
    if not @dismiss(program, reached) and @examine(program, choices) is some(next) {
      parents.push(next)
    }
  }
}

// Judges all the candidates that descend from this one.
pub fn Hunter.search(edit self, take first: Parent) {
  var parents: List<Parent> = [first]
  while parents.pop() is some(parent) { @extend(parent, edit parents) }
}

// Judges a candidate and all that descend from it.
pub fn Hunter.take_over(edit self, take program: Candidate, choices: [u8]) {
  if @examine(program, choices) is some(parent) { @search(parent) }
}

// Counts a candidate as endless, if that's quick to show from a state that its run gets to.
pub fn Hunter.dismiss(edit self, program: Program, reached: State, first_grain: Size = 0) -> Bool {
  is_endless = @judge.dismisses(program, reached, first_grain)
  @found[program.size - 1].endless += Int(is_endless)
  is_endless
}

// Judges a candidate. Returns none unless it stops.
fn Hunter.examine(edit self, take program: Candidate, choices: [u8]) -> Parent? {
  edit found = @found[program.size - 1]
  match @judge.rule(program) {
    :stops(exit, end) => {
      found.stopping += 1
      if end.steps >= found.most_steps { found.challenge(program, end.steps, @order.rank(choices)) }
      return Parent { program, choices, exit, end }
    }
    :endless => found.endless += 1
    :undecided(limit) => found.add_undecided(program, limit, @order.rank(choices))
  }

  none
}
