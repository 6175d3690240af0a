// Searches a part of the tree of candidates, on one core. It has each one judged in turn, counts
// the verdict, and goes on to the extensions of those that stop.
import big { Integer }
import ./candidates { Candidate, Space }
import ./judge { End, Judge }
import ./ledger { Entry, share, tree_share }
import ./machine { Count, Exit, Program, State }
import ./meaning { is_reached, start, stops_after, stops_at }
import ./order { Choices, Order }
import ./plan { Plan }
import ./runner { Obstacle }
import ./tally { Tally }
import ./whole { Whole }

// A candidate that stops, with the exit at which it does and the state that it's left in.
pub data Parent { program: Candidate, choices: Choices, exit: Exit, end: End }

pub spec fn Parent.is_in(self, space: Space) -> Bool {
  space.has_candidate(@program) and @end.is_true_of(@program, @exit)
}

// The share of all that descend from it.
pub spec fn Parent.share(self, space: Space, other: Program) -> Int {
  Int(space.choice_of(@program, @exit, other) >= 0)
}

pub spec fn share_below(parents: [Parent], space: Space, other: Program) -> Int {
  parents.sum(parent => parent.share(space, other))
}

// Returns the state from which it takes its last step, to `end`.
pub fn Parent.before_stop(self, end: State) -> State {
  proved require stops_at(@program, @exit, end.steps), is_reached(@program, end)
  proved require every value in end.counters { value < Int.max_value() }
  claim is_reached(@program, result) and result.steps == end.steps - 1

  proof meaning.never_negative(@program, start(), end.steps - 1, @program[@exit.line].counter())
  var state = State { ..end, line: @exit.line, steps: end.steps - 1 }
  match @program[@exit.line] {
    :add(counter, amount, _) => state.counters[counter] -= amount
    :subtract(counter, _, _) => state.counters[counter] += Int(not @exit.found_zero)
  }

  state
}

// These are true tallies for each of the space's lengths, starting with one line.
pub spec fn are_true_for(tallies: [Tally], space: Space) -> Bool {
  tallies.size == space.length
    and every index, tally in tallies { tally.is_true_for(index + 1, space.gain) }
}

pub spec fn share_tallied(tallies: [Tally], other: Program) -> Int {
  tallies.sum(tally => share(tally.judged, other))
}

pub type TreeSearch {
  pub readonly plan: Plan,
  order: Order,
  judge: Judge,
  pub readonly tallies: List<Tally>,
}
  claim are_true_for(@tallies, @plan.space)
  claim @judge.gain() == @plan.space.gain

pub spec fn TreeSearch.share(self, other: Program) -> Int { share_tallied(@tallies, other) }

pub fn TreeSearch.new(plan: Plan, order: Order) -> TreeSearch {
  claim result.plan == plan
  claim every other: Candidate { result.share(other) == 0 }

  judge = Judge.new(plan.space.gain, plan.budget, plan.digits)
  TreeSearch { plan, order, judge, tallies: List.filled(plan.space.length, Tally.new(plan.listed)) }
}

pub fn TreeSearch.into_tallies(take self) -> List<Tally> { take @tallies }

// Judges the first candidates, and returns those that stop.
pub fn TreeSearch.begin(edit self) -> List<Parent> {
  proved require @plan.starts_in_space()
  claim every parent in result { parent.is_in(@plan.space) }
  claim every other: Candidate {
    if @plan.space.has(other) {
      @share(other) + share_below(result, @plan.space, other)
        == (old self).share(other) + Int(@plan.covers(other))
    }
  }

  var parents = List<Parent>()
  firsts = @plan.firsts()
  for choice, program in firsts {
    invariant every other: Candidate {
      if @plan.space.has(other) {
        @share(other) + share_below(parents, @plan.space, other)
          == (old self).share(other) + firsts[..choice].sum(first => tree_share(first, other))
      }
    }

    if @examine(program, [u8(choice)]) is some(parent) { parents.push(parent) }
  }

  parents
}

// Judges each extension of a candidate, and adds those that stop to `parents`.
pub fn TreeSearch.extend(edit self, parent: Parent, edit parents: List<Parent>) {
  proved require parent.is_in(@plan.space), every each in parents { each.is_in(@plan.space) }
  claim every each in parents { each.is_in(@plan.space) }
  claim every other: Candidate {
    if @plan.space.has(other) {
      @share(other) + share_below(parents, @plan.space, other)
        == (old self).share(other)
          + share_below(old parents, @plan.space, other)
          + parent.share(@plan.space, other)
    }
  }

  exit = parent.exit
  var choices = parent.choices + [0]
  for choice, program in take @plan.space.extensions(parent.program, exit) {
    invariant every other: Candidate {
      if @plan.space.has(other) {
        @share(other) + share_below(parents, @plan.space, other)
          == (old self).share(other)
            + share_below(old parents, @plan.space, other)
            + Int(0 <= @plan.space.choice_of(parent.program, exit, other) < choice)
      }
    }

    choices[parent.choices.size] = u8(choice)
    proof candidates.extension_is_candidate(@plan.space, parent.program, exit, choice)
    proof ledger.shares_by_choice(@plan.space, parent.program, exit, choice)
    if parent.end is :narrow(end) {
      reached = State { ..end, line: program[exit.line].target(exit.found_zero) }
      proof goes_past_stop(@plan.space, parent, choice, reached)
      if @dismiss(program, reached) { continue }
    }

    if @examine(program, choices) is some(next) { parents.push(next) }
  }
}

// An extension gets to the state that its parent stops in, but on another line.
proof fn goes_past_stop(space: Space, parent: Parent, choice: Int, reached: State) {
  spec child = space.extension(parent.program, parent.exit, choice)

  require parent.is_in(space), 0 <= choice < space.choice_count(parent.program)
  require parent.end is :narrow(end)
    and reached.counters == end.counters
    and reached.steps == end.steps
  require reached.line == min(choice, parent.program.size)

  claim is_reached(child, reached)

  candidates.runs_as_parent(space, parent.program, parent.exit, choice, reached.steps - 1)
}

// Judges all the candidates that descend from this one.
pub fn TreeSearch.search(edit self, take first: Parent) {
  proved require first.is_in(@plan.space)
  claim every other: Candidate {
    if @plan.space.has(other) {
      @share(other) == (old self).share(other) + first.share(@plan.space, other)
    }
  }

  spec root = first
  var parents: List<Parent> = [first]
  while parents.pop() is some(parent) {
    invariant every each in parents { each.is_in(@plan.space) }
    invariant every other: Candidate {
      if @plan.space.has(other) {
        @share(other) + share_below(parents, @plan.space, other)
          == (old self).share(other) + root.share(@plan.space, other)
      }
    }

    @extend(parent, edit parents)
  }
}

// Judges a candidate and all that descend from it.
pub fn TreeSearch.take_over(edit self, take program: Candidate, choices: [u8]) {
  proved require @plan.space.has_candidate(program)
  claim every other: Candidate {
    if @plan.space.has(other) {
      @share(other) == (old self).share(other) + tree_share(program, other)
    }
  }

  if @examine(program, choices) is some(parent) { @search(parent) }
}

// Counts a candidate as endless, if that's quick to show from a state that its run gets to.
pub fn TreeSearch.dismiss(
  edit self,
  program: Program,
  reached: State,
  first_grain: Size = 0,
) -> Bool {
  proved require @plan.space.has(program), is_reached(program, reached)
  claim every other: Candidate {
    @share(other) == (old self).share(other) + if result { tree_share(program, other) } else { 0 }
  }

  is_endless = @judge.dismisses(program, reached, first_grain)
  spec entries: [Entry] = if is_endless {
    [Entry { candidate: program, fate: :endless }]
  } else {
    []
  }

  @add_endless(program.size, Int(is_endless), proof_only(entries))
  is_endless
}

// Judges a candidate. Returns none unless it stops.
fn TreeSearch.examine(edit self, take program: Candidate, choices: [u8]) -> Parent? {
  proved require @plan.space.has_candidate(program)
  claim if result is some(parent) { parent.is_in(@plan.space) }
  claim every other: Candidate {
    if @plan.space.has(other) {
      @share(other) + (result?.share(@plan.space, other) else 0)
        == (old self).share(other) + tree_share(program, other)
    }
  }

  match @judge.rule(program) {
    :stops(exit, end) => {
      @record_stop(program, end, choices)
      proof ledger.splits_share(@plan.space, program, exit, end.steps())
      return Parent { program, choices, exit, end }
    }
    :endless =>
      @add_endless(program.size, 1, proof_only([Entry { candidate: program, fate: :endless }]))
    :undecided(obstacle) => @add_undecided(program, obstacle, choices)
  }

  none
}

// Counts a candidate that stops, and lets it challenge the champion.
inline fn TreeSearch.record_stop(edit self, program: Program, end: End, choices: [u8]) {
  proved require @plan.space.has(program), stops_after(program, end.steps())
  claim every other: Candidate {
    @share(other)
      == (old self).share(other)
        + Int(Entry { candidate: program, fate: :stops(end.steps()) }.stands_for(other))
  }

  match end {
    :narrow(State { steps, .. }) => {
      if @may_lead(program.size, steps) { @challenge(program, Integer.from_int(steps), choices) }
      @add_stopping(program.size, proof_only(program), steps)
    }
    :wide(steps) => {
      @challenge(program, steps, choices)
      @add_stopping(program.size, proof_only(program), steps)
    }
  }
}

// Returns true if no candidate with this many lines has yet taken more steps.
pub inline fn TreeSearch.may_lead(self, lines: Size, steps: Count) -> Bool {
  @tallies[lines - 1].may_be_led_by(steps)
}

pub fn TreeSearch.challenge(edit self, program: Program, steps: Integer, choices: [u8]) {
  proved require @plan.space.has(program), stops_after(program, steps.value())
  claim steps.value() <= @tallies[program.size - 1].most_steps()
  claim every other: Candidate { @share(other) == (old self).share(other) }

  @tallies[program.size - 1].challenge(program, steps, @order.rank(program.size, choices))
}

// Every verdict is counted by one of these three, and its caller has to prove that it's true.
pub inline fn TreeSearch.add_stopping(
  edit self,
  lines: Size,
  program: ProofOnly<Program>,
  steps: any Whole,
) {
  proved require @plan.space.has(program),
    program.size == lines,
    stops_after(program, steps.value())
  proved require steps.value() <= @tallies[lines - 1].most_steps()
  claim every other: Candidate {
    @share(other)
      == (old self).share(other)
        + Int(Entry { candidate: program, fate: :stops(steps.value()) }.stands_for(other))
  }

  @tallies[lines - 1].add_stopping(program, steps)
}

pub inline fn TreeSearch.add_endless(
  edit self,
  lines: Size,
  count: Count,
  entries: ProofOnly<[Entry]>,
) {
  proved require 1 <= lines <= @plan.space.length
  proved require entries.size == count,
    every entry in entries {
      entry.fate == :endless and entry.is_true_for(lines, @plan.space.gain)
    }

  claim every other: Candidate {
    @share(other) == (old self).share(other) + share(entries, other)
  }

  @tallies[lines - 1].add_endless(count, entries)
}

fn TreeSearch.add_undecided(edit self, program: Program, obstacle: Obstacle, choices: [u8]) {
  proved require @plan.space.has(program)
  claim every other: Candidate {
    @share(other) == (old self).share(other) + tree_share(program, other)
  }

  @tallies[program.size - 1].add_undecided(program, obstacle, @order.rank(program.size, choices))
}
