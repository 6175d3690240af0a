// Words programs and their results for a person.
import unicode
import ./demos { Demo }
import ./fence { Fence }
import ./loops { Pattern }
import ./machine { Count, Counters, Instruction, Line, Program, counter_count }
import ./notation { counter_name, line_name }
import ./numerals { in_brief, in_full }
import ./plan { Plan }
import ./repeats { Repeat }
import ./runner { Digits, Leap, Obstacle, Outcome, Proof }
import ./slide { LinearEffect, Linear }
import ./tally { Tally }
import ./whole { Whole }

pub const champion_heading = "The champion is the slowest program that's known to stop:"
pub const no_champion = "There's no champion, as no program stopped within the budget."

pub fn demo_list() -> Text {
  Demo.all.map(demo => "{demo.name.pad_end(10)} {demo.about}").join("\n")
}

pub fn demo_heading(demo: Demo) -> Text { "This {demo.about}:" }

// Returns a row for each line, as it's written and in words.
pub fn listing(program: Program) -> Text {
  require program.size <= machine.max_lines

  words = program.map(notation.format_instruction)
  width = words.map(word => word.size).max() else 0
  List
    .filled_by(program.size, line => {
      "  {line_name(line)}  {words[line].pad_end(width)}  {meaning(program[line])}"
    })
    .join("\n")
}

fn meaning(instruction: Instruction) -> Text {
  match instruction {
    :add(counter, amount, next) =>
      "add {amount.with_commas()} to {counter_name(counter)} and {jump(next)}"
    :subtract(counter, next, if_zero) =>
      "take 1 from {counter_name(counter)} and {jump(next)}, or if it's 0, {jump(if_zero)}"
  }
}

fn jump(line: Line) -> Text {
  if line == machine.stop { "stop" } else { "go to {line_name(line)}" }
}

pub fn verdict<N: Whole>(outcome: Outcome<N>, digits: Digits?) -> Text {
  count = outcome.state.steps
  position = "{in_full(count)} {step_noun(count)}, with {counters(outcome.state.counters)}"
  match outcome.verdict {
    :stops(_) => "It stops after {position}."
    :endless(proof) => "It never stops: {proof_text(proof)}"
    :undecided(obstacle) => "It's undecided: {obstacle_text(obstacle, digits)} after {position}."
  }
}

fn proof_text<N: Whole>(proof: Proof<N>) -> Text {
  match proof {
    :no_stop => "none of its jumps is a stop."
    :endless_loop(pattern) =>
      "it reaches a loop in which every round sets up the next.\n{pattern_text(pattern)}"
    :fenced(found) => fence_text(found)
    :repeats(found) => repeat_text(found)
  }
}

fn repeat_text<N: Whole>(found: Repeat<N>) -> Text {
  state = found.state
  "it repeats every {found.round.with_noun("step", "steps")} from step {in_full(state.steps)}, "
    + "at {line_name(state.line)} with {counters(state.counters)}."
}

fn fence_text(found: Fence) -> Text {
  grain = found.grain
  large = if grain.modulus == 1 { "as alike" } else { "by their remainder modulo {grain.modulus}" }
  "it's fenced in to {found.cells.with_noun("state", "states")}, none of which leads to a stop.\n"
    + "  A state is a line and the counters, with values from {grain.exact_below} up taken {large}."
}

fn obstacle_text(obstacle: Obstacle, digits: Digits?) -> Text {
  room = if digits is some(count) { "{count.with_commas()} digits" } else { "64 bits" }
  match obstacle {
    :budget => "the budget ran out"
    :number_size => "its numbers were about to outgrow {room}"
  }
}

pub fn hunt_heading(plan: Plan) -> Text {
  lines = plan.space.length.with_noun("line", "lines")
  scope = plan.first.map(first => " that begin as {notation.format(first)} does") else ""
  "Programs of up to {lines}{scope}, in which each add gives {plan.space.gain}:"
}

// Returns a row for each length from `shortest` up, and one for them all.
pub fn tally_table(tallies: [Tally], total: Tally, shortest: Size) -> Text {
  var rows: List<List<Text>> = [
    ["lines", "candidates", "stop", "endless", "undecided", "most steps", "taken by"],
  ]
  for index, tally in tallies {
    if index + 1 < shortest { continue }
    var row = tally_row("{index + 1}", tally)
    if tally.champion is some(champion) {
      row.extend([in_brief(champion.steps), notation.format(champion.program)])
    }

    rows.push(row)
  }

  rows.push(tally_row("all", total))
  unicode.format_table(rows, [:right; 6])
}

fn tally_row(label: Str, tally: Tally) -> List<Text> {
  counts = [tally.candidates(), tally.stopping, tally.endless, tally.undecided]
  var row: List<Text> = [label]
  row.append(counts.map(count => count.with_commas()))
  row
}

pub fn holdouts(tally: Tally, digits: Digits?) -> Text {
  if tally.undecided == 0 { return "Every candidate was decided." }
  var text = "Undecided: {tally.undecided.with_noun("candidate", "candidates")}. "
  text += "One of those, or a program that extends one, may yet run longer and stop."
  listed = tally.holdouts()
  for holdout in listed {
    text += "\n  {notation.format(holdout.program)}  ({obstacle_text(holdout.obstacle, digits)})"
  }

  unlisted = tally.undecided - listed.size
  if unlisted > 0 and not listed.is_empty() { text += "\n  and {unlisted.with_commas()} more" }

  text
}

pub fn traced_leap<N: Whole>(number: Int, leap: Leap<N>) -> Text {
  "Leap {number}: {leap_text(leap)}"
}

// Says how many moves and leaps a run took, and describes the longest.
pub fn effort<N: Whole>(moves: Count, leaps: Int, longest: Leap<N>) -> Text {
  "The run took {moves.with_commas()} moves, with {leaps.with_noun("leap", "leaps")}.\n"
    + "Longest leap: {leap_text(longest)}"
}

fn leap_text<N: Whole>(leap: Leap<N>) -> Text {
  nesting = if leap.depth > 1 { " of loops nested {leap.depth} deep" } else { "" }
  span = "{steps(leap.steps())} from step {in_brief(leap.before.steps)}"
  "{span}, in {in_brief(leap.rounds)} rounds{nesting}\n{pattern_text(leap.pattern)}"
}

fn pattern_text<N: Whole>(pattern: Pattern<N>) -> Text {
  match pattern {
    :steady(round) => {
      effects = round.effects.map(effect => LinearEffect {
        needs: Linear { first: effect.needs },
        is_exact: effect.is_exact,
        change: Linear { first: effect.change() },
      })

      round_text(round.from, effects, "a round of {steps(round.steps)}")
    }
    :sliding(found) => {
      round = found.round
      text =
        round_text(round.from, round.effects, "round k (from 0) of {linear(round.steps)} steps")
      if found.ratio.equals(N.from_int(1)) { return text }
      "{text},\n  which leads to round {linear(Linear { first: N.from_int(1), growth: found.ratio })}"
    }
  }
}

fn round_text<N: Whole>(line: Line, effects: [LinearEffect<N>], round: Str) -> Text {
  require effects.size == counter_count

  conditions = each_counter(effects, (name, effect) => {
    if effect.is_exact { return "{name} = {linear(effect.needs)}" }
    if effect.needs.is_always(0) { none } else { "{name} >= {linear(effect.needs)}" }
  })

  changes = each_counter(effects, (name, effect) => {
    if not effect.change.growth.is_zero() { return "{name} +({linear(effect.change)})" }
    if effect.change.first.is_zero() { none } else { "{name} {signed(effect.change.first)}" }
  })

  "  at {line_name(line)}, {condition_text(conditions)}, {round} {change_text(changes)}"
}

fn linear<N: Whole>(value: Linear<N>) -> Text {
  first = in_brief(value.first)
  if value.growth.is_zero() { return first }
  sign = if value.growth.is_positive() { "+" } else { "-" }
  factor = in_brief(value.growth).trim_prefix("-")
  "{first} {sign} {if factor == "1" { "" } else { factor }}k"
}

fn each_counter<T>(parts: [T], describe: fn(Char, T) -> Text?) -> List<Text> {
  require parts.size == counter_count

  var found = List<Text>()
  for counter, part in parts {
    if describe(counter_name(counter), part) is some(text) { found.push(text) }
  }

  found
}

fn condition_text(conditions: [Text]) -> Text {
  if conditions.is_empty() { "whatever the counters hold" } else { "if {conditions.join(" and ")}" }
}

fn change_text(changes: [Text]) -> Text {
  if changes.is_empty() { "changes nothing" } else { "gives {changes.join(", ")}" }
}

fn signed(n: any Whole) -> Text {
  if n.is_positive() { "+{in_brief(n)}" } else { in_brief(n) }
}

fn steps(count: any Whole) -> Text { "{in_brief(count)} {step_noun(count)}" }

fn step_noun(count: any Whole) -> Str {
  if count.to_int() == 1 { "step" } else { "steps" }
}

fn counters<N: Whole>(values: Counters<N>) -> Text {
  each_counter(values, (name, value) => "{name} = {in_full(value)}").join(", ")
}
