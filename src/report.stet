// Words programs and their results for a person.
import ./loops { Pattern }
import ./machine { Counters, Instruction, Line, Program }
import ./notation { counter_name, line_name }
import ./runner { Leap, Limit, Outcome, Proof }

// Returns a row for each line, as it's written and in words.
pub fn listing(program: Program) -> Text {
  words = program.map(notation.format_instruction)
  width = words.map(word => word.size).max() else 0
  List
    .filled_by(program.size, line => {
      "  {line_name(line)}  {words[line].pad_end(width)}  {meaning(program[line])}"
    })
    .join("\n")
}

fn meaning(instruction: Instruction) -> Text {
  match instruction {
    :add(counter, amount, next) =>
      "add {amount.with_commas()} to {counter_name(counter)} and {jump(next)}"
    :subtract(counter, next, if_zero) =>
      "take 1 from {counter_name(counter)} and {jump(next)}, or if it's 0, {jump(if_zero)}"
  }
}

fn jump(line: Line) -> Text {
  if line == machine.stop { "stop" } else { "go to {line_name(line)}" }
}

pub fn verdict(outcome: Outcome) -> Text {
  position = "{steps(outcome.state.steps)}, with {counters(outcome.state.counters)}"
  match outcome.verdict {
    :stops(_) => "It stops after {position}."
    :endless(proof) => "It never stops: {proof_text(proof)}"
    :undecided(limit) => "It's undecided: {limit_text(limit)} after {position}."
  }
}

fn proof_text(proof: Proof) -> Text {
  match proof {
    :no_stop => "none of its jumps is a stop."
    :endless_loop(pattern) =>
      "it reaches a loop in which every round sets up the next.\n{pattern_text(pattern)}"
  }
}

table limit_text(limit: Limit) -> Str {
  :budget      => "the budget ran out"
  :number_size => "its numbers were about to outgrow 64 bits"
}

pub fn leap_text(leap: Leap) -> Text {
  nesting = if leap.depth > 1 { " of loops nested {leap.depth} deep" } else { "" }
  span = "{steps(leap.steps())} from step {leap.before.steps.with_commas()}"
  "{span}, in {leap.rounds.with_commas()} rounds{nesting}\n{pattern_text(leap.pattern)}"
}

fn pattern_text(pattern: Pattern) -> Text {
  match pattern {
    :steady(round) => {
      conditions = each_counter(round.effects, (name, effect) => {
        if effect.is_exact { return "{name} = {effect.needs.with_commas()}" }
        if effect.needs > 0 { "{name} >= {effect.needs.with_commas()}" } else { none }
      })

      changes = each_counter(round.effects, (name, effect) => {
        if effect.change() == 0 { none } else { "{name} {signed(effect.change())}" }
      })

      start = "at {line_name(round.from)}, {condition_text(conditions)}"
      "  {start}, a round of {steps(round.steps)} {change_text(changes)}"
    }
  }
}

fn each_counter<T>(parts: [T], describe: fn(Char, T) -> Text?) -> List<Text> {
  var found = List<Text>()
  for counter, part in parts {
    if describe(counter_name(counter), part) is some(text) { found.push(text) }
  }

  found
}

fn condition_text(conditions: [Text]) -> Text {
  if conditions.is_empty() { "whatever the counters hold" } else { "if {conditions.join(" and ")}" }
}

fn change_text(changes: [Text]) -> Text {
  if changes.is_empty() { "changes nothing" } else { "gives {changes.join(", ")}" }
}

fn signed(n: Int) -> Text {
  if n > 0 { "+{n.with_commas()}" } else { n.with_commas() }
}

fn steps(count: Int) -> Text { count.with_noun("step", "steps") }

fn counters(values: Counters) -> Text {
  each_counter(values, (name, value) => "{name} = {value.with_commas()}").join(", ")
}
