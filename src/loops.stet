// Infers a loop from two rounds that followed the same path, and works out how long it goes on.
import ./machine { Program }
import ./summary { Rounds, Summary }
import ./trail { Move, Stretch }

// Every round of a steady loop has the same summary.
pub type Pattern = steady(Summary)

// Its rounds are counted from the first of the two that were seen.
pub data Loop { pattern: Pattern, rounds: Rounds }

// Returns none unless the loop is proved to cover both rounds.
pub fn infer(program: Program, first: [Move], second: [Move]) -> Loop? {
  require first.size == second.size, first.size > 0

  for i, move in first {
    if move.rounds() != second[i].rounds() { return none }
  }

  var round = whole(first[0].stretch(program))
  for move in first[1..] {
    round = round.then(whole(move.stretch(program))) else panic("the run has taken this path")
  }

  if round.to != round.from { return none }
  rounds = round.rounds_from(first[0].before.counters)
  if rounds is :limited(count) and count < 2 { return none }
  Loop { pattern: :steady(round), rounds }
}

// Returns the loop's first `rounds` rounds, as one move of an outer loop.
pub fn Pattern.stretch(self, rounds: Int) -> Stretch {
  require rounds >= 1

  match self {
    :steady(round) => Stretch { round, rounds }
  }
}

pub fn whole(stretch: Stretch) -> Summary {
  stretch.round.repeated(stretch.rounds) else panic("a stretch is made only of rounds that can run")
}
