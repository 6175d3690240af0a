// Infers a loop from two rounds that followed the same path, and works out how long it goes on.
import ./machine { Amount, Counters, Program, counter_count }
import ./slide { Linear, Piece, Slide }
import ./summary { Rounds, Summary }
import ./trail { Move, Stretch }

// Every round of a steady loop has the same summary. In a sliding one, the inner loops get longer
// or shorter from round to round.
pub type Pattern = steady(Summary) | sliding(Slide)

// Its rounds are counted from the first of the two that were seen.
pub data Loop { pattern: Pattern, rounds: Rounds }

// `end` has the counters after the second round. Returns none unless a loop is proved.
pub fn infer(program: Program, first: [Move], second: [Move], end: Counters) -> Loop? {
  require first.size == second.size, first.size > 0

  for i, move in first {
    if move.rounds() != second[i].rounds() { return infer_sliding(program, first, second, end) }
  }

  round = joined(first.size, i => first[i].stretch(program))
  if round.to != round.from { return none }
  rounds = round.rounds_from(first[0].before.counters)
  if rounds is :limited(count) and count < 2 { return none }
  Loop { pattern: :steady(round), rounds }
}

// Guesses that the inner loops, and the counters that the round tests, will go on changing as they
// did from the first round to the second, or that those changes are multiplied in each round.
fn infer_sliding(program: Program, first: [Move], second: [Move], end: Counters) -> Loop? {
  start = first[0].before.counters
  middle = second[0].before.counters
  var needs = [Linear {}; counter_count], ratio: Amount? = none
  for i in 0..counter_count {
    if not first.any(move => move.tests(program, i)) { continue }
    drift = middle[i] - start[i]
    next_drift = end[i] - middle[i]
    if drift != 0 and ratio is none { ratio = try Amount.of(next_drift / drift) }
    if i128(ratio else 1) * drift != next_drift { return none }
    needs[i] = Linear { first: start[i], growth: drift }
  }

  pieces = List.filled_by(first.size, i => {
    times = Linear { first: first[i].rounds(), growth: second[i].rounds() - first[i].rounds() }
    Piece { path: first[i].stretch(program).round, times }
  })

  var found = try Slide.verify(proof_only(program), pieces, needs, ratio else 1)
  rounds = found.round.rounds
  if rounds is :limited(count) {
    // Any two rounds lie on a straight line. And a loop that multiplies needs no leap, as it can't
    // have many rounds before its numbers are too large.
    if count <= 2 or found.ratio > 1 { return none }
    found = try Slide.verify(proof_only(program), pieces, least_needs(pieces, needs, count))
    if found.round.rounds.fewer(rounds) != rounds { return none }
  }

  Loop { pattern: :sliding(found), rounds }
}

// Lowers what's needed from what the counters happen to hold to what the rounds really use.
// Otherwise the summary wouldn't apply again when an outer loop has counted one of them down.
fn least_needs(
  pieces: [Piece],
  needs: [Linear; counter_count],
  rounds: Int,
) -> [Linear; counter_count] {
  first = round_at(pieces, 0)
  last = round_at(pieces, rounds - 1)
  var least = needs
  for i, seen in needs {
    spare = min(seen.first - first.effects[i].needs, seen.at(rounds - 1) - last.effects[i].needs)
    least[i].first -= spare
  }

  least
}

fn round_at(pieces: [Piece], k: Int) -> Summary {
  joined(pieces.size, i => Stretch { round: pieces[i].path, rounds: pieces[i].times.at(k) })
}

// Summarizes a path that's known to be possible.
fn joined<E>(count: Size, stretch: fn(Int) -> Stretch fails E) -> Summary {
  var path = whole(stretch(0))
  for i in 1..count {
    path = path.then(whole(stretch(i))) else panic("a run can take this path")
  }

  path
}

// Returns the loop's first `rounds` rounds, as one move of an outer loop.
pub fn Pattern.stretch(self, rounds: Int) -> Stretch {
  require rounds >= 1

  match self {
    :steady(round) => Stretch { round, rounds }
    :sliding(found) => Stretch { round: found.summary(rounds), rounds: 1 }
  }
}

pub fn whole(stretch: Stretch) -> Summary {
  stretch.round.repeated(stretch.rounds) else panic("a stretch is made only of rounds that can run")
}
