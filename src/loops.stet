// Infers a loop from two rounds that followed the same path, and works out how long it goes on.
import ./checked { TooLarge }
import ./machine { Counters, Program, State, counter_count }
import ./meaning { Snapshot, after, never_stops, snapshot }
import ./slide { Linear, Piece, Slide }
import ./summary { Effect, Rounds, Summary }
import ./trail { Move, Stretch }
import ./whole { Whole }

// Every round of a steady loop has the same summary. In a sliding one, the inner loops get longer
// or shorter from round to round.
pub type Pattern<N: Whole = Int> = steady(Summary<N>) | sliding(Slide<N>)

pub spec fn Pattern.holds(self, program: Program) -> Bool {
  match self {
    :steady(round) => round.holds(program) and round.from == round.to
    :sliding(found) => found.holds(program)
  }
}

pub spec fn Pattern.can_leap(self, start: State<N>, rounds: Int) -> Bool {
  rounds >= 1 and match self {
    :steady(round) =>
      round.applies(snapshot(start)) and round.admits_round(start.counters, rounds - 1)
    :sliding(found) => found.ratio.value() == 1
      and found.round.is_ready(snapshot(start), 0)
      and found.round.rounds.includes(rounds - 1)
  }
}

// Where its first `rounds` rounds end.
pub spec fn Pattern.end(self, now: Snapshot, rounds: Int) -> Snapshot {
  match self {
    :steady(round) => round.end(now, rounds)
    :sliding(found) => found.round.end_of_all(now, rounds)
  }
}

// Its rounds are counted from the first of the two that were seen.
pub data Loop<N: Whole = Int> { pattern: Pattern<N>, rounds: Rounds<N> }

pub spec fn Loop.is_true_of(self, program: Program, start: State<N>) -> Bool {
  @pattern.holds(program) and match @rounds {
    :forever => never_stops(program, snapshot(start))
    :limited(count) => @pattern.can_leap(start, count.value())
  }
}

// `end` has the counters after the second round. Returns none unless a loop is proved. It can't
// fail, as a guess whose numbers are too large says nothing about the run's.
pub fn infer<N: Whole>(
  program: Program,
  first: [Move<N>],
  second: [Move<N>],
  end: Counters<N>,
) -> Loop<N>? {
  require first.size == second.size, first.size > 0, machine.are_counts(end)
  proved require every move in first { move.is_true_of(program) }
  claim if result is some(found) { found.is_true_of(program, first[0].before) }

  for i, move in first {
    if not move.rounds().equals(second[i].rounds()) {
      return infer_sliding(program, first, second, end) catch TooLarge {} { none }
    }
  }

  start = first[0].before
  round = path_of(program, first) catch TooLarge {} { panic("the run has taken this path") }
  if round.from != start.line or round.to != start.line { return none }
  rounds = round.rounds_from(start.counters)
  if rounds is :limited(count) and count.is_below(N.from_int(2)) { return none }
  proof {
    if rounds is :forever { summary.renewed_forever(program, round, start) }
  }

  Loop { pattern: :steady(round), rounds }
}

// Summarizes moves that the run has just made.
fn path_of<N: Whole>(program: Program, moves: [Move<N>]) -> Summary<N> {
  require moves.size > 0
  proved require every move in moves { move.is_true_of(program) }
  claim if succeeds { result.holds(program) }

  var path = moves[0].stretch(program).whole()
  for move in moves[1..] {
    path = path.then(move.stretch(program).whole()) else panic("the run has taken this path")
  }

  path
}

// Guesses that the inner loops, and the counters that the round tests, will go on changing as they
// did from the first round to the second, or that those changes are multiplied in each round.
fn infer_sliding<N: Whole>(
  program: Program,
  first: [Move<N>],
  second: [Move<N>],
  end: Counters<N>,
) -> Loop<N>? {
  require first.size == second.size, first.size > 0, machine.are_counts(end)
  proved require every move in first { move.is_true_of(program) }
  claim if succeeds and result is some(found) { found.is_true_of(program, first[0].before) }

  one = N.from_int(1)
  start = first[0].before.counters
  middle = second[0].before.counters
  var needs = [Linear<N> {}; counter_count], ratio: N? = none
  for i in 0..counter_count {
    if not first.any(move => move.tests(program, i)) { continue }
    drift = middle[i].difference(start[i])
    next_drift = end[i].difference(middle[i])
    if not drift.is_zero() and ratio is none {
      factor = next_drift.over(drift)
      if not factor.is_positive() { return none }
      ratio = factor
    }

    if not drift.times(ratio else one).equals(next_drift) { return none }
    needs[i] = Linear { first: start[i], growth: drift }
  }

  pieces = List.filled_by(first.size, i => {
    times = Linear {
      first: first[i].rounds(),
      growth: second[i].rounds().difference(first[i].rounds()),
    }

    Piece { path: first[i].stretch(program).round, times }
  })

  var found = try Slide.verify(proof_only(program), pieces, needs, ratio else one)
  rounds = found.round.rounds
  if rounds is :limited(count) {
    // Any two rounds lie on a straight line. And a loop that multiplies needs no leap, as it can't
    // have many rounds before its numbers are too large.
    if count.is_below(N.from_int(3)) or one.is_below(found.ratio) { return none }

    // If the last round is too large, it's still a loop, and the leap will find whether its end
    // fits.
    least = least_needs(pieces, needs, count) catch TooLarge {} { needs }
    found = try Slide.verify(proof_only(program), pieces, least)
    if found.round.rounds is :limited(verified) and verified.is_below(count) { return none }
  }

  if not found.starts_at(first[0].before) { panic("the needs were taken from this state") }
  proof {
    if rounds is :forever {
      slide.slides_forever(program, found, snapshot(first[0].before))
    }
  }

  Loop { pattern: :sliding(found), rounds }
}

// Lowers what's needed from what the counters happen to hold to what the rounds really use.
// Otherwise the summary wouldn't apply again when an outer loop has counted one of them down.
fn least_needs<N: Whole>(
  pieces: [Piece<N>],
  needs: [Linear<N>; counter_count],
  rounds: N,
) -> [Linear<N>; counter_count] {
  require pieces.size > 0, rounds.is_positive()

  last_round = rounds.difference(N.from_int(1))
  first = round_at(pieces, N.from_int(0))
  last = round_at(pieces, last_round)
  var least = needs
  for i, seen in needs {
    at_first = surplus(seen.first, first.effects[i])
    at_last = surplus(seen.at(last_round), last.effects[i])
    least[i].first =
      seen.first.difference(if at_last.is_below(at_first) { at_last } else { at_first })
  }

  least
}

// Returns how much more a counter holds than the round needs of it.
fn surplus<N: Whole>(count: N, round: Effect<N>) -> N {
  if count.is_below(round.needs) { panic("this round was verified") }
  count.difference(round.needs)
}

fn round_at<N: Whole>(pieces: [Piece<N>], k: N) -> Summary<N> {
  require pieces.size > 0

  paths = pieces.map(piece => {
    rounds = piece.times.at(k)
    if not rounds.is_positive() { panic("this round was verified") }
    Stretch { round: piece.path, rounds }.whole()
  })

  var round = paths[0]
  for path in paths[1..] {
    round = round.then(path) else panic("this round was verified")
  }

  round
}

// Returns the loop's first `rounds` rounds, as one move of an outer loop, and the state after them.
// It only fails if that state has a number above `limit`.
pub fn Pattern.leap(
  self,
  program: ProofOnly<Program>,
  start: State<N>,
  rounds: N,
  limit: N,
) -> (Stretch<N>, State<N>) {
  proved require @holds(program), @can_leap(start, rounds.value())

  spec end = @end(snapshot(start), rounds.value())
  claim if succeeds {
    result.0.round.holds(program) and snapshot(result.1) == end and end.fits(limit.value())
  } else {
    not end.fits(limit.value())
  }

  proof runs_to_end(program, self, start, rounds.value())
  stretch = match self {
    :steady(round) => Stretch { round, rounds }
    :sliding(found) => {
      all = found.summary(rounds)
      proof slide.total_holds(program, found, rounds.value(), all)
      Stretch { round: all, rounds: N.from_int(1) }
    }
  }

  (stretch, stretch.whole().applied(start, limit) else panic("the loop was proved from this state"))
}

// Single steps get to just where its rounds end.
pub proof fn runs_to_end<N: Whole>(
  program: Program,
  pattern: Pattern<N>,
  start: State<N>,
  rounds: Int,
) {
  require pattern.holds(program), pattern.can_leap(start, rounds)

  spec end = pattern.end(snapshot(start), rounds)
  claim end.steps > start.steps.value()
    and after(program, snapshot(start), end.steps - start.steps.value()) == end
  claim every i in 0..counter_count { end.counters[i] >= 0 }

  match pattern {
    :steady(round) => summary.rounds_run(program, round, snapshot(start), rounds)
    :sliding(found) => slide.first_rounds(program, found, snapshot(start), rounds)
  }

  prove every i in 0..counter_count { end.counters[i] >= 0 } by {
    meaning.never_negative(program, snapshot(start), end.steps - start.steps.value(), i)
  }
}
