// The recent moves of a run, in which it looks for a path that has just been taken twice.
//
// The rounds of a loop are replaced by the one move that leapt them. So the path of an outer loop
// stays short, and looks the same in each round however long its inner loops ran.
import splitmix
import ./machine { Count, Counter, Exit, Program, State }
import ./meaning { is_reached }
import ./summary { Summary }
import ./whole { Whole }

// The most moves that a round can have and still be noticed.
pub const max_period = 64

// A summary that's applied `rounds` times in a row.
pub data Stretch<N: Whole = Int> { round: Summary<N>, rounds: N } where rounds.is_positive()

pub fn Stretch.whole(self) -> Summary<N> {
  claim if succeeds {
    result.is_rounds_of(@round, @rounds.value())
  } else {
    N.is_narrow() and @round.overflows_in(@rounds.value())
  }

  @round.for_rounds(@rounds) else panic("a stretch is made only of rounds that can run")
}

// Without a leap, it's a single step. Its depth is how many loops are nested in it.
pub data Move<N: Whole = Int> { before: State<N>, leap: Stretch<N>? = none, depth: Count = 0 }

// It starts from a state that the run really reaches, and its summary holds.
pub spec fn Move.is_true_of(self, program: Program) -> Bool {
  is_reached(program, @before)
    and @before.line < program.size
    and if @leap is some(leap) { leap.round.holds(program) }
}

pub fn Move.rounds(self) -> N { @leap?.rounds else N.from_int(1) }

pub fn Move.stretch(self, program: Program) -> Stretch<N> {
  require @before.line < program.size
  claim if @is_true_of(program) { result.round.holds(program) }

  @leap else Stretch { round: Summary.of_step(program, @before), rounds: N.from_int(1) }
}

// Returns true if the move depends on what the counter holds.
pub fn Move.tests(self, program: Program, counter: Counter) -> Bool {
  require @before.line < program.size

  if @leap is some(leap) {
    effect = leap.round.effects[counter]
    return effect.is_exact or effect.needs.is_positive()
  }

  program[@before.line] is :subtract(tested, _, _) and tested == counter
}

// Moves have the same shape if they follow the same path, for any number of rounds. A shape is only
// a hash, so it can suggest a loop, and can't prove one.
//
// Bit p - 1 of `echoes` is set if the move that's p places earlier has the same shape. `back` is
// how far it is to the one before it in its bucket.
data Mark { shape: u64, echoes: u64, back: Int }

const bucket_count = 128

// A trail that gets this long forgets its older half.
const max_moves = 8 * max_period

fn bucket_of(shape: u64) -> Int { Int(shape % bucket_count) }

// `latest` has the position of each bucket's last move, which is -1 if it has none.
pub type Trail<N: Whole = Int> {
  pub readonly moves: List<Move<N>> = [],
  marks: List<Mark> = [],
  latest: [Int; bucket_count] = [-1; bucket_count],
} where moves.size == marks.size
  claim @marks.size <= max_moves
  claim every bucket in 0..bucket_count {
    leads_into(@marks, @latest[bucket], bucket) and @latest[bucket] >= -1
  }
  claim every at, mark in @marks {
    0 < mark.back <= max_moves and leads_into(@marks, at - mark.back, bucket_of(mark.shape))
  }

// The position is before the trail, or is that of a move in this bucket.
spec fn leads_into(marks: [Mark], position: Int, bucket: Int) -> Bool {
  position < 0 or (position < marks.size and bucket_of(marks[position].shape) == bucket)
}

pub fn Trail.new() -> Trail<N> { Trail {} }

pub spec fn Trail.is_true_of(self, program: Program) -> Bool {
  every move in @moves { move.is_true_of(program) }
}

pub fn Trail.clear(edit self) { @truncate(0) }

pub fn Trail.add_step(edit self, before: State<N>, exit: Exit) {
  @add(Move { before }, u64(2 * exit.line + Int(exit.found_zero)))
}

// Replaces the last `count` moves with a leap that starts where they did.
pub fn Trail.fold(edit self, count: Size, leap: Move<N>, round: Summary<N>) {
  require count <= @moves.size
  claim @moves.last() is some(last) and identical(last, leap)
  claim every move in @moves {
    identical(move, leap) or any earlier in old @moves { identical(move, earlier) }
  }

  @truncate(@moves.size - count)
  @add(leap, shape_of(round))
}

// Returns the smallest period above `shorter` for which the trail ends with the same path twice.
pub fn Trail.next_period(self, shorter: Size) -> Size? {
  claim if result is some(period) { shorter < period <= max_period and 2 * period <= @moves.size }

  if shorter >= max_period { return none }

  // Each of the last p moves has to echo the one that's p places before it. The last four usually
  // rule out every period, and testing them at once saves a branch that's hard to predict.
  var periods = u64.max_value() <<% shorter, checked = 0
  if @marks.last_items(4) is [a, b, c, d] {
    periods &= d.echoes & (c.echoes | 1) & (b.echoes | 3) & (a.echoes | 7)
    if periods == 0 { return none }
  }

  for mark in reverse @marks {
    periods &= mark.echoes | ~(u64.max_value() <<% checked)
    checked += 1
    if checked == max_period or (periods >> checked) == 0 { break }
  }

  period = periods.trailing_zeros() + 1
  if period <= min(@marks.size / 2, max_period) { period } else { none }
}

inline fn Trail.add(edit self, move: Move<N>, shape: u64) {
  if @moves.size == max_moves { @forget(max_moves / 2) }
  position = @marks.size
  previous = @latest[bucket_of(shape)]
  mark = Mark { shape, echoes: @echoes(shape, previous), back: position - previous }
  @latest[bucket_of(shape)] = position
  @moves.push(move)
  @marks.push(mark)
}

// A new move echoes the last one of its shape, and all that that one echoes.
fn Trail.echoes(self, shape: u64, last_in_bucket: Int) -> u64 {
  require last_in_bucket < @marks.size

  var at = last_in_bucket
  while at >= max(@marks.size - max_period, 0) {
    mark = @marks[at]
    if mark.shape == shape { return ((mark.echoes <<% 1) | 1) <<% (@marks.size - at - 1) }
    at -= mark.back
  }

  0
}

fn Trail.forget(edit self, count: Size) {
  require count <= @moves.size
  claim @moves == (old @moves)[count..]

  @moves.remove_range(0, count)
  @marks.remove_range(0, count)
  for bucket in 0..bucket_count { @latest[bucket] = max(@latest[bucket] - count, -1) }
}

fn Trail.truncate(edit self, size: Size) {
  for position in reverse size..@marks.size {
    mark = @marks[position]
    @latest[bucket_of(mark.shape)] = max(position - mark.back, -1)
  }

  @moves.truncate(size)
  @marks.truncate(size)
}

fn shape_of<N: Whole>(round: Summary<N>) -> u64 {
  var hash = mix(u64(round.from), round.steps)
  for effect in round.effects {
    hash = mix(mix(hash ^ u64(Int(effect.is_exact)), effect.needs), effect.leaves)
  }

  hash
}

fn mix(hash: u64, count: any Whole) -> u64 {
  splitmix.mix(hash +% splitmix.increment +% count.digest())
}
