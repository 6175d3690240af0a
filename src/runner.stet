// Runs a program, and leaps over each loop that it can summarize. `Runner.decide` has the checks
// that give it a verdict.
import big { Integer }
import ./checked { TooLarge }
import ./fence { Fence, grains }
import ./loops { Loop, Pattern }
import ./machine { Count, Exit, Program, State }
import ./meaning { is_reached, never_stops, outgrows, repeats_within, snapshot }
import ./repeats { Repeat }
import ./trail { Move, Trail }
import ./whole { Whole }

// Few runs last this many moves, and most of those that do can be fenced in.
const early_moves = 100

// Why a program can never stop.
pub type Proof<N: Whole = Int> =
  | no_stop
  | endless_loop(Pattern<N>)
  | fenced(Fence)
  | repeats(Repeat<N>)

// Why a run is undecided: it has used up its moves, or its next would take a number past the limit.
pub type Obstacle = budget | number_size
pub type Verdict<N: Whole = Int> = stops(Exit) | endless(Proof<N>) | undecided(Obstacle)

// The verdict is right about a run that has got to this state, and whose numbers may reach
// `limit`.
pub spec fn Verdict.is_true_of(self, program: Program, state: State<N>, limit: N) -> Bool {
  match self {
    :stops(exit) =>
      state.line >= program.size and meaning.stops_at(program, exit, state.steps.value())
    :endless(reason) => never_stops(program, meaning.start()) and match reason {
      :endless_loop(pattern) => pattern.holds(program)
      :repeats(found) => found.is_true_of(program)
      :no_stop | :fenced(_) => true
    }
    :undecided(:budget) => state.line < program.size
    :undecided(:number_size) => state.line < program.size and outgrows(program, limit.value())
  }
}

// The state is the last one that the run reached. A move is one step or one leap.
pub data Outcome<N: Whole = Int> { verdict: Verdict<N>, state: State<N>, moves: Count }

pub data Leap<N: Whole = Int> {
  pattern: Pattern<N>,
  rounds: N,
  depth: Count,
  before: State<N>,
  after: State<N>,
}

// Its pattern holds, and that many rounds of it lead from one state of the run to the other.
pub spec fn Leap.is_true_of(self, program: Program) -> Bool {
  is_reached(program, @before)
    and is_reached(program, @after)
    and @pattern.holds(program)
    and @pattern.can_leap(@before, @rounds.value())
    and snapshot(@after) == @pattern.end(snapshot(@before), @rounds.value())
}

pub fn Leap.steps(self) -> N { @after.steps.difference(@before.steps) }

// One runner can be used for many programs, which saves allocating a trail for each.
pub type Runner<N: Whole = Int> {
  pub readonly limit: N,  // what each counter and the step count may reach
  pub readonly state: State<N>,
  moves: Count = 0,
  trail: Trail<N> = Trail.new(),
}
  claim @limit.value() >= 0

pub spec fn Runner.is_true_of(self, program: Program) -> Bool {
  is_reached(program, @state)
    and snapshot(@state).fits(@limit.value())
    and @trail.is_true_of(program)
}

pub spec fn Runner.has_kept_to(self, budget: Int, verdict: Verdict<N>) -> Bool {
  @moves <= budget and if verdict == :undecided(:budget) { @moves == budget }
}

// Its numbers have 64 bits.
pub fn Runner.new() -> Runner<N> {
  claim result.limit.value() == 0x7fff_ffff_ffff_ffff

  Runner { limit: N.from_int(Int.max_value()), state: State {} }
}

// Even the fewest digits hold every Int.
pub type Digits = Int where 19 <= it <= 10_000

// Returns a runner whose numbers may have that many digits.
pub fn wide_runner(digits: Digits) -> Runner<Integer> {
  claim result.limit.value() == big.power(10, digits) - 1

  Runner { limit: Integer.from_int(10).pow(digits).sub_int(1), state: State {} }
}

// Runs the program from its start, for at most `budget` moves.
pub fn Runner.run(edit self, program: Program, budget: Count, on_leap: fn(Leap<N>)) -> Outcome<N> {
  require 1 <= program.size <= machine.max_lines
  claim is_reached(program, result.state)
  claim result.verdict.is_true_of(program, result.state, @limit)
  claim snapshot(result.state).fits(@limit.value())
  claim @limit.value() == (old @limit).value()

  // It keeps to its budget, and only blames the budget when that's used up.
  claim result.moves <= budget
  claim if result.verdict == :undecided(:budget) { result.moves == budget }

  // Nor does it blame the budget if that many single steps would come back to a state.
  claim if result.verdict == :undecided(:budget) {
    not repeats_within(program, budget, @limit.value())
  }

  @restart()
  verdict = @decide(program, budget, on_leap)
  Outcome { verdict, state: @state, moves: @moves }
}

// Makes each check in turn, with the quicker ones first, until one of them settles the run.
fn Runner.decide(edit self, program: Program, budget: Count, on_leap: fn(Leap<N>)) -> Verdict<N> {
  proved require @is_true_of(program), @state.line < program.size, @moves == 0
  claim @is_true_of(program)
  claim result.is_true_of(program, @state, @limit)
  claim @has_kept_to(budget, result)
  claim if result == :undecided(:budget) { not repeats_within(program, budget, @limit.value()) }

  // A program with no stop needn't be run at all.
  if not can_stop(program) { return :endless(:no_stop) }

  // A short run and a fence settle most programs, and save spending the whole budget on them.
  if early_moves < budget {
    early = @run_and_fence(program, early_moves, on_leap)
    if early != :undecided(:budget) { return early }
  }

  verdict = @run_and_fence(program, budget, on_leap)
  if verdict != :undecided(:budget) { return verdict }

  // A repeat comes last, since the search for one starts again, and can only take single steps.
  repeat = repeats.find(program, budget, @limit) else return verdict
  :endless(:repeats(repeat))
}

// Two runs of a program never contradict each other, whatever their budgets and digits. It doesn't
// follow that more digits never lose a verdict, which is only tested.
pub proof fn verdicts_agree<N: Whole, M: Whole>(
  program: Program,
  one: Outcome<N>,
  one_limit: N,
  other: Outcome<M>,
  other_limit: M,
) {
  // These are what `Runner.run` claims of each.
  require is_reached(program, one.state), one.verdict.is_true_of(program, one.state, one_limit)
  require is_reached(program, other.state),
    other.verdict.is_true_of(program, other.state, other_limit)
  require one.verdict is :stops(_)

  claim other.verdict is not :endless(_)
  claim if other.verdict is :stops(_) { snapshot(other.state) == snapshot(one.state) }

  if other.verdict is :stops(_) {
    meaning.stops_once(program, one.state.steps.value(), other.state.steps.value())
  }
}

pub fn Runner.restart(edit self) {
  @state = State {}
  @moves = 0
  @trail.clear()
}

pub fn can_stop(program: Program) -> Bool {
  claim if not result and program.size > 0 { never_stops(program, meaning.start()) } by {
    // The prover finds this induction by itself, but only after a long search.
    meaning.endless_without_stop(program)
  }

  program.any(instruction => instruction.targets().any(line => line >= program.size))
}

// Goes on until the run has made that many moves in all, and tries each fence if it's undecided.
fn Runner.run_and_fence(
  edit self,
  program: Program,
  moves: Count,
  on_leap: fn(Leap<N>),
) -> Verdict<N> {
  proved require @is_true_of(program), @state.line < program.size
  claim @is_true_of(program)
  claim result.is_true_of(program, @state, @limit)
  claim if old @moves <= moves { @has_kept_to(moves, result) }

  verdict = @run_until(program, moves, on_leap)
  if verdict is not :undecided(_) { return verdict }
  for grain in grains {
    if Fence.around(program, @state, grain) is some(found) {
      proof meaning.endless_from_start(program, @state)
      return :endless(:fenced(found))
    }
  }

  verdict
}

// Goes on until the run is settled or has made that many moves in all. It tries no fence.
pub fn Runner.run_until(
  edit self,
  program: Program,
  moves: Count,
  on_leap: fn(Leap<N>),
) -> Verdict<N> {
  proved require @is_true_of(program), @state.line < program.size
  claim @is_true_of(program)
  claim result.is_true_of(program, @state, @limit)
  claim if old @moves <= moves { @has_kept_to(moves, result) }

  // Every move is counted, so the budget limits the work and not just the count.
  claim Runner.move.calls.size == @moves - old @moves

  while @moves < moves {
    @moves += 1
    verdict = @move(program, on_leap) catch TooLarge {} { return :undecided(:number_size) }
    if verdict is some(reached) { return reached }
  }

  :undecided(:budget)
}

// Takes a leap if the trail ends in a loop, and otherwise a step. Returns a verdict if that settles
// the run.
fn Runner.move(edit self, program: Program, on_leap: fn(Leap<N>)) -> Verdict<N>? {
  proved require @is_true_of(program), @state.line < program.size
  claim @is_true_of(program)
  claim if succeeds and result is some(verdict) {
    verdict is not :undecided(_) and verdict.is_true_of(program, @state, @limit)
  } else {
    @state.line < program.size
  }

  claim if fails { outgrows(program, @limit.value()) }

  (found, period) = @find_loop(program) else return @step(program)
  :limited(rounds) = found.rounds else {
    proof meaning.endless_from_start(program, @trail.moves[@trail.moves.size - 2 * period].before)
    return :endless(:endless_loop(found.pattern))
  }

  on_leap(@leap(proof_only(program), found.pattern, rounds, period))
  none
}

// The leap starts from the first of the two rounds that were seen, so that it replaces the whole
// loop.
fn Runner.leap(
  edit self,
  program: ProofOnly<Program>,
  pattern: Pattern<N>,
  rounds: N,
  period: Size,
) -> Leap<N> {
  proved require @is_true_of(program), 0 < 2 * period <= @trail.moves.size, pattern.holds(program)
  proved require pattern.can_leap(
    @trail.moves[@trail.moves.size - 2 * period].before,
    rounds.value(),
  )
  claim terminates
  claim @is_true_of(program)
  claim if succeeds {
    result.is_true_of(program) and @state == result.after and @state.line < program.size
  } else {
    @state == old @state and outgrows(program, @limit.value())
  }

  seen = @trail.moves.last_items(2 * period)
  before = seen[0].before
  inner_depth = seen.max_by(move => move.depth)?.depth else 0
  depth = inner_depth.checked_add(1) else panic("each level of nesting took a move")

  spec steps = pattern.end(snapshot(before), rounds.value()).steps - before.steps.value()
  proof loops.runs_to_end(program, pattern, before, rounds.value())
  proof meaning.outgrows_from(program, before, steps, @limit.value())
  proof meaning.after_both(program, meaning.start(), before.steps.value(), steps)
  (stretch, after) = pattern.leap(program, before, rounds, @limit)
  @state = after
  @trail.fold(2 * period, Move { before, leap: stretch, depth }, stretch.round)
  Leap { pattern, rounds, depth, before, after }
}

// Returns the shortest loop that the trail ends in, and the number of moves in its round.
fn Runner.find_loop(self, program: Program) -> (Loop<N>, Size)? {
  proved require @is_true_of(program)
  claim if result is some((found, period)) {
    0 < 2 * period <= @trail.moves.size
      and found.is_true_of(program, @trail.moves[@trail.moves.size - 2 * period].before)
  }

  claim terminates

  var period = 0
  loop {
    decreases trail.max_period - period

    period = try @trail.next_period(period)
    seen = @trail.moves.last_items(2 * period)
    if loops.infer(program, seen[..period], seen[period..], @state.counters) is some(found) {
      return (found, period)
    }
  }
}

fn Runner.step(edit self, program: Program) -> Verdict<N>? {
  proved require @is_true_of(program), @state.line < program.size
  claim @is_true_of(program)
  claim if succeeds and result is some(verdict) {
    verdict is not :undecided(_) and verdict.is_true_of(program, @state, @limit)
  } else {
    @state.line < program.size
  }

  claim if fails { outgrows(program, @limit.value()) }
  claim terminates

  proof meaning.outgrows_from(program, @state, 1, @limit.value())
  exit = @state.next_exit(program)
  @trail.add_step(@state, exit)
  @state.step(program, @limit)
  if @state.has_stopped(program) { :stops(exit) } else { none }
}
