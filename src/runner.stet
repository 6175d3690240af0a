// Runs a program, and leaps over each loop that it can summarize.
import ./checked { TooLarge }
import ./fence { Fence, grains }
import ./loops { Loop, Pattern }
import ./machine { Count, Exit, Program, State }
import ./meaning { is_reached, never_stops, outgrows, snapshot }
import ./summary
import ./trail { Move, Trail }

// Few runs last this many moves, and most of those that do can be fenced in.
const early_moves = 100

// Why a program can never stop.
pub type Proof = no_stop | endless_loop(Pattern) | fenced(Fence)

pub type Limit = budget | number_size
pub type Verdict = stops(Exit) | endless(Proof) | undecided(Limit)

// The verdict is right about a run that has got to this state.
pub spec fn Verdict.is_true_of(self, program: Program, state: State) -> Bool {
  match self {
    :stops(exit) => state.line >= program.size and meaning.stops_at(program, exit, state.steps)
    :endless(reason) => never_stops(program, meaning.start())
      and if reason is :endless_loop(pattern) { pattern.holds(program) }
    :undecided(:budget) => state.line < program.size
    :undecided(:number_size) => state.line < program.size and outgrows(program, Int.max_value())
  }
}

// The state is the last one that the run reached. A move is one step or one leap.
pub data Outcome { verdict: Verdict, state: State, moves: Count }

pub data Leap { pattern: Pattern, rounds: Int, depth: Count, before: State, after: State }

// Its pattern holds, and that many rounds of it lead from one state of the run to the other.
pub spec fn Leap.is_true_of(self, program: Program) -> Bool {
  is_reached(program, @before)
    and is_reached(program, @after)
    and @pattern.holds(program)
    and @pattern.can_leap(@before, @rounds)
    and snapshot(@after) == @pattern.end(snapshot(@before), @rounds)
}

pub fn Leap.steps(self) -> Int { @after.steps - @before.steps }

// One runner can be used for many programs, which saves allocating a trail for each.
pub type Runner {
  pub readonly state: State = State {},
  moves: Count = 0,
  trail: Trail = Trail.new(),
}

pub spec fn Runner.is_true_of(self, program: Program) -> Bool {
  is_reached(program, @state) and @trail.is_true_of(program)
}

pub spec fn Runner.has_kept_to(self, budget: Int, verdict: Verdict) -> Bool {
  @moves <= budget and if verdict == :undecided(:budget) { @moves == budget }
}

pub fn Runner.new() -> Runner { Runner {} }

// Runs the program from its start, for at most `budget` moves.
pub fn Runner.run(edit self, program: Program, budget: Count, on_leap: fn(Leap)) -> Outcome {
  require 1 <= program.size <= machine.max_lines
  claim is_reached(program, result.state)
  claim result.verdict.is_true_of(program, result.state)

  // It keeps to its budget, and only blames the budget when that's used up.
  claim result.moves <= budget
  claim if result.verdict == :undecided(:budget) { result.moves == budget }

  @restart()
  verdict = if can_stop(program) { @decide(program, budget, on_leap) } else { :endless(:no_stop) }

  Outcome { verdict, state: @state, moves: @moves }
}

pub fn Runner.restart(edit self) {
  @state = State {}
  @moves = 0
  @trail.clear()
}

pub fn can_stop(program: Program) -> Bool {
  claim if not result and program.size > 0 { never_stops(program, meaning.start()) } by {
    // The prover finds this induction by itself, but only after a long search.
    meaning.endless_without_stop(program)
  }

  program.any(instruction => instruction.targets().any(line => line >= program.size))
}

fn Runner.decide(edit self, program: Program, budget: Count, on_leap: fn(Leap)) -> Verdict {
  proved require @is_true_of(program), @state.line < program.size, @moves == 0
  claim @is_true_of(program)
  claim result.is_true_of(program, @state)
  claim @has_kept_to(budget, result)

  early = @run_and_fence(program, min(budget, early_moves), on_leap)
  if early != :undecided(:budget) or budget <= early_moves { return early }
  @run_and_fence(program, budget, on_leap)
}

fn Runner.run_and_fence(edit self, program: Program, moves: Count, on_leap: fn(Leap)) -> Verdict {
  proved require @is_true_of(program), @state.line < program.size
  claim @is_true_of(program)
  claim result.is_true_of(program, @state)
  claim if old @moves <= moves { @has_kept_to(moves, result) }

  verdict = @run_until(program, moves, on_leap)
  if verdict is not :undecided(_) { return verdict }
  for grain in grains {
    if Fence.around(program, @state, grain) is some(found) {
      proof meaning.endless_from_start(program, @state)
      return :endless(:fenced(found))
    }
  }

  verdict
}

// Goes on until the run is settled or has made that many moves in all. It tries no fence.
pub fn Runner.run_until(edit self, program: Program, moves: Count, on_leap: fn(Leap)) -> Verdict {
  proved require @is_true_of(program), @state.line < program.size
  claim @is_true_of(program)
  claim result.is_true_of(program, @state)
  claim if old @moves <= moves { @has_kept_to(moves, result) }

  // Every move is counted, so the budget limits the work and not just the count.
  claim Runner.move.calls.size == @moves - old @moves

  while @moves < moves {
    @moves += 1
    verdict = @move(program, on_leap) catch TooLarge {} { return :undecided(:number_size) }
    if verdict is some(reached) { return reached }
  }

  :undecided(:budget)
}

// Takes a leap if the trail ends in a loop, and otherwise a step. Returns a verdict if that settles
// the run.
fn Runner.move(edit self, program: Program, on_leap: fn(Leap)) -> Verdict? {
  proved require @is_true_of(program), @state.line < program.size
  claim @is_true_of(program)
  claim if succeeds and result is some(verdict) {
    verdict is not :undecided(_) and verdict.is_true_of(program, @state)
  } else {
    @state.line < program.size
  }

  claim if fails { outgrows(program, Int.max_value()) }

  (found, period) = @find_loop(program) else return @step(program)
  :limited(rounds) = found.rounds else {
    proof meaning.endless_from_start(program, @trail.moves[@trail.moves.size - 2 * period].before)
    return :endless(:endless_loop(found.pattern))
  }

  on_leap(@leap(proof_only(program), found.pattern, rounds, period))
  none
}

// The leap starts from the first of the two rounds that were seen, so that it replaces the whole
// loop.
fn Runner.leap(
  edit self,
  program: ProofOnly<Program>,
  pattern: Pattern,
  rounds: Int,
  period: Size,
) -> Leap {
  proved require @is_true_of(program), 0 < 2 * period <= @trail.moves.size, pattern.holds(program)
  proved require pattern.can_leap(@trail.moves[@trail.moves.size - 2 * period].before, rounds)
  claim terminates
  claim @is_true_of(program)
  claim if succeeds {
    result.is_true_of(program) and @state == result.after and @state.line < program.size
  } else {
    @state == old @state and outgrows(program, Int.max_value())
  }

  seen = @trail.moves.last_items(2 * period)
  before = seen[0].before
  inner_depth = seen.max_by(move => move.depth)?.depth else 0
  depth = inner_depth.checked_add(1) else panic("each level of nesting took a move")

  spec steps = pattern.end(snapshot(before), rounds).steps - before.steps
  proof loops.runs_to_end(program, pattern, before, rounds)
  proof meaning.outgrows_from(program, before, steps, Int.max_value())
  proof meaning.after_both(program, meaning.start(), before.steps, steps)
  (stretch, after) = pattern.leap(program, before, rounds, Int.max_value())
  @state = after
  @trail.fold(2 * period, Move { before, leap: stretch, depth }, stretch.round)
  Leap { pattern, rounds, depth, before, after }
}

// Returns the shortest loop that the trail ends in, and the number of moves in its round.
fn Runner.find_loop(self, program: Program) -> (Loop, Size)? {
  proved require @is_true_of(program)
  claim if result is some((found, period)) {
    0 < 2 * period <= @trail.moves.size
      and found.is_true_of(program, @trail.moves[@trail.moves.size - 2 * period].before)
  }

  claim terminates

  var period = 0
  loop {
    decreases trail.max_period - period

    period = try @trail.next_period(period)
    seen = @trail.moves.last_items(2 * period)
    if loops.infer(program, seen[..period], seen[period..], @state.counters) is some(found) {
      return (found, period)
    }
  }
}

fn Runner.step(edit self, program: Program) -> Verdict? {
  proved require @is_true_of(program), @state.line < program.size
  claim @is_true_of(program)
  claim if succeeds and result is some(verdict) {
    verdict is not :undecided(_) and verdict.is_true_of(program, @state)
  } else {
    @state.line < program.size
  }

  claim if fails { outgrows(program, Int.max_value()) }
  claim terminates

  proof meaning.outgrows_from(program, @state, 1, Int.max_value())
  exit = @state.next_exit(program)
  @trail.add_step(@state, exit)
  @state.step(program, Int.max_value())
  if @state.has_stopped(program) { :stops(exit) } else { none }
}
