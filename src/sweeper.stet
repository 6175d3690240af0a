// Settles the candidates that are short and have small numbers, many at a time, and leaves the rest
// to a Hunter.
//
// Every verdict is the one that the runner would give. Each of its leaps shortens its trail, so it
// takes fewer leaps than single steps, and gets through half its budget in steps at the very least.
// While numbers have 16 bits, no leap can overflow either. So within that horizon, a run that stops
// is one that the runner sees stop, and any state is one that it gets to.
part proofs/sweeper

import masks
import ./batch { Batch }
import ./candidates { Candidate, Space }
import ./findings { Findings }
import ./hunter { Hunter, Parent, Plan }
import ./ledger { Entry }
import ./machine { Count }
import ./meaning
import ./order { Order }
import ./packed { Run, Waiting, max_lines }
import ./sieve

// A run that outlasts one stage goes on to the next.
data Stage { steps: u16, is_watched: Bool = false }

const stages = [
  Stage { steps: 16 },
  Stage { steps: 48, is_watched: true },
  Stage { steps: 176, is_watched: true },
  Stage { steps: 128 },
  Stage { steps: 1024 },
]

// Few of the runs that get this far will stop, so the quick fences are tried first.
const fenced_stage = 4

pub type Sweeper {
  horizon: Count,
  pub readonly hunter: Hunter,
  program: Candidate = [],  // This is room to unpack one.
  unsifted: List<Waiting> = [],
  queues: [List<Run>; stages.size] = [[]; stages.size],
}
  // No number outgrows 16 bits within the horizon, and no stage takes a run past it.
  claim @horizon * @hunter.plan.space.gain <= packed.max_number
  claim @horizon == 0 or @hunter.plan.space.length <= max_lines
  claim every waiting in @unsifted { waiting.is_in(@hunter.plan.space) }
  claim every stage in 0..stages.size {
    every run in @queues[stage] {
      is_ready(run, @hunter.plan.space, @horizon - stages[stage].steps)
    }
  }

pub fn Sweeper.new(plan: Plan, order: Order) -> Sweeper {
  claim result.hunter.plan == plan

  fits = plan.space.length <= max_lines
  horizon = if fits { min(plan.budget / 2, packed.max_number / plan.space.gain) } else { 0 }
  Sweeper { horizon, hunter: Hunter.new(plan, order) }
}

pub inline fn Sweeper.space(self) -> Space { @hunter.plan.space }

// Adds all the candidates that descend from this one to the work.
pub fn Sweeper.add(edit self, parent: Parent) {
  proved require parent.is_in(@space())

  if parent.end.steps > @horizon { return @hunter.search(parent) }
  run = Run.new(parent.program, parent.before_stop(), parent.choices)
  proof packed.takes_next_exit(run, @space().gain)
  @extend(run)
}

// Does the work, and returns the findings for each length.
pub fn Sweeper.finish(take self) -> List<Findings> {
  claim hunter.are_true_for(result, @space())

  loop {
    while @unsifted.size >= sieve.size { @sift(sieve.size) }
    if @queues[0].size < batch.size and not @unsifted.is_empty() { @sift(@unsifted.size) }
    @run_batch(@next_stage() else break)
  }

  (take @hunter).into_found()
}

// A full batch is better than a part of one. Later stages make less new work, so they go first.
fn Sweeper.next_stage(self) -> Int? {
  @queues.find_last_where(runs => runs.size >= batch.size)
    else @queues.find_where(runs => not runs.is_empty())
}

fn Sweeper.run_batch(edit self, stage: Int) {
  var runs: Batch = [Run {}; batch.size]
  count = min(@queues[stage].size, batch.size)
  left = @queues[stage].size - count
  runs[..count].copy_from(@queues[stage][left..])
  prove every k in 0..count { runs[k] == @queues[stage][left + k] }
  @queues[stage].truncate(left)

  used = first_bits(count)
  (gain, steps) = (u16(@space().gain), stages[stage].steps)
  spec before = runs
  (stopped, cycled) = if stages[stage].is_watched {
    batch.advance_watching(edit runs, gain, steps)
  } else {
    (batch.advance(edit runs, gain, steps), 0)
  }

  prove every k in 0..count {
    has_advanced(@space(), before[k], runs[k], has_bit(stopped, k), has_bit(cycled, k))
  } by {
    prove is_ready(before[k], @space(), @horizon - steps)
    prove batch.has_room(before[k], @space().gain, steps)
  }

  (stopping, cycling, going) = sorted_bits(used, stopped, cycled)
  for k in bits_of(stopping) {
    invariant is_part_of(_rest.left, stopping)

    @stop(runs[k])
  }

  for k in bits_of(cycling) {
    invariant is_part_of(_rest.left, cycling)

    @cycle(stage, runs[k])
  }

  for k in bits_of(going) {
    invariant is_part_of(_rest.left, going)

    @pass_to(stage + 1, runs[k])
  }
}

inline fn first_bits(count: Size) -> u64 {
  require 1 <= count <= 64
  claim every k in 0..64 { has_bit(result, k) == (k < count) } by { cases count }

  u64.max_value() >> (64 - count)
}

// Returns the lanes in use that stopped, those that cycled, and the rest.
inline fn sorted_bits(used: u64, stopped: u64, cycled: u64) -> (u64, u64, u64) {
  claim every k in 0..64 {
    (is_used, has_stopped, has_cycled) = (has_bit(used, k), has_bit(stopped, k), has_bit(cycled, k))
    has_bit(result.0, k) == (is_used and has_stopped)
      and has_bit(result.1, k) == (is_used and has_cycled)
      and has_bit(result.2, k) == (is_used and not has_stopped and not has_cycled)
  } by {
    cases k
  }

  (used & stopped, used & cycled, used & ~(stopped | cycled))
}

// The positions of a mask's bits, from the lowest up.
data Bits { left: u64 }

inline fn bits_of(mask: u64) -> Bits { Bits { left: mask } }

Bits is Iterator {
  inline fn next(edit self) -> Int? {
    if @left == 0 { return none }
    position = masks.first_set_bit(@left)
    @left = masks.clear_first_set_bit(@left)
    position
  }
}

inline fn Sweeper.pass_to(edit self, stage: Int, run: Run) {
  proved require run.is_in(@space())

  if stage == fenced_stage and @dismiss(run) { return }
  if stage == stages.size or run.steps() + stages[stage].steps > @horizon {
    return @hand_over(stage, run)
  }

  @queues[stage].push(run)
}

// The sieve has tried the first grain already.
fn Sweeper.dismiss(edit self, run: Run) -> Bool {
  proved require run.is_in(@space())

  run.unpack(@space().gain, edit @program)
  @hunter.dismiss(@program, run.state(), first_grain: 1)
}

fn Sweeper.hand_over(edit self, stage: Int, run: Run) {
  proved require run.is_in(@space())

  if stage < fenced_stage and @dismiss(run) { return }
  @hunter.take_over(run.program(@space().gain), run.choice_list())
}

fn Sweeper.cycle(edit self, stage: Int, run: Run) {
  proved require run.is_in(@space()), endless_entry(run, @space()).is_true()

  if batch.found_by(run.steps(), stages[stage].steps) > @hunter.plan.budget / 2 {
    return @pass_to(stage + 1, run)
  }

  @hunter.add_endless(run.size(), 1, proof_only([endless_entry(run, @space())]))
}

inline fn Sweeper.stop(edit self, run: Run) {
  proved require run.is_in(@space()), run.is_waiting()

  proof packed.stops_next(run, @space().gain)
  if @hunter.may_lead(run.size(), run.steps() + 1) { @challenge(run) }
  @hunter.add_stopping(run.size(), proof_only(run.code(@space().gain)), run.steps() + 1)
  @extend(run)
}

fn Sweeper.challenge(edit self, run: Run) {
  proved require run.is_in(@space()), meaning.stops_after(run.code(@space().gain), run.steps() + 1)
  claim run.steps() + 1 <= @hunter.found[run.size() - 1].most_steps

  @hunter.challenge(run.program(@space().gain), run.steps() + 1, run.choice_list())
}

// Starts each extension of a run that's waiting at a stop.
inline fn Sweeper.extend(edit self, run: Run) {
  proved require run.is_in(@space()), run.is_waiting()

  waiting = Waiting.new(run)
  size = run.size()

  // With no other stop, its redirections are all endless. A branch here would be hard to predict.
  has_no_stop = Int(not waiting.has_other_stop())
  proof {
    if has_no_stop == 1 { lacks_stops(@space(), waiting) }
  }

  spec entries = ruled_out(@space(), waiting, 0, size * has_no_stop)
  @hunter.add_endless(size, size * has_no_stop, proof_only(entries))
  @unsifted.push(waiting)
  @unsifted.truncate(@unsifted.size - has_no_stop)

  if size < @space().length { @lengthen(waiting) }
}

fn Sweeper.lengthen(edit self, waiting: Waiting) {
  proved require waiting.is_in(@space()), waiting.run.size() < @space().length

  for counter in 0..waiting.run.usable_counters() {
    @pass_to(0, waiting.lengthened(counter, true))
    @pass_to(0, waiting.lengthened(counter, false))
  }
}

// Starts those redirections of the last few waiting runs that the sieve can't rule out.
inline fn Sweeper.sift(edit self, count: Size) {
  var group = [Waiting {}; sieve.size]
  left = @unsifted.size - count
  group[..count].copy_from(@unsifted[left..])
  prove every index in 0..count { group[index] == @unsifted[left + index] }
  @unsifted.truncate(left)

  var open = sieve.sift(group)
  spec sifted = open
  for index in 0..sieve.size {
    invariant every later in index..sieve.size { open[later] == sifted[later] }
    invariant every done in 0..index {
      every line in 0..max_lines {
        if has_bit(open[done], line) { done < count and line < group[done].run.size() }
      }
    }

    open[index] = if index < count { @rule_out(group[index], open[index]) } else { 0 }
  }

  all = joined(open)
  for k in bits_of(all) {
    invariant is_part_of(_rest.left, all)

    @pass_to(0, group[k / max_lines].redirected(k % max_lines))
  }
}

// Counts the redirections whose bits are clear as endless, and returns the others' bits.
inline fn Sweeper.rule_out(edit self, waiting: Waiting, open: u8) -> u8 {
  proved require waiting.is_in(@space())
  proved require every line in 0..max_lines {
    has_bit(open, line) or sieve.is_hopeless(waiting, line)
  }

  claim every line in 0..max_lines {
    has_bit(result, line) == (has_bit(open, line) and line < waiting.run.size())
  }

  size = waiting.run.size()
  lines = first_of(open, size)
  proof rules_out(@space(), waiting, open, size)
  @hunter.add_endless(
    size,
    size - lines.count_ones(),
    proof_only(ruled_out(@space(), waiting, open, size)),
  )
  lines
}

inline fn first_of(bits: u8, count: Size) -> u8 {
  require count <= 8
  claim every k in 0..8 { has_bit(result, k) == (has_bit(bits, k) and k < count) }
  claim result.count_ones() == ones_below(bits, count) by {
    cases count
    unfold ones_below(bits, count) 9
  }

  bits & u8((1 << count) - 1)
}

inline fn joined(bytes: [u8; 4]) -> u64 {
  claim every k in 0..64 {
    has_bit(result, k) == (k < 32 and has_bit(bytes[k / 8], k % 8))
  } by {
    cases k
  }

  [a, b, c, d] = bytes
  u64(a) | (u64(b) << 8) | (u64(c) << 16) | (u64(d) << 24)
}
