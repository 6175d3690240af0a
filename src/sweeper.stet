// Settles the candidates that are short and have small numbers, many at a time, and leaves the rest
// to a TreeSearch.
//
// Every verdict is the one that the runner would give. Each of its leaps shortens its trail, so it
// takes fewer leaps than single steps, and gets through half its budget in steps at the very least.
// While numbers have 16 bits, no leap can overflow either. So within that horizon, a run that stops
// is one that the runner sees stop, and any state is one that it gets to. That's only tested.
//
// What's proved is that every verdict is true, and that no work is lost or done twice: each method
// says how it changes the share of any `other` program, as src/ledger.stet defines it.
part bit_sets, proofs/sweeper

import big { Integer }
import masks
import ./batch { Batch }
import ./candidates { Candidate, Space }
import ./ledger { Entry, share, tree_share }
import ./machine { Count, Program, counter_count }
import ./meaning { after, start }
import ./order { Order }
import ./packed { Run, Waiting, max_packed_lines }
import ./plan { Plan }
import ./sieve
import ./tally { Tally }
import ./tree_search { Parent, TreeSearch }

// A run that outlasts one stage goes on to the next, and after the last, to the TreeSearch.
data Stage { steps: u16, is_watched: Bool = false }

// The sizes are tuned for speed, and no verdict should depend on them. A lane that has stopped is
// idle until its stage ends, so the first stages are short. Watching makes each step slower, so
// it's only done where it settles many runs. The fractions below were counted in `hunt 7`.
const stages = [
  // Over half of all runs stop this soon. Watching them too saves no time.
  Stage { steps: 16 },
  // Over half of the rest are in a short cycle. The watch needn't count moves here, as there are
  // no more steps than `trail.max_period`.
  Stage { steps: 48, is_watched: true },
  // A cycle has to fit in one stage to be seen, and a third of these runs are in a longer one.
  Stage { steps: 176, is_watched: true },
  // This spares a few runs the fences. From here on, watching costs more than it saves.
  Stage { steps: 128 },
  // Nearly half of the runs that no quick fence holds stop here, and are spared the runner.
  Stage { steps: 1024 },
]

// Few of the runs that get this far will stop, so the quick fences are tried first.
const fenced_stage = 4

// How a run comes out of a stage.
type Progress = stopped | cycled | going

pub type Sweeper {
  horizon: Count,
  pub readonly tree: TreeSearch,
  program: Candidate = [],  // This is room to unpack one.
  unsifted: List<Waiting> = [],
  queues: [List<Run>; stages.size] = [[]; stages.size],
}
  // No number outgrows 16 bits within the horizon, and no stage takes a run past it.
  claim @horizon * @tree.plan.space.gain <= packed.max_number
  claim @horizon == 0 or @tree.plan.space.length <= max_packed_lines
  claim every waiting in @unsifted { waiting.is_in(@tree.plan.space) }
  claim every stage in 0..stages.size {
    every run in @queues[stage] {
      is_ready(run, @tree.plan.space, @horizon - stages[stage].steps)
    }
  }

pub fn Sweeper.new(plan: Plan, order: Order) -> Sweeper {
  claim result.tree.plan == plan
  claim every other: Candidate { result.share(other) == 0 }

  fits = plan.space.length <= max_packed_lines
  horizon = if fits { min(plan.budget / 2, packed.max_number / plan.space.gain) } else { 0 }
  Sweeper { horizon, tree: TreeSearch.new(plan, order) }
}

pub inline fn Sweeper.space(self) -> Space { @tree.plan.space }

// Adds all the candidates that descend from this one to the work.
pub fn Sweeper.add(edit self, parent: Parent) {
  proved require parent.is_in(@space())
  claim every other: Candidate {
    if @space().has(other) {
      @share(other) == (old self).share(other) + parent.share(@space(), other)
    }
  }

  :narrow(end) = parent.end else return @tree.search(parent)
  if end.steps > @horizon { return @tree.search(parent) }
  prove every counter in 0..counter_count {
    end.counters[counter] <= packed.max_number
      and after(parent.program, start(), end.steps - 1).counters[counter] <= packed.max_number
  } by {
    meaning.grows_slowly(parent.program, @space().gain, end.steps - 1, counter)
  }

  run = Run.new(parent.program, parent.before_stop(end), parent.choices)
  proof packed.takes_next_exit(run, @space().gain)
  @extend(run)
}

// Does the work, and returns the tallies for each length.
pub fn Sweeper.finish(take self) -> List<Tally> {
  claim tree_search.are_true_for(result, @space())
  claim every other: Candidate {
    if @space().has(other) {
      tree_search.share_tallied(result, other) == (old self).share(other)
    }
  }

  spec all = self
  loop {
    invariant every other: Candidate {
      if @space().has(other) { @share(other) == all.share(other) }
    }

    while @unsifted.size >= sieve.size {
      invariant every other: Candidate {
        if @space().has(other) { @share(other) == all.share(other) }
      }

      @sift(sieve.size)
    }

    if @queues[0].size < batch.size and not @unsifted.is_empty() { @sift(@unsifted.size) }
    @run_batch(@next_stage() else break)
  }

  prove @unsifted.size == 0
  prove every other: Candidate { @queues.sum(runs => runs_share(runs, @space(), other)) == 0 } by {
    prove every runs in @queues { runs_share(runs, @space(), other) == 0 }
  }

  (take @tree).into_tallies()
}

// A full batch is better than a part of one. Later stages make less new work, so they go first.
fn Sweeper.next_stage(self) -> Int? {
  claim if result is some(stage) { 0 <= stage < stages.size and @queues[stage].size > 0 }
  claim if result is none {
    every stage in 0..stages.size { @queues[stage].size == 0 }
  }

  @queues.find_last_where(runs => runs.size >= batch.size)
    else @queues.find_where(runs => not runs.is_empty())
}

// Takes a batch of runs through a stage, and then deals with each by how it came out.
fn Sweeper.run_batch(edit self, stage: Int) {
  require 0 <= stage < stages.size, not @queues[stage].is_empty()
  claim every other: Candidate {
    if @space().has(other) { @share(other) == (old self).share(other) }
  }

  var runs: Batch = [Run {}; batch.size]
  count = min(@queues[stage].size, batch.size)
  left = @queues[stage].size - count
  spec taken = @queues[stage][left..]
  runs[..count].copy_from(@queues[stage][left..])
  @queues[stage].truncate(left)

  (stopping, cycling, going) = stages[stage].advance(edit runs, count, @space(), proof_only(taken))
  @settle(stage, runs, stopping, :stopped)
  @settle(stage, runs, cycling, :cycled)
  @settle(stage, runs, going, :going)
}

// Steps the first `count` runs, which were `taken` from its queue. Returns the lanes that stopped,
// those that cycled, and the rest.
inline fn Stage.advance(
  self,
  edit runs: Batch,
  count: Size,
  space: Space,
  taken: ProofOnly<[Run]>,
) -> (u64, u64, u64) {
  proved require 1 <= count <= batch.size, taken.size == count, space.gain <= packed.max_number
  proved require every k in 0..count {
    runs[k] == taken[k] and runs[k].is_in(space) and batch.has_room(runs[k], space.gain, @steps)
  }

  claim are_all(runs, result.0, :stopped, space)
  claim are_all(runs, result.1, :cycled, space)
  claim are_all(runs, result.2, :going, space)
  claim every other: Candidate {
    runs_share(taken, space, other)
      == lanes_share(runs, result.0, space, other)
        + lanes_share(runs, result.1, space, other)
        + lanes_share(runs, result.2, space, other)
  } by {
    sorts_lanes(taken, runs, [result.0, result.1, result.2], space, other, batch.size)
  }

  (stopped, cycled) = if @is_watched {
    batch.advance_watching(edit runs, u16(space.gain), @steps)
  } else {
    (batch.advance(edit runs, u16(space.gain), @steps), 0)
  }

  prove every k in 0..count {
    has_advanced(space, taken[k], runs[k], has_bit(stopped, k), has_bit(cycled, k))
  }

  sorted_bits(first_bits(count), stopped, cycled)
}

// Deals with the runs in these lanes, which all came out of the stage in the same way.
inline fn Sweeper.settle(edit self, stage: Int, runs: Batch, lanes: u64, progress: Progress) {
  require 0 <= stage < stages.size
  proved require are_all(runs, lanes, progress, @space())
  claim every other: Candidate {
    if @space().has(other) {
      @share(other) == (old self).share(other) + lanes_share(runs, lanes, @space(), other)
    }
  }

  var rest = lanes
  while rest != 0 {
    invariant is_part_of(rest, lanes)
    invariant every other: Candidate {
      if @space().has(other) {
        @share(other) + lanes_share(runs, rest, @space(), other)
          == (old self).share(other) + lanes_share(runs, lanes, @space(), other)
      }
    }

    k = take_lane(edit rest, proof_only(runs), proof_only(@space()))
    match progress {
      :stopped => @count_stop(runs[k])
      :cycled => @count_cycle(stage, runs[k])
      :going => @pass_to(stage + 1, runs[k])
    }
  }
}

// Takes the lowest lane out of a mask.
inline fn take_lane(edit mask: u64, runs: ProofOnly<Batch>, space: ProofOnly<Space>) -> Int {
  require mask != 0
  claim is_without(mask, old mask, result)
  claim every other: Candidate {
    lanes_share(runs, old mask, space, other)
      == lanes_share(runs, mask, space, other) + run_share(runs[result], space, other)
  } by {
    takes_lane(runs, old mask, result, mask, space, other, batch.size)
  }

  take_first_bit(edit mask)
}

inline fn Sweeper.pass_to(edit self, stage: Int, run: Run) {
  proved require run.is_in(@space())
  claim every other: Candidate {
    if @space().has(other) {
      @share(other) == (old self).share(other) + run_share(run, @space(), other)
    }
  }

  if stage == fenced_stage and @dismiss(run) { return }
  if stage == stages.size or run.steps() + stages[stage].steps > @horizon {
    return @hand_over(stage, run)
  }

  @queues[stage].push(run)
}

// The sieve has tried the first grain already.
fn Sweeper.dismiss(edit self, run: Run) -> Bool {
  proved require run.is_in(@space())
  claim every other: Candidate {
    if @space().has(other) {
      @share(other)
        == (old self).share(other) + if result { run_share(run, @space(), other) } else { 0 }
    }
  }

  run.unpack(@space().gain, edit @program)
  @tree.dismiss(@program, run.state(), first_grain: 1)
}

fn Sweeper.hand_over(edit self, stage: Int, run: Run) {
  proved require run.is_in(@space())
  claim every other: Candidate {
    if @space().has(other) {
      @share(other) == (old self).share(other) + run_share(run, @space(), other)
    }
  }

  if stage < fenced_stage and @dismiss(run) { return }
  @tree.take_over(run.program(@space().gain), run.choice_list())
}

// Counts it as endless, unless the runner might use up its budget before it found the loop.
fn Sweeper.count_cycle(edit self, stage: Int, run: Run) {
  require 0 <= stage < stages.size
  proved require run.is_in(@space()), endless_entry(run, @space()).is_true()
  claim every other: Candidate {
    if @space().has(other) {
      @share(other) == (old self).share(other) + run_share(run, @space(), other)
    }
  }

  if batch.found_by(run.steps(), stages[stage].steps) > @tree.plan.budget / 2 {
    return @pass_to(stage + 1, run)
  }

  @tree.add_endless(run.size(), 1, proof_only([endless_entry(run, @space())]))
}

inline fn Sweeper.count_stop(edit self, run: Run) {
  proved require run.is_in(@space()), run.is_waiting()
  claim every other: Candidate {
    if @space().has(other) {
      @share(other) == (old self).share(other) + run_share(run, @space(), other)
    }
  }

  proof packed.stops_next(run, @space().gain)
  proof ledger.splits_share(@space(), run.code(@space().gain), run.next_exit(), run.steps() + 1)
  if @tree.may_lead(run.size(), run.steps() + 1) { @challenge(run) }
  @tree.add_stopping(run.size(), proof_only(run.code(@space().gain)), run.steps() + 1)
  @extend(run)
}

fn Sweeper.challenge(edit self, run: Run) {
  proved require run.is_in(@space()), meaning.stops_after(run.code(@space().gain), run.steps() + 1)
  claim run.steps() + 1 <= @tree.tallies[run.size() - 1].most_steps()
  claim every other: Candidate {
    if @space().has(other) { @share(other) == (old self).share(other) }
  }

  @tree.challenge(run.program(@space().gain), Integer.from_int(run.steps() + 1), run.choice_list())
}

// Starts each extension of a run that's waiting at a stop.
inline fn Sweeper.extend(edit self, run: Run) {
  proved require run.is_in(@space()), run.is_waiting()
  claim every other: Candidate {
    if @space().has(other) {
      @share(other) == (old self).share(other) + Int(choice_of(run, @space(), other) >= 0)
    }
  }

  waiting = Waiting.new(run)
  size = run.size()

  // With no other stop, its redirections are all endless. A branch here would be hard to predict.
  has_no_stop = Int(not waiting.has_other_stop())
  proof {
    if has_no_stop == 1 { lacks_stops(@space(), waiting) }
  }

  spec entries = ruled_out(@space(), waiting, 0, size * has_no_stop)
  proof shares_ruled_out(@space(), waiting, 0, size * has_no_stop)
  @tree.add_endless(size, size * has_no_stop, proof_only(entries))
  @unsifted.push(waiting)
  @unsifted.truncate(@unsifted.size - has_no_stop)

  if size < @space().length { @lengthen(waiting) }
}

fn Sweeper.lengthen(edit self, waiting: Waiting) {
  proved require waiting.is_in(@space()), waiting.run.size() < @space().length
  claim every other: Candidate {
    if @space().has(other) {
      @share(other)
        == (old self).share(other)
          + Int(choice_of(waiting.run, @space(), other) >= waiting.run.size())
    }
  }

  spec size = waiting.run.size()
  for counter in 0..waiting.run.usable_counters() {
    invariant every other: Candidate {
      if @space().has(other) {
        @share(other)
          == (old self).share(other)
            + Int(size <= choice_of(waiting.run, @space(), other) < size + 2 * counter)
      }
    }

    proof shares_by_choice(@space(), waiting, size + 2 * counter)
    proof shares_by_choice(@space(), waiting, size + 2 * counter + 1)
    @pass_to(0, waiting.lengthened(counter, true))
    @pass_to(0, waiting.lengthened(counter, false))
  }
}

// Starts those redirections of the last few waiting runs that the sieve can't rule out.
inline fn Sweeper.sift(edit self, count: Size) {
  require count <= min(@unsifted.size, sieve.size)
  claim @unsifted.size == old @unsifted.size - count
  claim every other: Candidate {
    if @space().has(other) { @share(other) == (old self).share(other) }
  }

  var group = [Waiting {}; sieve.size]
  left = @unsifted.size - count
  spec taken = @unsifted[left..]
  group[..count].copy_from(@unsifted[left..])
  @unsifted.truncate(left)

  sifted = sieve.sift(group)
  var open: u64 = 0
  for index in 0..count {
    invariant every k in 0..64 {
      if has_bit(open, k) {
        k / max_packed_lines < index
          and k % max_packed_lines < group[k / max_packed_lines].run.size()
      }
    }

    invariant every other: Candidate {
      if @space().has(other) {
        (old self).share(other)
          == @share(other)
            + waiting_share(taken[index..], @space(), other)
            + open_share(group, open, @space(), other)
      }
    }

    lines = @rule_out(group[index], sifted[index])
    proof opens_lines(group, open, index, lines, with_byte(open, index, lines), @space())
    open = with_byte(open, index, lines)
  }

  var rest = open
  while rest != 0 {
    invariant is_part_of(rest, open)
    invariant every other: Candidate {
      if @space().has(other) {
        (old self).share(other) == @share(other) + open_share(group, rest, @space(), other)
      }
    }

    spec earlier = rest
    k = take_first_bit(edit rest)
    proof closes_line(group, earlier, k, rest, @space())
    @pass_to(0, group[k / max_packed_lines].redirected(k % max_packed_lines))
  }
}

// Counts the redirections whose bits are clear as endless, and returns the others' bits.
inline fn Sweeper.rule_out(edit self, waiting: Waiting, open: u8) -> u8 {
  proved require waiting.is_in(@space())
  proved require every line in 0..max_packed_lines {
    has_bit(open, line) or sieve.is_hopeless(waiting, line)
  }

  claim every line in 0..max_packed_lines {
    has_bit(result, line) == (has_bit(open, line) and line < waiting.run.size())
  }

  claim every other: Candidate {
    if @space().has(other) {
      @share(other) + Int(has_bit(result, choice_of(waiting.run, @space(), other)))
        == (old self).share(other) + waiting_share([waiting], @space(), other)
    }
  }

  size = waiting.run.size()
  lines = first_of(open, size)
  proof rules_out(@space(), waiting, open, size)
  proof shares_ruled_out(@space(), waiting, open, size)
  @tree.add_endless(
    size,
    size - lines.count_ones(),
    proof_only(ruled_out(@space(), waiting, open, size)),
  )
  lines
}
