// Settles the candidates that are short and have small numbers, many at a time, and leaves the rest
// to a Hunter.
//
// Every verdict is the one that the runner would give. Each of its leaps shortens its trail, so it
// takes fewer leaps than single steps, and gets through half its budget in steps at the very least.
// While numbers have 16 bits, no leap can overflow either. So within that horizon, a run that stops
// is one that the runner sees stop, and any state is one that it gets to.
import masks
import ./batch { Batch }
import ./candidates { Candidate }
import ./findings { Findings }
import ./hunter { Hunter, Parent, Plan }
import ./order { Order }
import ./packed { Run, Waiting, max_lines }
import ./sieve

// A run that outlasts one stage goes on to the next.
data Stage { steps: u16, is_watched: Bool = false }

const stages = [
  Stage { steps: 16 },
  Stage { steps: 48, is_watched: true },
  Stage { steps: 176, is_watched: true },
  Stage { steps: 128 },
  Stage { steps: 1024 },
]

// Few of the runs that get this far will stop, so the quick fences are tried first.
const fenced_stage = 4

pub type Sweeper {
  plan: Plan,
  order: Order,
  horizon: Int,
  hunter: Hunter,
  program: Candidate = [],  // This is room to unpack one.
  unsifted: List<Waiting> = [],
  queues: [List<Run>; stages.size] = [[]; stages.size],
}

pub fn Sweeper.new(plan: Plan, order: Order) -> Sweeper {
  fits = plan.space.length <= max_lines
  horizon = if fits { min(plan.budget / 2, packed.max_number / plan.space.gain) } else { 0 }
  Sweeper { plan, order, horizon, hunter: Hunter.new(plan, order) }
}

// Adds all the candidates that descend from this one to the work.
pub fn Sweeper.add(edit self, parent: Parent) {
  if parent.end.steps > @horizon { return @hunter.search(parent) }
  @extend(Run.new(parent.program, parent.before_stop(), parent.choices))
}

// Does the work, and returns the findings for each length.
pub fn Sweeper.finish(take self) -> List<Findings> {
  loop {
    while @unsifted.size >= sieve.size { @sift(sieve.size) }
    if @queues[0].size < batch.size and not @unsifted.is_empty() { @sift(@unsifted.size) }
    @run_batch(@next_stage() else break)
  }

  take @hunter.found
}

// A full batch is better than a part of one. Later stages make less new work, so they go first.
fn Sweeper.next_stage(self) -> Int? {
  @queues.find_last_where(runs => runs.size >= batch.size)
    else @queues.find_where(runs => not runs.is_empty())
}

fn Sweeper.run_batch(edit self, stage: Int) {
  var runs: Batch = [Run {}; batch.size]
  count = min(@queues[stage].size, batch.size)
  left = @queues[stage].size - count
  runs[..count].copy_from(@queues[stage][left..])
  @queues[stage].truncate(left)

  used = u64.max_value() >> (batch.size - count)
  (gain, steps) = (u16(@plan.space.gain), stages[stage].steps)
  (stopped, cycled) = if stages[stage].is_watched {
    batch.advance_watching(edit runs, gain, steps)
  } else {
    (batch.advance(edit runs, gain, steps), 0)
  }

  each_bit(used & stopped, k => @stop(runs[k]))
  each_bit(used & cycled, k => @cycle(stage, runs[k]))
  each_bit(used & ~(stopped | cycled), k => @pass_to(stage + 1, runs[k]))
}

inline fn each_bit(mask: u64, visit: fn(Int)) {
  var left = mask
  while left != 0 {
    visit(masks.first_set_bit(left))
    left = masks.clear_first_set_bit(left)
  }
}

inline fn Sweeper.pass_to(edit self, stage: Int, run: Run) {
  if stage == fenced_stage and @dismiss(run) { return }
  if stage == stages.size or run.steps() + stages[stage].steps > @horizon {
    return @hand_over(stage, run)
  }

  @queues[stage].push(run)
}

// The sieve has tried the first grain already.
fn Sweeper.dismiss(edit self, run: Run) -> Bool {
  run.unpack(@plan.space.gain, edit @program)
  @hunter.dismiss(@program, run.state(), first_grain: 1)
}

fn Sweeper.hand_over(edit self, stage: Int, run: Run) {
  if stage < fenced_stage and @dismiss(run) { return }
  @hunter.take_over(run.program(@plan.space.gain), run.choice_list())
}

fn Sweeper.cycle(edit self, stage: Int, run: Run) {
  if batch.found_by(run.steps(), stages[stage].steps) > @plan.budget / 2 {
    return @pass_to(stage + 1, run)
  }

  @hunter.found[run.size() - 1].endless += 1
}

inline fn Sweeper.stop(edit self, run: Run) {
  edit found = @hunter.found[run.size() - 1]
  found.stopping += 1
  if run.steps() + 1 >= found.most_steps { @challenge(run) }
  @extend(run)
}

fn Sweeper.challenge(edit self, run: Run) {
  rank = @order.rank(run.choice_list())
  @hunter.found[run.size() - 1].challenge(run.program(@plan.space.gain), run.steps() + 1, rank)
}

// Starts each extension of a run that's waiting at a stop.
inline fn Sweeper.extend(edit self, run: Run) {
  waiting = Waiting.new(run)
  size = run.size()

  // With no other stop, its redirections are all endless. A branch here would be hard to predict.
  has_no_stop = Int(not waiting.has_other_stop())
  @hunter.found[size - 1].endless += size * has_no_stop
  @unsifted.push(waiting)
  @unsifted.truncate(@unsifted.size - has_no_stop)

  if size < @plan.space.length { @lengthen(waiting) }
}

fn Sweeper.lengthen(edit self, waiting: Waiting) {
  for counter in 0..waiting.run.usable_counters() {
    @pass_to(0, waiting.lengthened(counter, true))
    @pass_to(0, waiting.lengthened(counter, false))
  }
}

// Starts those redirections of the last few waiting runs that the sieve can't rule out.
inline fn Sweeper.sift(edit self, count: Size) {
  var group = [Waiting {}; sieve.size]
  left = @unsifted.size - count
  group[..count].copy_from(@unsifted[left..])
  @unsifted.truncate(left)

  sifted = sieve.sift(group)
  var open: u64 = 0
  for index in 0..count {
    size = group[index].run.size()
    lines = u64(sifted[index]) & ((u64(1) << size) - 1)
    @hunter.found[size - 1].endless += size - lines.count_ones()
    open |= lines << (max_lines * index)
  }

  each_bit(open, k => @pass_to(0, group[k / max_lines].redirected(k % max_lines)))
}
