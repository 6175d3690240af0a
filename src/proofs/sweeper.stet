// Why the sweeper's verdicts are true, and why it loses no work and does none twice.
part of sweeper

spec fn is_ready(run: Run, space: Space, most_steps: Int) -> Bool {
  run.is_in(space) and run.steps() <= most_steps
}

spec fn is_part_of(part: u64, mask: u64) -> Bool {
  every k in 0..64 {
    if has_bit(part, k) { has_bit(mask, k) }
  }
}

spec fn endless_entry(run: Run, space: Space) -> Entry {
  Entry { candidate: run.code(space.gain), fate: :endless }
}

// What a batch tells of one of its runs.
spec fn has_advanced(
  space: Space,
  before: Run,
  run: Run,
  has_stopped: Bool,
  has_cycled: Bool,
) -> Bool {
  run.is_in(space)
    and run.code(space.gain) == before.code(space.gain)
    and (if has_stopped { run.is_waiting() and not has_cycled })
    and if has_cycled { endless_entry(run, space).is_true() }
}

// The run in each of these lanes has come out of its stage in this way.
spec fn are_all(runs: Batch, lanes: u64, progress: Progress, space: Space) -> Bool {
  every k in 0..batch.size {
    if has_bit(lanes, k) {
      runs[k].is_in(space) and match progress {
        :stopped => runs[k].is_waiting()
        :cycled => endless_entry(runs[k], space).is_true()
        :going => true
      }
    }
  }
}

spec fn ones_below(bits: u8, end: Int) -> Int {
  claim if bits == 0 { result == 0 }

  if end <= 0 { 0 } else { ones_below(bits, end - 1) + Int(has_bit(bits, end - 1)) }
}

spec fn redirection(space: Space, waiting: Waiting, line: Int) -> Entry {
  candidate = space.extension(waiting.run.code(space.gain), waiting.run.next_exit(), line)
  Entry { candidate, fate: :endless }
}

// The entries for the redirections to the lines below `end` whose bits are clear.
spec fn ruled_out(space: Space, waiting: Waiting, open: u8, end: Int) -> [Entry] {
  claim result.size == max(end, 0) - ones_below(open, end)

  if end <= 0 { return [] }
  earlier = ruled_out(space, waiting, open, end - 1)
  if has_bit(open, end - 1) { earlier } else { earlier + [redirection(space, waiting, end - 1)] }
}

proof fn rules_out(space: Space, waiting: Waiting, open: u8, end: Int) {
  require waiting.is_in(space), 0 <= end <= waiting.run.size()
  require every line in 0..end {
    has_bit(open, line) or redirection(space, waiting, line).is_true()
  }

  claim every entry in ruled_out(space, waiting, open, end) {
    entry.fate == :endless and entry.is_true_for(waiting.run.size(), space.gain)
  }

  decreases end

  if end > 0 {
    rules_out(space, waiting, open, end - 1)
    packed.takes_next_exit(waiting.run, space.gain)
    candidates.extension_is_candidate(
      space,
      waiting.run.code(space.gain),
      waiting.run.next_exit(),
      end - 1,
    )
  }
}

proof fn lacks_stops(space: Space, waiting: Waiting) {
  require waiting.is_in(space), not waiting.has_other_stop()
  claim every entry in ruled_out(space, waiting, 0, waiting.run.size()) {
    entry.fate == :endless and entry.is_true_for(waiting.run.size(), space.gain)
  }

  prove every line in 0..waiting.run.size() { redirection(space, waiting, line).is_true() } by {
    packed.has_no_stop_left(space, waiting, line)
  }

  rules_out(space, waiting, 0, waiting.run.size())
}

spec fn choice_of(run: Run, space: Space, other: Program) -> Int {
  space.choice_of(run.code(space.gain), run.next_exit(), other)
}

spec fn run_share(run: Run, space: Space, other: Program) -> Int {
  tree_share(run.code(space.gain), other)
}

spec fn runs_share(runs: [Run], space: Space, other: Program) -> Int {
  runs.sum(run => run_share(run, space, other))
}

// Only the redirections of an unsifted run are still to come.
spec fn waiting_share(unsifted: [Waiting], space: Space, other: Program) -> Int {
  unsifted.count(waiting => 0 <= choice_of(waiting.run, space, other) < waiting.run.size())
}

// The share of what it has judged, and of all that it has yet to.
pub spec fn Sweeper.share(self, other: Program) -> Int {
  @tree.share(other)
    + waiting_share(@unsifted, @space(), other)
    + @queues.sum(runs => runs_share(runs, @space(), other))
}

proof fn shares_by_choice(space: Space, waiting: Waiting, choice: Int) {
  require waiting.is_in(space), 0 <= choice < space.choice_count(waiting.run.code(space.gain))
  claim every other: Candidate {
    tree_share(redirection(space, waiting, choice).candidate, other)
      == Int(choice_of(waiting.run, space, other) == choice)
  }

  packed.takes_next_exit(waiting.run, space.gain)
  ledger.shares_by_choice(space, waiting.run.code(space.gain), waiting.run.next_exit(), choice)
}

proof fn shares_ruled_out(space: Space, waiting: Waiting, open: u8, end: Int) {
  require waiting.is_in(space), 0 <= end <= waiting.run.size()
  claim every other: Candidate {
    choice = choice_of(waiting.run, space, other)
    share(ruled_out(space, waiting, open, end), other)
      == Int(0 <= choice < end and not has_bit(open, choice))
  }

  decreases end

  if end > 0 {
    shares_ruled_out(space, waiting, open, end - 1)
    shares_by_choice(space, waiting, end - 1)
  }
}

// The mask has lost just this bit.
spec fn is_without(mask: u64, before: u64, position: Int) -> Bool {
  has_bit(before, position)
    and every k in 0..64 { has_bit(mask, k) == (has_bit(before, k) and k != position) }
}

// The share of the lanes below `end` whose bits are set.
spec fn lanes_below(runs: Batch, mask: u64, space: Space, other: Program, end: Int) -> Int {
  opaque

  claim if mask == 0 { result == 0 }

  if not 0 < end <= batch.size { return 0 }
  lanes_below(runs, mask, space, other, end - 1)
    + if has_bit(mask, end - 1) { run_share(runs[end - 1], space, other) } else { 0 }
}

spec fn lanes_share(runs: Batch, mask: u64, space: Space, other: Program) -> Int {
  lanes_below(runs, mask, space, other, batch.size)
}

proof fn takes_lane(
  runs: Batch,
  before: u64,
  k: Int,
  mask: u64,
  space: Space,
  other: Program,
  end: Int,
) {
  require is_without(mask, before, k), 0 <= end <= batch.size
  claim lanes_below(runs, before, space, other, end)
    == lanes_below(runs, mask, space, other, end)
      + if k < end { run_share(runs[k], space, other) } else { 0 }
  decreases end

  if end > 0 { takes_lane(runs, before, k, mask, space, other, end - 1) }
}

// Each run that was taken from a queue is in just one of the masks.
proof fn sorts_lanes(
  taken: [Run],
  runs: Batch,
  sorts: [u64; 3],
  space: Space,
  other: Program,
  end: Int,
) {
  require taken.size <= batch.size, 0 <= end <= batch.size
  require every k in 0..taken.size { runs[k].code(space.gain) == taken[k].code(space.gain) }
  require every k in 0..batch.size {
    Int(has_bit(sorts[0], k)) + Int(has_bit(sorts[1], k)) + Int(has_bit(sorts[2], k))
      == Int(k < taken.size)
  }

  claim runs_share(taken[..min(end, taken.size)], space, other)
    == lanes_below(runs, sorts[0], space, other, end)
      + lanes_below(runs, sorts[1], space, other, end)
      + lanes_below(runs, sorts[2], space, other, end)
  decreases end

  if end > 0 { sorts_lanes(taken, runs, sorts, space, other, end - 1) }
}

// The program begins like one of this run's redirections whose bit is set.
spec fn is_open(
  group: [Waiting; sieve.size],
  index: Int,
  open: u64,
  space: Space,
  other: Program,
) -> Bool {
  require 0 <= index < sieve.size

  choice = choice_of(group[index].run, space, other)
  0 <= choice < max_packed_lines and has_bit(open, max_packed_lines * index + choice)
}

spec fn open_share(group: [Waiting; sieve.size], open: u64, space: Space, other: Program) -> Int {
  opaque

  claim if open == 0 { result == 0 }

  Int(is_open(group, 0, open, space, other))
    + Int(is_open(group, 1, open, space, other))
    + Int(is_open(group, 2, open, space, other))
    + Int(is_open(group, 3, open, space, other))
}

proof fn opens_lines(
  group: [Waiting; sieve.size],
  before: u64,
  index: Int,
  lines: u8,
  open: u64,
  space: Space,
) {
  require 0 <= index < sieve.size
  require every k in 0..64 {
    if has_bit(before, k) { k / max_packed_lines < index }
  }

  require every k in 0..64 {
    has_bit(open, k) == (has_bit(before, k) or has_bit(lines, k - 8 * index))
  }

  claim every other: Candidate {
    open_share(group, open, space, other)
      == open_share(group, before, space, other)
        + Int(has_bit(lines, choice_of(group[index].run, space, other)))
  } by {
    cases index
  }
}

proof fn closes_line(group: [Waiting; sieve.size], before: u64, k: Int, open: u64, space: Space) {
  require is_without(open, before, k), k < max_packed_lines * sieve.size

  spec waiting = group[k / max_packed_lines]

  require waiting.is_in(space), k % max_packed_lines < waiting.run.size()

  claim every other: Candidate {
    open_share(group, before, space, other)
      == open_share(group, open, space, other)
        + tree_share(redirection(space, waiting, k % max_packed_lines).candidate, other)
  }

  shares_by_choice(space, waiting, k % max_packed_lines)
}
