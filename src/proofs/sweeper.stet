// Why the sweeper's verdicts are true.
part of sweeper

spec fn is_ready(run: Run, space: Space, most_steps: Int) -> Bool {
  run.is_in(space) and run.steps() <= most_steps
}

spec fn is_part_of(part: u64, mask: u64) -> Bool {
  every k in 0..64 {
    if has_bit(part, k) { has_bit(mask, k) }
  }
}

spec fn endless_entry(run: Run, space: Space) -> Entry {
  Entry { candidate: run.code(space.gain), fate: :endless }
}

// What a batch tells of one of its runs.
spec fn has_advanced(
  space: Space,
  before: Run,
  run: Run,
  has_stopped: Bool,
  has_cycled: Bool,
) -> Bool {
  run.is_in(space)
    and run.code(space.gain) == before.code(space.gain)
    and (if has_stopped { run.is_waiting() and not has_cycled })
    and if has_cycled { endless_entry(run, space).is_true() }
}

spec fn ones_below(bits: u8, end: Int) -> Int {
  claim if bits == 0 { result == 0 }

  if end <= 0 { 0 } else { ones_below(bits, end - 1) + Int(has_bit(bits, end - 1)) }
}

spec fn redirection(space: Space, waiting: Waiting, line: Int) -> Entry {
  candidate = space.extension(waiting.run.code(space.gain), waiting.run.next_exit(), line)
  Entry { candidate, fate: :endless }
}

// The entries for the redirections to the lines below `end` whose bits are clear.
spec fn ruled_out(space: Space, waiting: Waiting, open: u8, end: Int) -> [Entry] {
  claim result.size == max(end, 0) - ones_below(open, end)

  if end <= 0 { return [] }
  earlier = ruled_out(space, waiting, open, end - 1)
  if has_bit(open, end - 1) { earlier } else { earlier + [redirection(space, waiting, end - 1)] }
}

proof fn rules_out(space: Space, waiting: Waiting, open: u8, end: Int) {
  require waiting.is_in(space), 0 <= end <= waiting.run.size()
  require every line in 0..end {
    has_bit(open, line) or redirection(space, waiting, line).is_true()
  }

  claim every entry in ruled_out(space, waiting, open, end) {
    entry.fate == :endless and entry.is_true_for(waiting.run.size(), space.gain)
  }

  decreases end

  if end > 0 {
    rules_out(space, waiting, open, end - 1)
    packed.takes_next_exit(waiting.run, space.gain)
    candidates.extension_is_candidate(
      space,
      waiting.run.code(space.gain),
      waiting.run.next_exit(),
      end - 1,
    )
  }
}

proof fn lacks_stops(space: Space, waiting: Waiting) {
  require waiting.is_in(space), not waiting.has_other_stop()
  claim every entry in ruled_out(space, waiting, 0, waiting.run.size()) {
    entry.fate == :endless and entry.is_true_for(waiting.run.size(), space.gain)
  }

  prove every line in 0..waiting.run.size() { redirection(space, waiting, line).is_true() } by {
    packed.has_no_stop_left(space, waiting, line)
  }

  rules_out(space, waiting, 0, waiting.run.size())
}
