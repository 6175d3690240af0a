// Takes single steps of many packed runs side by side, one in each lane of a vector.
part watch, proofs/batch, proofs/watch

import masks
import ./candidates
import ./machine { Amount, Program, counter_count }
import ./meaning { Number, Snapshot, adds_only, after, is_running, never_stops, snapshot, start }
import ./packed { Parts, Run, adds, max_packed_lines, max_number, packed_stop }
import ./trail { max_period }

const lanes = 32

// A batch fills two vectors, so that one has work to do while the other waits for a result.
pub const size = 2 * lanes

pub type Batch = [Run; size]

type Row = [u16; lanes]

// The parts of `lanes` runs. Each table has a row for the first four lines, and one for the rest.
data Rows {
  next: [Row; 2],
  if_zero: [Row; 2],
  operations: [Row; 2],
  steps: Row,
  place: Row,  // 4 times the line
  counters: [Row; counter_count],
}

// Takes `steps` steps of each run, whose numbers mustn't outgrow 16 bits. Returns a bit for each
// one that came to a stop, and is waiting there.
pub simd fn advance(edit batch: Batch, gain: u16, steps: u16) -> u64 {
  claim every k in 0..size {
    goes_on(old batch[k], batch[k], gain, steps, has_bit(result, k))
  } by {
    advances(old batch[k], batch[k], gain, steps, has_bit(result, k))
  }

  var low = Rows.of(batch[..lanes]), high = Rows.of(batch[lanes..])
  (low_start, high_start) = (low.steps, high.steps)
  for taken in 0..steps {
    invariant every k in 0..lanes {
      low.lane(k) == Lane.of(batch[k]).advanced(gain, taken)
        and high.lane(k) == Lane.of(batch[lanes + k]).advanced(gain, taken)
    }

    _ = low.step(gain)
    _ = high.step(gain)
  }

  low.store(edit batch[..lanes])
  high.store(edit batch[lanes..])
  joined(low.fell_short(low_start, steps), high.fell_short(high_start, steps))
}

inline fn joined(low: u32, high: u32) -> u64 {
  claim every k in 0..size {
    has_bit(result, k) == if k < lanes { has_bit(low, k) } else { has_bit(high, k - lanes) }
  }

  u64(low) | (u64(high) << lanes)
}

inline fn Rows.fell_short(self, first: Row, steps: u16) -> u32 {
  claim every k in 0..lanes { has_bit(result, k) == (@steps[k] -% first[k] != steps) }

  masks.bitmask_x32(k => @steps[k] -% first[k] != steps)
}

// Returns the exit that each lane took, as twice its line, plus 1 if it's a subtraction's
// `if_zero`.
inline fn Rows.step(edit self, gain: u16) -> Row {
  claim every k in 0..lanes { @lane(k) == (old self).lane(k).stepped(gain) }

  var exits = [u16(0); lanes]
  for k in 0..lanes {
    invariant every j in 0..k { @lane(j) == (old self).lane(j).stepped(gain) }
    invariant every j in k..lanes { @lane(j) == (old self).lane(j) }

    shift = Int(@place[k] & 12)
    is_early = @place[k] < 16
    operation = (if is_early { @operations[0][k] } else { @operations[1][k] }) >> shift
    next = if is_early { @next[0][k] } else { @next[1][k] }
    if_zero = if is_early { @if_zero[0][k] } else { @if_zero[1][k] }

    counter = operation & 3
    a_or_b = if counter == 0 { @counters[0][k] } else { @counters[1][k] }
    c_or_d = if counter == 2 { @counters[2][k] } else { @counters[3][k] }
    value = if counter < 2 { a_or_b } else { c_or_d }
    target = ((if value == 0 { if_zero } else { next }) >> shift) & 15
    moves = target < packed_stop

    is_add = (operation & adds) != 0
    exits[k] = (@place[k] >> 1) | if is_add or value != 0 { 0 } else { 1 }
    changed = if is_add { value +% gain } else { value.saturating_sub(1) }
    kept = if moves { changed } else { value }
    @counters[0][k] = if counter == 0 { kept } else { @counters[0][k] }
    @counters[1][k] = if counter == 1 { kept } else { @counters[1][k] }
    @counters[2][k] = if counter == 2 { kept } else { @counters[2][k] }
    @counters[3][k] = if counter == 3 { kept } else { @counters[3][k] }
    @place[k] = if moves { target << 2 } else { @place[k] }
    @steps[k] = if moves { @steps[k] +% 1 } else { @steps[k] }
  }

  exits
}

inline fn Rows.of(runs: [Run]) -> Rows {
  require runs.size == lanes
  claim every k in 0..lanes { result.lane(k) == Lane.of(runs[k]) }

  var jumps = [u64(0); lanes], status = [u64(0); lanes], counters = [u64(0); lanes]
  for k in 0..lanes {
    jumps[k] = runs[k].jumps
    status[k] = runs[k].status
    counters[k] = runs[k].counters
  }

  Rows {
    next: [quarter(jumps, 0), quarter(jumps, 1)],
    if_zero: [quarter(jumps, 2), quarter(jumps, 3)],
    operations: [quarter(status, 0), quarter(status, 1)],
    steps: quarter(status, 2),
    place: quarter(status, 3),
    counters: [
      quarter(counters, 0),
      quarter(counters, 1),
      quarter(counters, 2),
      quarter(counters, 3),
    ],
  }
}

inline fn quarter(words: [u64; lanes], index: Int) -> Row {
  require 0 <= index < 4
  claim every k in 0..lanes { result[k] == u16.wrap(words[k] >> (16 * index)) }

  var row = [u16(0); lanes]
  for k in 0..lanes { row[k] = u16.wrap(words[k] >> (16 * index)) }
  row
}

inline fn Rows.store(self, edit runs: [Run]) {
  require runs.size == lanes
  claim runs.size == lanes and every k in 0..lanes { runs[k] == @lane(k).stored_in(old runs[k]) }

  var status = [u64(0); lanes], counters = [u64(0); lanes]
  for k in 0..lanes { status[k] = (u64(@steps[k]) << 32) | (u64(@place[k]) << 48) }
  for k in 0..lanes {
    counters[k] = u64(@counters[0][k])
      | (u64(@counters[1][k]) << 16)
      | (u64(@counters[2][k]) << 32)
      | (u64(@counters[3][k]) << 48)
  }

  for k in 0..lanes {
    runs[k].status = (runs[k].status & 0xffff_ffff) | status[k]
    runs[k].counters = counters[k]
  }
}
