// Takes single steps of many packed runs side by side, one in each lane of a vector.
import masks
import ./machine { counter_count }
import ./packed { Run, adds, stop }

const lanes = 32

// A batch fills two vectors, so that one has work to do while the other waits for a result.
pub const size = 2 * lanes

pub type Batch = [Run; size]

type Row = [u16; lanes]

// The parts of `lanes` runs. Each table has a row for the first four lines, and one for the rest.
data Rows {
  next: [Row; 2],
  if_zero: [Row; 2],
  operations: [Row; 2],
  steps: Row,
  place: Row,  // 4 times the line
  counters: [Row; counter_count],
}

// Takes `steps` steps of each run, whose numbers mustn't outgrow 16 bits. Returns a bit for each
// one that came to a stop, and is waiting there.
pub simd fn advance(edit batch: Batch, gain: u16, steps: u16) -> u64 {
  var low = Rows.of(batch[..lanes]), high = Rows.of(batch[lanes..])
  (low_start, high_start) = (low.steps, high.steps)
  for _ in 0..steps {
    low.step(gain)
    high.step(gain)
  }

  low.store(edit batch[..lanes])
  high.store(edit batch[lanes..])
  u64(low.fell_short(low_start, steps)) | (u64(high.fell_short(high_start, steps)) << lanes)
}

// Like `advance`, and also returns a bit for each run that has gone round a cycle from where it
// began. In a cycle some line is run just once, and the path is sure to be repeated forever.
pub simd fn advance_watching(edit batch: Batch, gain: u16, steps: u16) -> (u64, u64) {
  var low = Rows.of(batch[..lanes]), high = Rows.of(batch[lanes..])
  (low_start, high_start) = (low.steps, high.steps)
  var low_watch = Watch.from(low), high_watch = Watch.from(high)
  for _ in 0..steps {
    low_watch.note(low)
    low.step(gain)
    low_watch.check(low)
    high_watch.note(high)
    high.step(gain)
    high_watch.check(high)
  }

  low.store(edit batch[..lanes])
  high.store(edit batch[lanes..])
  stopped =
    u64(low.fell_short(low_start, steps)) | (u64(high.fell_short(high_start, steps)) << lanes)
  cycled = u64(low_watch.cycled()) | (u64(high_watch.cycled()) << lanes)
  (stopped, cycled & ~stopped)
}

// A path is repeated if it ends on the line where it began, and each counter is between its bounds.
// None can have fallen, and one that has been 0 on the way can't have risen either.
data Watch {
  place: Row,
  least: [Row; counter_count],
  most: [Row; counter_count] = [[u16.max_value(); lanes]; counter_count],
  lines_run: Row = [0; lanes],
  lines_rerun: Row = [0; lanes],
  has_cycled: Row = [0; lanes],
}

inline fn Watch.from(rows: Rows) -> Watch { Watch { place: rows.place, least: rows.counters } }

// Notes the step that's about to be taken.
inline fn Watch.note(edit self, rows: Rows) {
  for k in 0..lanes {
    line = u16(1) << Int((rows.place[k] >> 2) & 7)
    @lines_rerun[k] |= @lines_run[k] & line
    @lines_run[k] |= line
  }

  for counter in 0..counter_count {
    for k in 0..lanes {
      if rows.counters[counter][k] == 0 { @most[counter][k] = @least[counter][k] }
    }
  }
}

inline fn Watch.check(edit self, rows: Rows) {
  var misses = [u16(0); lanes]
  for k in 0..lanes { misses[k] = rows.place[k] ^ @place[k] }
  for counter in 0..counter_count {
    for k in 0..lanes {
      value = rows.counters[counter][k]
      misses[k] |= @least[counter][k].saturating_sub(value)
        | value.saturating_sub(@most[counter][k])
    }
  }

  for k in 0..lanes {
    if misses[k] == 0 { @has_cycled[k] |= @lines_run[k] ^ @lines_rerun[k] }
  }
}

inline fn Watch.cycled(self) -> u32 { masks.bitmask_x32(k => @has_cycled[k] != 0) }

inline fn Rows.fell_short(self, start: Row, steps: u16) -> u32 {
  masks.bitmask_x32(k => @steps[k] -% start[k] != steps)
}

inline fn Rows.step(edit self, gain: u16) {
  for k in 0..lanes {
    shift = Int(@place[k] & 12)
    is_early = @place[k] < 16
    operation = (if is_early { @operations[0][k] } else { @operations[1][k] }) >> shift
    next = if is_early { @next[0][k] } else { @next[1][k] }
    if_zero = if is_early { @if_zero[0][k] } else { @if_zero[1][k] }

    counter = operation & 3
    a_or_b = if counter == 0 { @counters[0][k] } else { @counters[1][k] }
    c_or_d = if counter == 2 { @counters[2][k] } else { @counters[3][k] }
    value = if counter < 2 { a_or_b } else { c_or_d }
    target = ((if value == 0 { if_zero } else { next }) >> shift) & 15
    moves = target < stop

    changed = if (operation & adds) != 0 { value +% gain } else { value.saturating_sub(1) }
    kept = if moves { changed } else { value }
    @counters[0][k] = if counter == 0 { kept } else { @counters[0][k] }
    @counters[1][k] = if counter == 1 { kept } else { @counters[1][k] }
    @counters[2][k] = if counter == 2 { kept } else { @counters[2][k] }
    @counters[3][k] = if counter == 3 { kept } else { @counters[3][k] }
    @place[k] = if moves { target << 2 } else { @place[k] }
    @steps[k] = if moves { @steps[k] +% 1 } else { @steps[k] }
  }
}

inline fn Rows.of(runs: [Run]) -> Rows {
  require runs.size == lanes

  var jumps = [u64(0); lanes], status = [u64(0); lanes], counters = [u64(0); lanes]
  for k in 0..lanes {
    jumps[k] = runs[k].jumps
    status[k] = runs[k].status
    counters[k] = runs[k].counters
  }

  Rows {
    next: [quarter(jumps, 0), quarter(jumps, 1)],
    if_zero: [quarter(jumps, 2), quarter(jumps, 3)],
    operations: [quarter(status, 0), quarter(status, 1)],
    steps: quarter(status, 2),
    place: quarter(status, 3),
    counters: [
      quarter(counters, 0),
      quarter(counters, 1),
      quarter(counters, 2),
      quarter(counters, 3),
    ],
  }
}

inline fn quarter(words: [u64; lanes], index: Int) -> Row {
  var row = [u16(0); lanes]
  for k in 0..lanes { row[k] = u16.wrap(words[k] >> (16 * index)) }
  row
}

inline fn Rows.store(self, edit runs: [Run]) {
  require runs.size == lanes

  var status = [u64(0); lanes], counters = [u64(0); lanes]
  for k in 0..lanes { status[k] = (u64(@steps[k]) << 32) | (u64(@place[k]) << 48) }
  for k in 0..lanes {
    counters[k] = u64(@counters[0][k])
      | (u64(@counters[1][k]) << 16)
      | (u64(@counters[2][k]) << 32)
      | (u64(@counters[3][k]) << 48)
  }

  for k in 0..lanes {
    runs[k].status = (runs[k].status & 0xffff_ffff) | status[k]
    runs[k].counters = counters[k]
  }
}
