// Tries the coarsest fence, which only tells 0 from the rest, on all of a run's redirections at
// once.
//
// Only a counter that's both added to and tested can matter, and at most three do in all but a few
// programs. So there are 64 cells, for 8 lines and 8 patterns of counters that aren't 0. Each cell
// is one byte of a vector, with a bit for each line that the run's stop might be redirected to. The
// bits spread backward from the other stops, until they mark all that can reach one.
import masks
import ./machine { counter_count }
import ./packed { Waiting, adds, max_lines, stop }

// This many runs are sifted together, as each spends most of its time waiting for results.
pub const size = 4

const cell_count = 64

type Row = [u8; cell_count]

// A cell's number is 8 times its pattern, plus its line. A step leads from it to `one` or `other`.
data Cells { one: Row, other: Row, is_exit: Row, can_stop: Row, start: Int }

// Returns 8 bits for each run. A bit is clear if redirecting the run's stop to that bit's line
// gives a program that's fenced in.
pub simd fn sift(runs: [Waiting; size]) -> u32 {
  var all = [Cells.of(runs[0]), Cells.of(runs[1]), Cells.of(runs[2]), Cells.of(runs[3])]
  loop {
    var changes = [u8(0); cell_count]
    for index in 0..size {
      before = all[index].can_stop
      all[index].spread()
      for k in 0..cell_count { changes[k] |= all[index].can_stop[k] ^ before[k] }
    }

    if masks.bitmask_x64(k => changes[k] != 0) == 0 { break }
  }

  var open: u32 = 0
  for index in 0..size {
    can_stop = all[index].can_stop
    found = masks.bitmask_x64(k => (can_stop[k] & (u8(1) << (k & 7))) != 0)
    open |= u32(u8.wrap(found >> (all[index].start & 63))) << (max_lines * index)
  }

  open
}

inline fn Cells.of(waiting: Waiting) -> Cells {
  run = waiting.run

  // Counter d takes the place in a pattern of one that doesn't matter.
  idle = run.idle_counter()
  spare = u8(8) << (idle & 3)
  jumps = run.jumps | waiting.exit  // So the exit is the only jump that's above `stop`.
  (next, if_zero, operations) = (by_line(jumps), by_line(jumps >> 32), by_line(run.status))
  gives_up = if idle == counter_count { u8.max_value() } else { 0 }

  var one = [u8(0); cell_count], other = [u8(0); cell_count]
  var is_exit = [u8(0); cell_count], can_stop = [u8(0); cell_count]
  for k in 0..cell_count {
    pattern = u8(k & 56)
    operation = operations[k & 7]
    own_bit = [u8(8), 16, 32, 64][Int(operation & 3)]
    bit = if own_bit == spare { 0 } else if own_bit == 64 { spare } else { own_bit }
    is_zero = (pattern & bit) == 0
    jump = if is_zero { if_zero[k & 7] } else { next[k & 7] }
    added = if (operation & adds) != 0 { bit } else { 0 }
    one[k] = (jump & 7) | pattern | added
    other[k] = (jump & 7) | (pattern & ~bit) | added
    is_exit[k] = if jump > stop { u8.max_value() } else { 0 }
    can_stop[k] = if jump == stop { u8.max_value() } else { gives_up }
  }

  in_use = run.in_use_after_exit()
  pattern = (in_use & 7 & ~(1 << (idle & 3))) | (((in_use >> 3) << (idle & 3)) & 7)
  Cells { one, other, is_exit, can_stop, start: 8 * pattern }
}

// Gives each of the lowest 8 nibbles a byte of its own.
inline fn by_line(word: u64) -> [u8; max_lines] {
  var spread = word & 0xffff_ffff
  spread = (spread | (spread << 16)) & 0x0000_ffff_0000_ffff
  spread = (spread | (spread << 8)) & 0x00ff_00ff_00ff_00ff
  ((spread | (spread << 4)) & 0x0f0f_0f0f_0f0f_0f0f).le_bytes()
}

inline fn Cells.spread(edit self) {
  for _ in 0..4 {
    before = @can_stop
    for k in 0..cell_count {
      @can_stop[k] |= (before[Int(@one[k] & 63)] | before[Int(@other[k] & 63)]) & ~@is_exit[k]
    }
  }

  // Through the exit, each bit comes from its own line. So gather those into every line's cell.
  var own = [u8(0); cell_count]
  for k in 0..cell_count { own[k] = @can_stop[k] & (u8(1) << (k & 7)) }
  gathered = shared(shared(shared(own, 1), 2), 4)
  for k in 0..cell_count {
    @can_stop[k] |= (gathered[Int(@one[k] & 63)] | gathered[Int(@other[k] & 63)]) & @is_exit[k]
  }
}

inline fn shared(row: Row, distance: Int) -> Row {
  var both = [u8(0); cell_count]
  for k in 0..cell_count { both[k] = row[k] | row[k ^ distance] }
  both
}
