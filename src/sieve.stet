// Tries the coarsest fence, which only tells 0 from the rest, on all of a run's redirections at
// once.
//
// Only a counter that's both added to and tested can matter, and at most three do in all but a few
// programs. So there are 64 cells, for 8 lines and 8 patterns of counters that aren't 0. Each cell
// is one byte of a vector, with a bit for each line that the run's stop might be redirected to. The
// bits spread backward from the other stops, until they mark all that can reach one.
part proofs/sieve

import masks
import ./candidates { Space }
import ./likeness
import ./machine { Counter, Program, counter_count }
import ./meaning { Number, Snapshot, after, is_running, never_stops, snapshot, start }
import ./packed { PackedLine, Parts, Waiting, nibble, adds, exists, max_packed_lines, packed_stop }

// This many runs are sifted together, as each spends most of its time waiting for results.
pub const size = 4

const cell_count = 64

type Row = [u8; cell_count]

// A cell's number is 8 times its pattern, plus its line. A step leads from it to `one` or `other`.
data Cells { one: Row, other: Row, is_exit: Row, can_stop: Row, start: Int }

// Returns 8 bits for each run. A bit is clear if redirecting the run's stop to that bit's line
// gives a program that's fenced in.
pub simd fn sift(runs: [Waiting; size]) -> [u8; size] {
  claim every index in 0..size {
    every line in 0..max_packed_lines {
      has_bit(result[index], line) or is_hopeless(runs[index], line)
    }
  }

  var all = [Cells.of(runs[0]), Cells.of(runs[1]), Cells.of(runs[2]), Cells.of(runs[3])]
  loop {
    invariant every index in 0..size { all[index].describe(runs[index]) }

    var changes = [u8(0); cell_count]
    for index in 0..size {
      invariant every each in 0..size { all[each].describe(runs[each]) }
      invariant if every k in 0..cell_count { changes[k] == 0 } {
        every done in 0..index { all[done].are_settled() }
      }

      spec earlier = all[index]
      before = all[index].can_stop
      all[index].spread()
      proof still_describe(earlier, all[index], runs[index])
      note_changes(edit changes, before, all[index].can_stop)
    }

    if masks.bitmask_x64(k => changes[k] != 0) == 0 { break }
  }

  var open = [u8(0); size]
  for index in 0..size {
    invariant every done in 0..index {
      every line in 0..max_packed_lines {
        has_bit(open[done], line) or is_hopeless(runs[done], line)
      }
    }

    open[index] = all[index].open_lines()
    prove every line in 0..max_packed_lines {
      has_bit(open[index], line) or is_hopeless(runs[index], line)
    } by {
      if not has_bit(open[index], line) { fenced_forever(all[index], runs[index], line) }
    }
  }

  open
}

inline fn note_changes(edit changes: Row, before: Row, now: Row) {
  claim every k in 0..cell_count {
    if changes[k] == 0 { old changes[k] == 0 and before[k] == now[k] }
  }

  for k in 0..cell_count { changes[k] |= now[k] ^ before[k] }
}

inline fn Cells.open_lines(self) -> u8 {
  proved require 0 <= @start < cell_count, @start % 8 == 0
  claim every line in 0..max_packed_lines {
    has_bit(result, line) == has_bit(@can_stop[@start + line], line)
  }

  can_stop = @can_stop
  found = masks.bitmask_x64(k => (can_stop[k] & (u8(1) << (k & 7))) != 0)
  u8.wrap(found >> (@start & 63))
}

inline fn Cells.of(waiting: Waiting) -> Cells {
  claim result.describe(waiting)

  run = waiting.run

  // Counter d takes the place in a pattern of one that doesn't matter.
  idle = run.idle_counter()
  spare = u8(8) << (idle & 3)
  jumps = run.jumps | waiting.exit  // So the exit is the only jump that's above `packed_stop`.
  (next, if_zero, operations) = (by_line(jumps), by_line(jumps >> 32), by_line(run.status))
  gives_up = if idle == counter_count { u8.max_value() } else { 0 }

  var one = [u8(0); cell_count], other = [u8(0); cell_count]
  var is_exit = [u8(0); cell_count], can_stop = [u8(0); cell_count]
  for k in 0..cell_count {
    invariant every done in 0..k {
      Cell { one: one[done], other: other[done], is_exit: is_exit[done], can_stop: can_stop[done] }
        == Cell.of(waiting, done)
    }

    pattern = u8(k & 56)
    operation = operations[k & 7]
    own_bit = [u8(8), 16, 32, 64][Int(operation & 3)]
    bit = if own_bit == spare { 0 } else if own_bit == 64 { spare } else { own_bit }
    is_zero = (pattern & bit) == 0
    jump = if is_zero { if_zero[k & 7] } else { next[k & 7] }
    added = if (operation & adds) != 0 { bit } else { 0 }
    one[k] = (jump & 7) | pattern | added
    other[k] = (jump & 7) | (pattern & ~bit) | added
    is_exit[k] = if jump > packed_stop { u8.max_value() } else { 0 }
    can_stop[k] = if jump == packed_stop { u8.max_value() } else { gives_up }
    prove Cell { one: one[k], other: other[k], is_exit: is_exit[k], can_stop: can_stop[k] }
      == Cell.of(waiting, k)
  }

  Cells { one, other, is_exit, can_stop, start: first_cell(idle, u8(run.in_use_after_exit())) }
}

// Returns the first cell with the pattern of these counters.
inline fn first_cell(idle: Int, in_use: u8) -> Int {
  require 0 <= idle <= counter_count, in_use < 16
  claim 0 <= result < cell_count and result % 8 == 0
  claim result == pattern_of(
    idle,
    has_bit(in_use, 0),
    has_bit(in_use, 1),
    has_bit(in_use, 2),
    has_bit(in_use, 3),
  )

  8 * ((in_use & 7 & ~(u8(1) << (idle & 3))) | (((in_use >> 3) << (idle & 3)) & 7))
}

// Gives each of the lowest 8 nibbles a byte of its own.
inline fn by_line(word: u64) -> [u8; max_packed_lines] {
  claim every line in 0..max_packed_lines { result[line] == nibble(word, line) }

  var spread = word & 0xffff_ffff
  spread = (spread | (spread << 16)) & 0x0000_ffff_0000_ffff
  spread = (spread | (spread << 8)) & 0x00ff_00ff_00ff_00ff
  ((spread | (spread << 4)) & 0x0f0f_0f0f_0f0f_0f0f).le_bytes()
}

inline fn Cells.spread(edit self) {
  claim self == Cells { ..old self, can_stop: @can_stop }
  claim every k in 0..cell_count { has_all(@can_stop[k], old @can_stop[k]) }
  claim if @can_stop == old @can_stop { @are_settled() }

  for round in 0..4 {
    invariant every k in 0..cell_count { has_all(@can_stop[k], old @can_stop[k]) }
    invariant round == 0 or every k in 0..cell_count {
      has_all(@can_stop[k], @led_to(old @can_stop, k) & ~@is_exit[k])
    }

    before = @can_stop
    for k in 0..cell_count {
      @can_stop[k] |= (before[Int(@one[k] & 63)] | before[Int(@other[k] & 63)]) & ~@is_exit[k]
    }
  }

  spec inside = @can_stop
  gathered = gather(@can_stop)
  for k in 0..cell_count {
    @can_stop[k] |= (gathered[Int(@one[k] & 63)] | gathered[Int(@other[k] & 63)]) & @is_exit[k]
  }

  proof {
    if @can_stop == old @can_stop {
      prove inside == @can_stop
      settles(self, gathered)
    }
  }
}

// Through the exit, each bit comes from its own line. So gather those into every line's cell.
inline fn gather(can_stop: Row) -> Row {
  claim has_gathered(result, can_stop)

  var own = [u8(0); cell_count]
  for k in 0..cell_count { own[k] = can_stop[k] & (u8(1) << (k & 7)) }
  pairs = shared(own, 1)
  fours = shared(pairs, 2)
  eights = shared(fours, 4)

  eights
}

inline fn shared(row: Row, distance: Int) -> Row {
  require 0 <= distance < max_packed_lines
  claim every k in 0..cell_count { result[k] == row[k] | row[k ^ distance] }

  var both = [u8(0); cell_count]
  for k in 0..cell_count { both[k] = row[k] | row[k ^ distance] }
  both
}
