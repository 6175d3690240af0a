// Watches lanes for cycles in which the runner is sure to find an endless loop.
//
// A cycle is a path that the run follows forever, takes some exit just once, and leaves at most
// `max_period` moves in the runner's trail. No inner loop can include that exit, so each round from
// there leaves the same moves, and the runner sees them twice within three rounds. Unlike a repeat
// (src/repeats.stet), a cycle may leave more in its counters after each round.
part of batch

// Returns a step count by which the runner has found the loop, for a cycle that was seen in the
// `watched` steps up to `end`. Three rounds may be spoiled by a leap that reaches back before the
// cycle, but such a leap has few rounds, and none that's longer than the run up to then.
pub fn found_by(end: Size, watched: Size) -> Int { 4 * (end + 2 * watched) }

// Like `advance`, and also returns a bit for each run that has gone round a cycle from where it
// began.
pub simd fn advance_watching(edit batch: Batch, gain: u16, steps: u16) -> (u64, u64) {
  claim every k in 0..size {
    goes_on(old batch[k], batch[k], gain, steps, has_bit(result.0, k))
  }

  claim every k in 0..size {
    if has_bit(result.1, k) {
      not has_bit(result.0, k) and is_endless(old batch[k], gain, steps)
    }
  }

  var stopped = [u32(0); 2], cycled = [u32(0); 2]
  for half in 0..2 {
    invariant every k in half * lanes..size { batch[k] == old batch[k] }

    first = half * lanes
    var rows = Rows.of(batch[first..first + lanes])
    first_steps = rows.steps

    // A short path can't leave too many moves, so they needn't be counted.
    found = if steps <= max_period {
      rows.watch(gain, steps, false)
    } else {
      rows.watch(gain, steps, true)
    }

    rows.store(edit batch[first..first + lanes])
    stopped[half] = rows.fell_short(first_steps, steps)
    cycled[half] = found & ~stopped[half]
    prove every k in 0..lanes {
      (before, has_stopped) = (old batch[first + k], has_bit(stopped[half], k))
      goes_on(before, batch[first + k], gain, steps, has_stopped)
        and if has_bit(cycled[half], k) { not has_stopped and is_endless(before, gain, steps) }
    } by {
      advances(old batch[first + k], batch[first + k], gain, steps, has_bit(stopped[half], k))
      prove has_bit(cycled[half], k) == (has_bit(found, k) and not has_bit(stopped[half], k))

      if has_bit(cycled[half], k) { cycles(old batch[first + k], gain, steps) }
    }
  }

  (joined(stopped[0], stopped[1]), joined(cycled[0], cycled[1]))
}

inline fn Rows.watch(edit self, gain: u16, steps: u16, counts_moves: Bool) -> u32 {
  claim every k in 0..lanes { @lane(k) == (old self).lane(k).advanced(gain, steps) }
  claim every k in 0..lanes {
    if has_bit(result, k) { (old self).lane(k).cycles_within(gain, steps) }
  }

  var bounds = Bounds { place: @place, least: @counters }, exits = ExitSet {}, moves = MoveCount {}
  var once = [u16(0); lanes]
  for count in 0..steps {
    invariant every k in 0..lanes { @lane(k) == (old self).lane(k).advanced(gain, count) }
    invariant every counter in 0..counter_count {
      every k in 0..lanes {
        bounds.most[counter][k] == bounds.least[counter][k]
          or (old self).lane(k).spares(gain, counter, count)
      }
    }

    invariant every k in 0..lanes {
      once[k] == 0 or (old self).lane(k).cycles_within(gain, count)
    }

    bounds.narrow(self)
    taken = @step(gain)
    exits.add(taken)
    if counts_moves { moves.add(taken) }
    misses = bounds.misses(self)
    prove every k in 0..lanes {
      misses[k] != 0 or (old self).lane(k).cycles_after(gain, count + 1)
    }

    for k in 0..lanes {
      excess = if counts_moves { moves.count[k].saturating_sub(max_period) } else { 0 }
      if (misses[k] | excess) == 0 { once[k] |= exits.taken[k] ^ exits.retaken[k] }
    }
  }

  masks.bitmask_x32(k => once[k] != 0)
}

// A path comes round again if it ends on its first line, and each counter is between its bounds.
// None can have fallen, and one that has been 0 on the way can't have risen either.
data Bounds {
  place: Row,
  least: [Row; counter_count],
  most: [Row; counter_count] = [[u16.max_value(); lanes]; counter_count],
}

inline fn Bounds.narrow(edit self, rows: Rows) {
  claim every counter in 0..counter_count {
    every k in 0..lanes { @most[counter][k] == (old self).narrowed(rows, counter, k) }
  }

  for counter in 0..counter_count {
    invariant every each in 0..counter_count {
      every k in 0..lanes {
        @most[each][k]
          == if each < counter { (old self).narrowed(rows, each, k) } else { old @most[each][k] }
      }
    }

    for k in 0..lanes {
      if rows.counters[counter][k] == 0 { @most[counter][k] = @least[counter][k] }
    }
  }
}

// Returns 0 for each lane that's within its bounds.
inline fn Bounds.misses(self, rows: Rows) -> Row {
  claim every k in 0..lanes { result[k] != 0 or @admit(rows, k, counter_count) }

  var misses = [u16(0); lanes]
  for k in 0..lanes { misses[k] = rows.place[k] ^ @place[k] }
  for counter in 0..counter_count {
    for k in 0..lanes {
      invariant every j in 0..lanes { misses[j] != 0 or @admit(rows, j, counter + Int(j < k)) }

      value = rows.counters[counter][k]
      misses[k] |= @least[counter][k].saturating_sub(value)
        | value.saturating_sub(@most[counter][k])
    }
  }

  misses
}

// A bit for each exit that has been taken, and for each that has been taken again.
data ExitSet { taken: Row = [0; lanes], retaken: Row = [0; lanes] }

inline fn ExitSet.add(edit self, exits: Row) {
  for k in 0..lanes {
    @retaken[k] |= @taken[k] & exit_bit(exits[k])
    @taken[k] |= exit_bit(exits[k])
  }
}

inline fn exit_bit(exit: u16) -> u16 { u16(1) << Int(exit & 15) }

// The most moves that a path can leave in the runner's trail. Until some line takes its other exit,
// the path can only go round one simple loop, which is leapt as soon as it has been seen twice. So
// in such a stretch, only the first two uses of an exit count.
data MoveCount { count: Row = [0; lanes], stretch: ExitSet = ExitSet {} }

inline fn MoveCount.add(edit self, exits: Row) {
  for k in 0..lanes {
    is_new_stretch = (@stretch.taken[k] & exit_bit(exits[k] ^ 1)) != 0
    @stretch.taken[k] = if is_new_stretch { 0 } else { @stretch.taken[k] }
    @stretch.retaken[k] = if is_new_stretch { 0 } else { @stretch.retaken[k] }
    if (@stretch.retaken[k] & exit_bit(exits[k])) == 0 { @count[k] = @count[k] +% 1 }
  }

  @stretch.add(exits)
}
