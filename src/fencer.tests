import random
import ./fence { Fence }
import ./notation
import ./plain

fn expect_same_fences(edit fencer: Fencer, program: Program, state: State) {
  for index, grain in grains {
    expect fencer.encloses(program, state, index, index + 1)
      == (Fence.around(program, state, grain) is not none)
  }
}

test "it agrees with the plain fence at every grain" (seed: u64) {
  var rng = random.new(seed)
  gain = if rng.below(4) == 0 { Int.max_value() >> rng.below(63) } else { 1 + rng.below(20) }
  var fencer = Fencer.new(gain)
  for _ in 0..5 {
    program = plain.with_gain(plain.random_program(edit rng), gain)
    expect_same_fences(edit fencer, program, State { counters: plain.random_counters(edit rng) })
  }
}

test "it gives up on a fence with too many cells, just as the plain one does" {
  // It has no stop, but it makes the triangular numbers, whose remainders seldom recur.
  program = notation.parse("a+1B a-CE b+1D c+1B b-FA a+1E")
  var fencer = Fencer.new(1)
  expect not fencer.encloses(program, State {}, grains.size - 1)
  expect_same_fences(edit fencer, program, State {})
}

test "cells from an earlier fence are forgotten when the fences' numbers start again" {
  var fencer = Fencer.new(1)
  program = notation.parse("a+1B a-.A")
  expect not fencer.encloses(program, State {}, 0, 1)
  fencer.fence_number = u32.max_value()
  expect not fencer.encloses(program, State {}, 0, 1)
}
