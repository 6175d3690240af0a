import big { Integer }
import random
import ./notation
import ./plain

fn is_fenced(text: Str, exact_below: Int, modulus: Int) -> Bool {
  Fence.around(notation.parse(text), State {}, Grain { exact_below, modulus }) is not none
}

test "a stop behind a counter that stays 0 is ruled out" {
  expect is_fenced("a+1B b-.A", 1, 1)
  expect not is_fenced("a+1B a-.A", 1, 1)
}

test "a stop that needs an odd number is ruled out by an even modulus" {
  // This takes from a in pairs, and would stop if a pair were ever incomplete.
  program = "a+10B a-CA a-B."
  expect is_fenced(program, 1, 2)
  expect not is_fenced(program, 1, 1) and not is_fenced(program, 1, 3)
}

test "a stop that's a long way off is never ruled out" {
  expect not is_fenced("a+9223372036854775807B a-B.", each(1, 2, 9), each(1, 2, 7))
}

test "a machine that has stopped has no fence" {
  state = State { line: machine.stop }
  expect Fence.around(notation.parse("a+1A"), state, Grain { exact_below: 1, modulus: 1 }) is none
}

test "each real step lands in a cell that the fence expects" (seed: u64) {
  var rng = random.new(seed)
  program = plain.random_program(edit rng)
  grain = Grain { exact_below: 1 + rng.below(5), modulus: 1 + rng.below(6) }
  var state = State { counters: plain.random_counters(edit rng) }
  has_fence = Fence.around(program, state, grain) is not none
  while state.steps < 500 and not state.has_stopped(program) {
    next = plain.run(program, state, 1)
    expect grain.cell(state).successors(program, grain).has(grain.cell(next))
    state = next
  }

  expect not (has_fence and state.has_stopped(program))
}

test "a counter past 64 bits is known by its remainder" {
  // This takes from a in threes, and would stop if just one were left over.
  program = notation.parse("a-BA a-C. a-AA")
  extra = each(0..6)
  var state = State<Integer> {}
  state.counters[0] = Integer.from_int(3).pow(100).add_int(extra)
  fence = Fence.around(program, state, Grain { exact_below: 4, modulus: 12 })
  expect (fence is none) == (extra % 3 == 1)
}
