import big { Integer }
import random
import ./notation
import ./plain
import ./summary { path_from }

// Each round moves a to b and back, adding it to c on the way, and then takes 1 from it.
const triangle = "a-BD b+1C c+1A b-EF a+1D a-A."

fn triangle_pieces(out: Linear, back: Linear) -> List<Piece> {
  program = notation.parse(triangle)
  once = Linear { first: 1 }
  [
    Piece { path: path_from(program, State { line: 0, counters: [1, 0, 0, 0] }, 3), times: out },
    Piece { path: path_from(program, State { line: 0, counters: [0, 0, 0, 0] }, 1), times: once },
    Piece { path: path_from(program, State { line: 3, counters: [0, 1, 0, 0] }, 2), times: back },
    Piece { path: path_from(program, State { line: 3, counters: [1, 0, 0, 0] }, 2), times: once },
  ]
}

fn verify(pieces: [Piece], needs: [Linear; counter_count]) -> Slide? {
  program = notation.parse(triangle)
  Slide.verify(proof_only(program), pieces, needs)
}

fn counting_down(a: Int) -> Slide? {
  down = Linear { first: a, growth: -1 }
  verify(triangle_pieces(down, down), [down, Linear {}, Linear {}, Linear {}])
}

test "inner loops that shrink are added up exactly" {
  found = counting_down(1_000_000) else panic("it's a loop")
  expect found.round.rounds == :limited(1_000_000)
  expect found.round.steps == Linear { first: 5_000_003, growth: -5 }
  expect found.summary(1_000_000).applied(State { counters: [1_000_000, 0, 4, 9] }, Int.max_value())
    == State { counters: [0, 0, 500_000_500_004, 9], steps: 5 * 500_000_500_000 + 3_000_000 }
}

test "a total fails only if it doesn't fit" {
  expect Linear { first: 4_000_000_000, growth: -1 }.total(4_000_000_000)
    == 8_000_000_002_000_000_000
  expect Linear { first: 5_000_000_000, growth: -1 }.total(5_000_000_000) fails checked.TooLarge {}
  expect Linear { first: Int.max_value() }.total(Int.max_value()) fails checked.TooLarge {}
}

test "a total of Integers has no limit" {
  many = Integer.from_int(10).pow(20)
  expect Linear { first: many, growth: Integer.from_int(-1) }.total(many).decimal()
    == "5000000000000000000050000000000000000000"
}

test "pieces that don't join up aren't a loop" {
  down = Linear { first: 9, growth: -1 }
  pieces = triangle_pieces(down, down)
  needs = [down, Linear {}, Linear {}, Linear {}]
  expect verify(pieces[..3], needs) is none
  expect verify([pieces[0], pieces[2]], needs) is none
  expect verify([], needs) is none
}

test "however wrong the guess, each round that's accepted agrees with single steps" (seed: u64) {
  var rng = random.new(seed)
  for _ in 0..50 {
    var guesses = [Linear { first: 1 + rng.below(9), growth: -1 }; 3]
    for edit guess in guesses {
      if rng.below(3) == 0 { guess.first += rng.below(3) - 1 }
      if rng.below(3) == 0 { guess.growth += rng.below(3) - 1 }
    }

    needs = [guesses[2], Linear { growth: Int(rng.below(9) == 0) }, Linear {}, Linear {}]
    found = verify(triangle_pieces(guesses[0], guesses[1]), needs) else continue
    :limited(rounds) = found.round.rounds else panic("this program always stops")
    for count in 1..=rounds {
      start = State { counters: [guesses[2].first, 0, rng.below(5), 0] }
      whole = found.summary(count)
      expect whole.applied(start, Int.max_value())
        == plain.run(notation.parse(triangle), start, whole.steps)
    }
  }
}
