// Programs that are far too slow to single step. Each is built for a number that's passed in, so
// that a test can also step through a small one.
import ./builder { Builder, build }
import ./machine { Amount, Instruction }

const a = 0
const b = 1
const c = 2
const d = 3

pub table Demo | number: Amount | about: Str {
  square       | 3_000_000      | "squares 3,000,000 into c, with a loop inside a loop"
  cube         | 1_000_000      | "counts to a million cubed in d, with loops nested three deep"
  triangle     | 1_000_000_000  | "adds up 1 to a billion in c, with inner loops that shrink"
  factorial    | 19             | "works out 19! in b, with a leap for each multiplication"
  fibonacci    | 85             | "works out the 85th Fibonacci number in b"
  collatz      | 63_728_127     | "counts in d the Collatz steps from 63,728,127 down to 1"
  treadmill    | 1              | "never stops, as it carries an ever larger load to and fro"
}

pub fn Demo.program(self) -> List<Instruction> { @program_for(@number) }

fn Demo.program_for(self, n: Amount) -> List<Instruction> {
  build((edit code) => {
    match self {
      :square => square(edit code, n)
      :cube => cube(edit code, n)
      :triangle => triangle(edit code, n)
      :factorial => factorial(edit code, n)
      :fibonacci => fibonacci(edit code, n)
      :collatz => collatz(edit code, n)
      :treadmill => treadmill(edit code, n)
    }
  })
}

// Adds a to c, by way of d, which has to be 0.
fn add_a_to_c(edit code: Builder) {
  code.pour(a, [c, d])
  code.pour(d, [a])
}

// Adds a times b to c, and empties b.
fn multiply(edit code: Builder) { code.count_down(b, add_a_to_c) }

fn square(edit code: Builder, n: Amount) {
  code.add(a, n)
  code.add(b, n)
  multiply(edit code)
}

fn cube(edit code: Builder, n: Amount) {
  code.add(a, n)
  code.count_down(a, (edit layer) => {
    layer.add(b, n)
    layer.count_down(b, (edit row) => {
      row.add(c, n)
      row.pour(c, [d])
    })
  })
}

fn triangle(edit code: Builder, n: Amount) {
  code.add(a, n)
  code.forever((edit round) => {
    add_a_to_c(edit round)
    round.take_or_stop(a)
  })
}

fn factorial(edit code: Builder, n: Amount) {
  code.add(a, n)
  code.add(b, 1)
  code.forever((edit round) => {
    multiply(edit round)
    round.pour(c, [b])

    // Count a down, and stop before it would multiply by 0.
    round.take_or_stop(a)
    round.take_or_stop(a)
    round.add(a, 1)
  })
}

// Each round turns the pair (b, c) into (c, b + c).
fn fibonacci(edit code: Builder, n: Amount) {
  code.add(a, n)
  code.add(c, 1)
  code.count_down(a, (edit round) => {
    round.pour(b, [d])
    round.pour(c, [b, d])
    round.pour(d, [c])
  })
}

fn collatz(edit code: Builder, n: Amount) {
  code.add(a, n)
  code.forever((edit round) => {
    // Stop if a is 1.
    round.take_or_stop(a)
    round.take_or_stop(a)
    round.add(a, 2)

    // Halve a into b, with the remainder in c.
    round.count_down(a, (edit pair) => {
      pair.branch(a, (edit whole) => whole.add(b, 1), (edit odd) => odd.add(c, 1))
    })

    round.branch(c, triple_odd, (edit even) => even.pour(b, [a]))
    round.add(d, 1)
  })
}

// For the odd number 2b + 1, puts three times it plus 1 in a.
fn triple_odd(edit code: Builder) {
  code.add(a, 4)
  code.count_down(b, (edit round) => round.add(a, 6))
}

// It would stop if the load that it brings back were ever empty.
fn treadmill(edit code: Builder, n: Amount) {
  code.add(a, n)
  code.forever((edit round) => {
    round.pour(a, [b])
    round.pour(b, [a])
    round.take_or_stop(a)
    round.add(a, 2)
  })
}
