// Arithmetic that's exact, or else fails.

// A number doesn't fit in an Int.
pub data TooLarge {}

pub fn sum(a: Int, b: Int) -> Int { a.checked_add(b) else fail TooLarge {} }

pub fn product(a: Int, b: Int) -> Int { a.checked_mul(b) else fail TooLarge {} }

// Adds up counts of candidates, of which no hunt could get through 2^63.
pub inline fn count(a: Int, b: Int) -> Int {
  a.checked_add(b) else panic("there are too many candidates to count")
}
