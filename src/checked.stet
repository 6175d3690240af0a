// What happens when a number gets too large.

// A number doesn't fit in an Int, or is above a run's limit.
pub data TooLarge {}

// Adds up counts of candidates, of which no hunt could get through 2^63.
pub inline fn count(a: Int, b: Int) -> Int {
  a.checked_add(b) else panic("there are too many candidates to count")
}
