// The whole numbers that a run counts with. The same code runs on an Int, which is quick, and on an
// Integer, which has any size. Arithmetic is exact or else fails, and on an Integer it never fails.
import big { Integer }
import splitmix
import ./checked { TooLarge }

pub spec fn overflows(n: Int) -> Bool { n < Int.min_value() or n > Int.max_value() }

pub spec fn series_sum(first: Int, growth: Int, count: Int) -> Int {
  (2 * first + (count - 1) * growth) * count / 2
}

pub trait Whole: Copy + Equal + Owned + Shown {
  // It's an Int, and so can overflow.
  spec is_narrow() -> Bool
  spec value(self) -> Int

  from_int(n: Int) -> Self uses nothing
    claim result.value() == n

  is_negative(self) -> Bool uses nothing
    claim result == (@value() < 0)

  is_zero(self) -> Bool uses nothing
    claim result == (@value() == 0)

  is_positive(self) -> Bool uses nothing
    claim result == (@value() > 0)

  is_below(self, other: Self) -> Bool uses nothing
    claim result == (@value() < other.value())

  equals(self, other: Self) -> Bool uses nothing
    claim result == (@value() == other.value())

  // Subtracts one count from another, which can't overflow.
  difference(self, other: Self) -> Self uses nothing
    proved require @value() >= 0, other.value() >= 0
    claim result.value() == @value() - other.value()

  plus(self, other: Self) -> Self fails TooLarge uses nothing
    claim fails == (Self.is_narrow() and overflows(@value() + other.value()))
    claim if succeeds { result.value() == @value() + other.value() }

  minus(self, other: Self) -> Self fails TooLarge uses nothing
    claim fails == (Self.is_narrow() and overflows(@value() - other.value()))
    claim if succeeds { result.value() == @value() - other.value() }

  times(self, other: Self) -> Self fails TooLarge uses nothing
    claim fails == (Self.is_narrow() and overflows(@value() * other.value()))
    claim if succeeds { result.value() == @value() * other.value() }

  // Divides, and rounds toward 0.
  over(self, divisor: Self) -> Self fails TooLarge uses nothing
    proved require divisor.value() != 0
    claim fails == (Self.is_narrow() and overflows(@value() / divisor.value()))
    claim if succeeds { result.value() == @value() / divisor.value() }

  remainder(self, modulus: Int) -> Int uses nothing
    proved require @value() >= 0, modulus >= 1
    claim result == @value() % modulus

  // Adds up `count` terms, which start with this number and go up by `growth`.
  series(self, growth: Self, count: Self) -> Self fails TooLarge uses nothing
    proved require count.value() >= 1
    claim fails
      == (Self.is_narrow() and overflows(series_sum(@value(), growth.value(), count.value())))
    claim if succeeds {
      result.value() == series_sum(@value(), growth.value(), count.value())
    }

  to_int(self) -> Int? uses nothing
    claim if result is some(n) { n == @value() } else { overflows(@value()) }

  widened(self) -> Integer uses nothing
    claim result.value() == @value()

  // Returns a word to hash a count by. It's the count itself, if that fits.
  digest(self) -> u64 uses nothing
}

pub Int is Whole {
  spec fn is_narrow() -> Bool { true }
  spec fn value(self) -> Int { self }
  fn from_int(n: Int) -> Int { n }
  fn is_negative(self) -> Bool { self < 0 }
  fn is_zero(self) -> Bool { self == 0 }
  fn is_positive(self) -> Bool { self > 0 }
  fn is_below(self, other: Int) -> Bool { self < other }
  fn equals(self, other: Int) -> Bool { self == other }
  fn difference(self, other: Int) -> Int { self - other }
  fn plus(self, other: Int) -> Int { @checked_add(other) else fail TooLarge {} }
  fn minus(self, other: Int) -> Int { @checked_sub(other) else fail TooLarge {} }
  fn times(self, other: Int) -> Int { @checked_mul(other) else fail TooLarge {} }
  fn over(self, divisor: Int) -> Int { @checked_div(divisor) else fail TooLarge {} }
  fn remainder(self, modulus: Int) -> Int { self % modulus }
  fn to_int(self) -> Int? { self }
  fn widened(self) -> Integer { Integer.from_int(self) }
  fn digest(self) -> u64 { u64.wrap(self) }

  fn series(self, growth: Int, count: Int) -> Int {
    ends = 2 * i128(self) + i128(count - 1) * growth
    twice = ends.checked_mul(count) else fail TooLarge {}
    Int.of(twice / 2) else fail TooLarge {}
  }
}

pub Integer is Whole {
  spec fn is_narrow() -> Bool { false }
  spec fn value(self) -> Int { Integer.value(self) }
  fn from_int(n: Int) -> Integer { Integer.from_int(n) }
  fn is_negative(self) -> Bool { @sign() < 0 }
  fn is_zero(self) -> Bool { @sign() == 0 }
  fn is_positive(self) -> Bool { @sign() > 0 }
  fn is_below(self, other: Integer) -> Bool { @compare(other) < 0 }
  fn equals(self, other: Integer) -> Bool { @compare(other) == 0 }
  fn difference(self, other: Integer) -> Integer { @sub(other) }
  fn plus(self, other: Integer) -> Integer { @add(other) }
  fn minus(self, other: Integer) -> Integer { @sub(other) }
  fn times(self, other: Integer) -> Integer { @mul(other) }

  fn over(self, divisor: Integer) -> Integer {
    (@div_rem_truncated(divisor) else panic("the divisor isn't 0")).quotient
  }

  fn remainder(self, modulus: Int) -> Int {
    division = @div_rem_floor(Integer.from_int(modulus)) else panic("the modulus isn't 0")
    division.remainder.to_int() else panic("a remainder is below its modulus")
  }

  fn series(self, growth: Integer, count: Integer) -> Integer {
    ends = @mul_int(2).add(count.sub_int(1).mul(growth))
    ends.mul(count).over(Integer.from_int(2))
  }

  fn to_int(self) -> Int? { Integer.to_int(self) }
  fn widened(self) -> Integer { self }

  // Every limb counts, since a counter that keeps doubling soon has only zeros in its lowest.
  fn digest(self) -> u64 {
    var word: u64 = 0
    for at, limb in @magnitude.limbs {
      word = if at == 0 { limb } else { splitmix.mix(word +% splitmix.increment) +% limb }
    }

    word
  }
}
