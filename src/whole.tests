fn results<N: Whole>(a: N, b: N) -> List<N?> {
  [
    some(a.plus(b)) catch _ { none },
    some(a.minus(b)) catch _ { none },
    some(a.times(b)) catch _ { none },
    if b.is_zero() {
      none
    } else {
      some(a.over(b)) catch _ { none }
    },
  ]
}

fn comparisons<N: Whole>(a: N, b: N) -> List<Bool> {
  [a.is_negative(), a.is_zero(), a.is_positive(), a.is_below(b), a.equals(b)]
}

test "an Int gives what an Integer does, and fails just if that doesn't fit" (a: Int, b: Int) {
  (wide_a, wide_b) = (Integer.from_int(a), Integer.from_int(b))
  expect results(a, b) == results(wide_a, wide_b).map(result => result?.to_int())
  expect comparisons(a, b) == comparisons(wide_a, wide_b)
}

test "an Integer goes on where an Int fails" {
  expect Int.min_value().over(-1) fails TooLarge {}
  least = Integer.from_int(Int.min_value())
  expect least.over(Integer.from_int(-1)).decimal() == "9223372036854775808"
  expect least.times(least).decimal() == "85070591730234615865843651857942052864"
}

test "a count has the same digest in either form" (n: Int) {
  if n >= 0 { expect Integer.from_int(n).digest() == n.digest() }
}

test "counts that differ only past 64 bits have different digests" {
  expect Set.of(List.filled_by(500, bits => Integer.from_int(1).shl(bits).digest())).size == 500
}
