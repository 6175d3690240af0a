import big { Integer }

fn power_of_ten(zeros: Size) -> Integer { Integer.from_int(10).pow(zeros) }

test "a number in full has a comma between each three digits, and its sign in front" {
  (zeros, start) = each((21, "1"), (22, "10"), (23, "100"))
  expected = "{start},000,000,000,000,000,012,345"
  expect in_full(power_of_ten(zeros).add_int(12_345)) == expected
  expect in_full(power_of_ten(zeros).add_int(12_345).neg()) == "-{expected}"
  expect in_full(power_of_ten(9999)) == "1{",000".repeat(3333)}"
}

test "a number that fits in an Int is written as one" (n: Int) {
  expect in_full(Integer.from_int(n)) == n.with_commas() and in_brief(n) == n.with_commas()
}

test "only a number of more than 40 digits is shortened, and a sign isn't a digit" {
  expect in_brief(power_of_ten(40).sub_int(1)) == "9{",999".repeat(13)}"
  expect in_brief(power_of_ten(40).sub_int(1).neg()) == "-9{",999".repeat(13)}"
  expect in_brief(power_of_ten(40)) == "100000...000000 (41 digits)"
  expect in_brief(power_of_ten(40).neg()) == "-100000...000000 (41 digits)"
  expect in_brief(power_of_ten(1233).add_int(7)) == "100000...000007 (1,234 digits)"
}
