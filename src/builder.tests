import ./notation

test "a loop jumps back to its test, and leaves when the counter is 0" {
  program = build((edit code) => {
    code.add(0, 9)
    code.pour(0, [1, 2])
    code.take_or_stop(1)
  })

  expect notation.format(program) == "a+9B a-CE b+1D c+1B b-.."
}

test "both sides of a branch go on to what follows it" {
  program = build((edit code) => {
    code.forever((edit round) => {
      round.branch(0, (edit taken) => taken.add(1, 2), (edit empty) => empty.add(2, 3))
      round.take_or_stop(3)
    })
  })

  expect notation.format(program) == "a-BC b+2D c+3D d-A."
}
