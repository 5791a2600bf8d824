import ./layout { LuxTarget }

test "a shortfall of one part in a billion never reaches, and a rounding error does" (
  drawn: LuxTarget,
) {
  mark = 1e-300 + drawn / 2.0
  expect reaches(mark, mark) and reaches(mark * (1.0 - 1e-10), mark)
  expect not reaches(mark * (1.0 - 1e-9), mark)
}

test "darkness reaches 0, and nothing more" {
  expect reaches(0.0, 0.0)
  expect not reaches(0.0, 5e-324)
}

test "a figure is raised to a round number only within the allowance" {
  expect roundest_reached(4.999999999999999) == 5.0
  expect roundest_reached(0.09999999999999999) == 0.1
  expect roundest_reached(0.28999999999999987) == 0.29
  expect roundest_reached(0.5) == 0.5
  expect roundest_reached(0.0) == 0.0
  expect roundest_reached(4.999999995) == 4.999999995
  expect roundest_reached(0.5123456789123456) == 0.512345679
}
