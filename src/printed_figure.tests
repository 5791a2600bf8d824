test "numbers are rounded down" {
  expect rounded_down(0.29, 2) == "0.29"
  expect rounded_down(0.3999999, 2) == "0.39"
  expect rounded_down(20.0, 2) == "20.00"
  expect rounded_down(1e-30, 2) == "0.00"
}

test "a figure is raised to a round number only within the allowance" {
  expect roundest_reached(4.999999999999999) == 5.0
  expect roundest_reached(0.09999999999999999) == 0.1
  expect roundest_reached(0.28999999999999987) == 0.29
  expect roundest_reached(0.5) == 0.5
  expect roundest_reached(0.0) == 0.0
  expect roundest_reached(4.999999995) == 4.999999995
  expect roundest_reached(0.5123456789123456) == 0.512345679
}
