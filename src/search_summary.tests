test "two or more spacings in succession are a range, and none has trailing zeros" {
  expect ranges([100], 2) == "100"
  expect ranges([44, 46], 2) == "44 to 46"
  expect ranges([44, 48], 2) == "44, 48"
  expect ranges([0.001, 0.251, 0.501, 1.001], 0.25) == "0.001 to 0.501, 1.001"
  expect ranges([9, 10, 10.5, 11, 12, 13, 13.5], 0.5) == "9, 10 to 11, 12, 13 to 13.5"
}
