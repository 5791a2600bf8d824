test "a band starts at its step, but for the allowance for rounding" {
  band = each(1..steps.size)
  expect band_of(steps[band]) == band
  expect band_of(steps[band].nextafter(0.0)) == band
  expect band_of(steps[band] * (1.0 - 1e-9)) == band - 1
}

test "the first and last bands take the extremes" {
  expect colour_of(band_of(0.0)) == [0, 0, 4]
  expect colour_of(band_of(1e30)) == [255, 255, 255]
}

fn lightness(colour: Colour) -> F64 {
  0.2126 * F64(colour[0]) + 0.7152 * F64(colour[1]) + 0.0722 * F64(colour[2])
}

test "each band is lighter than the one before, and easy to tell from it" {
  band = each(1..steps.size)
  (before, after) = (colour_of(band - 1), colour_of(band))
  expect lightness(after) > lightness(before)
  expect [0, 1, 2].any(channel => (Int(after[channel]) - Int(before[channel])).abs() >= 20)
}
