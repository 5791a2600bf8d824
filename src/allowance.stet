// The allowance for rounding, which lets light that's exactly on a number reach it.

// This is half of the one part in a billion that must never count. That leaves as much room for
// light that's rounded up as for light that's rounded down.
const allowance = 5e-10

// Whether light or a figure reaches a target, a step of the legend or a printed number.
pub fn reaches(value: F64, mark: F64) -> Bool {
  claim if value >= mark or (value >= 0.0 and value * (1.0 + 4e-10) >= mark) { result }
  claim if result { is_within_a_billionth(value, mark) }

  value >= mark or value * (1.0 + allowance) >= mark
}

// Whether any shortfall is safely under one part in a billion.
pub spec fn is_within_a_billionth(value: F64, mark: F64) -> Bool {
  value >= mark or (value > 0.0 and value * (1.0 + 6e-10) >= mark)
}

pub proof fn more_light_is_no_further_short(value: F64, mark: F64) {
  claim if is_within_a_billionth(value, mark) {
    every more: F64 {
      if more >= value { is_within_a_billionth(more, mark) }
    }
  }
}
