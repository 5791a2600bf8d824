// How a figure and its target are printed, so that the two always agree with their verdict.
import ./allowance { reaches }
import ./assessment { Comparison }

// No F64 needs more significant digits than this, so decimal_digits never returns more.
const max_digits = 17

// Returns the figure and then its target. With every digit of the target shown, and the figure
// rounded down to as many places, the two printed numbers always compare as the uncut ones do.
pub fn digits_of(comparison: Comparison) -> (Text, Text) {
  places = max(2, split_at_point(comparison.target).1.size)
  (rounded_down(figure_to_print(comparison), places), rounded_down(comparison.target, places))
}

// Returns the figure with the allowance for rounding, before it's cut to its places.
fn figure_to_print(comparison: Comparison) -> F64 {
  claim (result >= comparison.target) == comparison.is_met()
  claim reaches(comparison.value, result)

  figure = roundest_reached(comparison.value)
  if comparison.is_met() { max(figure, comparison.target) } else { figure }
}

// Returns the number with the fewest digits that a figure reaches, from the figure itself upward.
// So 4.999999999999999 gives 5.
fn roundest_reached(figure: F64) -> F64 {
  claim reaches(figure, result)

  (digits, exponent) = figure.decimal_digits() else panic("a figure is finite")
  for dropped in reverse 1..=max_digits {
    rounded_up = F64.from_decimal(digits.ceil_div(10.pow(dropped)), exponent + dropped)
    if reaches(figure, rounded_up) { return rounded_up }
  }

  figure
}

// This cuts the digits, since arithmetic would round: 0.29 * 100.0 is just under 29.
fn rounded_down(value: F64, places: Int) -> Text {
  (whole, fraction) = split_at_point(value)
  "{whole}.{fraction.first_bytes(places).pad_end(places, '0')}"
}

fn split_at_point(value: F64) -> (Text, Text) {
  digits = value.without_exponent()
  (whole, fraction) = digits.cut('.')
  (whole, fraction else "")
}
