// The report's text.
import printf
import ./assessment { Comparison, Figures }
import ./grid { Grid }
import ./layout { Layout }

pub fn text(layout: Layout, grid: Grid, figures: Figures) -> Text {
  var lines = describe_grid(layout, grid)
  lines.push("")
  lines.push(table_line("", "Result   ", "Target   ", ""))
  for comparison in figures.compare(layout.class) { lines.push(comparison_line(comparison)) }
  lines.push("")
  name = printf.replace_control_chars(layout.class.name)
  lines.push("Class {name}: {verdict(figures.meets(layout.class))}")
  lines.join("\n") + "\n"
}

fn describe_grid(layout: Layout, grid: Grid) -> List<Text> {
  columns = grid.column_count()
  spacing = (F64(layout.road.length) / F64(columns)).to_fixed(3)
  var lines: List<Text> = [
    "Grid: {columns} points along the road, {spacing} m apart, by {grid.rows.size} across",
  ]

  strip = layout.road.edge_strip()
  if strip > 0.0 {
    lines.push("Not studied: {strip} m at each edge, which is in no lane")
  }

  lines
}

fn comparison_line(comparison: Comparison) -> Text {
  // With every digit of the target shown, and the value rounded down to as many places, the two
  // printed numbers always compare as the exact ones do.
  places = max(2, split_at_point(comparison.target).1.size)
  unit = if comparison.measure.is_ratio { "   " } else { " lx" }
  table_line(
    comparison.measure.label,
    rounded_down(comparison.value, places) + unit,
    rounded_down(comparison.target, places) + unit,
    verdict(comparison.is_met()),
  )
}

fn table_line(label: Str, value: Str, target: Str, outcome: Str) -> Text {
  "{label.pad_end(21)} {value.pad_start(10)} {target.pad_start(10)}  {outcome}".trim_end()
}

fn verdict(is_met: Bool) -> Str {
  if is_met { "met" } else { "NOT MET" }
}

// This cuts the digits, since arithmetic would round: 0.29 * 100.0 is just under 29.
fn rounded_down(value: F64, places: Int) -> Text {
  (whole, fraction) = split_at_point(value)
  "{whole}.{fraction.first_bytes(places).pad_end(places, '0')}"
}

fn split_at_point(value: F64) -> (Text, Text) {
  digits = value.without_exponent()
  (whole, fraction) = digits.cut('.')
  (whole, fraction else "")
}
