// The report on one layout.
import printf
import ./allowance { reaches }
import ./assessment { Comparison, Figures }
import ./grid { Grid }
import ./layout { Layout }
import ./printed_figure { digits_of }
import ./road { metres }

pub fn text(layout: Layout, grid: Grid, figures: Figures) -> Text {
  // The last word is on the class, which is met exactly when all four targets are.
  claim result.ends_with(": met\n") == figures.meets(layout.class)
  claim result.ends_with(": NOT MET\n") == not figures.meets(layout.class)

  // This carries the claims of lines_of over to the text.
  claim result == lines_of(layout, grid, figures).join("\n") + "\n"

  lines_of(layout, grid, figures).join("\n") + "\n"
}

// Whether a line is about this measure, and ends with the right verdict.
spec fn judges(line: [u8], label: [u8], is_met: Bool) -> Bool {
  line.starts_with(label) and line.ends_with(if is_met { "  met" } else { "  NOT MET" })
}

fn lines_of(layout: Layout, grid: Grid, figures: Figures) -> List<Text> {
  // The table has a line for each measure, with the verdict on that figure and its own target.
  spec class = layout.class
  claim result.size >= 6
  claim judges(
    result[result.size - 6],
    "Average illuminance",
    reaches(figures.average, class.average),
  )
  claim judges(
    result[result.size - 5],
    "Minimum illuminance",
    reaches(figures.minimum, class.minimum),
  )
  claim judges(
    result[result.size - 4],
    "Overall uniformity",
    reaches(figures.overall_uniformity, class.overall_uniformity),
  )
  claim judges(
    result[result.size - 3],
    "Lengthwise uniformity",
    reaches(figures.lengthwise_uniformity, class.lengthwise_uniformity),
  )
  claim result[result.size - 1].ends_with(if figures.meets(class) { ": met" } else { ": NOT MET" })

  var lines = describe_rows(layout)
  lines.push(describe_grid(layout, grid))
  lines.append(describe_unstudied(layout))
  lines.push("")
  lines.push(table_line("", "Result   ", "Target   ", ""))
  lines.append(figures.compare(layout.class).map(comparison => comparison_line(comparison)))
  lines.push("")
  name = printf.replace_control_chars(layout.class.name)
  lines.push("Class {name}: {verdict(figures.meets(layout.class))}")
  lines
}

fn describe_rows(layout: Layout) -> List<Text> {
  poles = layout.poles else return []
  ["Luminaires in rows: {layout.luminaires_in_rows()}, spaced {metres(poles.spacing)} m"]
}

fn describe_grid(layout: Layout, grid: Grid) -> Text {
  columns = grid.column_count()
  spacing = (F64(layout.study_length()) / F64(columns)).to_fixed(3)
  "Grid: {columns} points along the road, {spacing} m apart, by {grid.rows.size} across"
}

// Returns a line for each part of the road that the grid leaves out.
fn describe_unstudied(layout: Layout) -> List<Text> {
  var lines = List<Text>()
  strip = layout.road.edge_strip()
  if strip > 0.0 {
    lines.push("Not studied: {strip} m at each edge, which is in no lane")
  }

  length = layout.study_length()
  if layout.poles is some(poles) and length < poles.spacing {
    lines.push("Not studied: {metres(poles.spacing - length)} m of each pole spacing")
  }

  lines
}

fn comparison_line(comparison: Comparison) -> Text {
  claim judges(result, comparison.measure.label, reaches(comparison.value, comparison.target))

  (figure, target) = digits_of(comparison)
  unit = if comparison.measure.is_ratio { "   " } else { " lx" }
  table_line(comparison.measure.label, figure + unit, target + unit, verdict(comparison.is_met()))
}

fn table_line(label: Str, value: Str, target: Str, outcome: Str) -> Text {
  claim if outcome == "met" { judges(result, label, true) }
  claim if outcome == "NOT MET" { judges(result, label, false) }

  "{label.pad_end(21)} {value.pad_start(10)} {target.pad_start(10)}  {outcome}".trim_end()
}

fn verdict(is_met: Bool) -> Str {
  if is_met { "met" } else { "NOT MET" }
}
