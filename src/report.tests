import ./assessment { Measure }
import ./layout { LuxTarget }
import ./layout_file
import ./luminaire { Lux }
import ./road { Lanes, Length, Metres }
import ./samples { high_street_rows, one_lamp }

fn report_on(source: Str) -> Text {
  sample = layout_file.parse(source)
  points = Grid.compute(sample)
  text(sample, points, Figures.of(points))
}

test "a target keeps all of its digits" {
  expect comparison_line(Comparison { measure: :overall_uniformity, value: 0.3339, target: 0.333 })
    == "Overall uniformity      0.333      0.333     met"
}

test "the printed numbers never contradict the verdict" (target: LuxTarget, other: LuxTarget) {
  // The verdict changes near the second of these.
  around = each(F64(target), target * (1.0 - 5e-10), target * (1.0 - 1e-9))
  for value in [around, around.nextafter(0.0), around.nextafter(1e300), F64(other)] {
    line = comparison_line(Comparison { measure: :minimum, value, target })
    [shown_value, shown_target] =
      line.words().filter_map(word => word.to_float()) else panic("a line has two numbers")
    is_met = not line.ends_with("NOT MET")
    expect shown_target == target and (shown_value >= shown_target) == is_met
    if value >= target {
      expect is_met
    } else if (target - value) / target >= 1e-9 {
      expect not is_met
    }
  }
}

type Hundredths = Int where 1 <= it <= 100

// Each row has a point on either side of the average, so every figure is known exactly.
test "a figure that's exactly a printed number reaches it, whatever its target" (
  lane_widths: Lanes,
  average: u16,
  ratio: Hundredths,
) {
  tenths = Int(average) + 1
  row = [ratio, 200 - ratio].map(share => Lux(F64.from_decimal(tenths * share, -3)))
  figures = Figures.of(Grid { lane_widths, rows: List.filled(3 * lane_widths.size, row) })
  (measure, value, exact) = each(
    (Measure.average, figures.average, F64.from_decimal(tenths, -1)),
    (Measure.overall_uniformity, figures.overall_uniformity, F64.from_decimal(ratio, -2)),
  )

  target = each(exact, 0.0, 1e-9, 1e-20, exact / (1.0 - 1e-9))
  line = comparison_line(Comparison { measure, value, target })
  [shown, _] = line.words().filter_map(word => word.to_float()) else panic("a line has two numbers")
  expect exact <= shown < exact * (1.0 + 1e-9)
  expect line.ends_with("NOT MET") == (target > exact)
}

test "each line has its own figure and verdict, and the class needs all four" {
  (average, average_line) = each(
    (5.0, "Average illuminance      5.00 lx    5.00 lx  met"),
    (4.999, "Average illuminance      4.99 lx    5.00 lx  NOT MET"),
  )
  (minimum, minimum_line) = each(
    (3.0, "Minimum illuminance      3.00 lx    3.00 lx  met"),
    (2.999, "Minimum illuminance      2.99 lx    3.00 lx  NOT MET"),
  )
  (overall_uniformity, overall_line) = each(
    (0.4, "Overall uniformity       0.40       0.40     met"),
    (0.399, "Overall uniformity       0.39       0.40     NOT MET"),
  )
  (lengthwise_uniformity, lengthwise_line) = each(
    (0.7, "Lengthwise uniformity    0.70       0.70     met"),
    (0.699, "Lengthwise uniformity    0.69       0.70     NOT MET"),
  )

  var sample = layout_file.parse(one_lamp)
  sample.class.lengthwise_uniformity = 0.7
  figures = Figures { average, minimum, overall_uniformity, lengthwise_uniformity }
  rows = [average_line, minimum_line, overall_line, lengthwise_line].join("\n")
  outcome = if rows.contains("NOT MET") { "NOT MET" } else { "met" }
  expect text(sample, Grid.compute(sample), figures)
    .ends_with("Target\n{rows}\n\nClass Lane: {outcome}\n")
}

test "a strip that's in no lane is pointed out" {
  expect not report_on(one_lamp).contains("Not studied")
  expect report_on(one_lamp.replace(`"carriageway_width": 3`, `"carriageway_width": 3.5`))
    .contains("\nNot studied: 0.25 m at each edge, which is in no lane\n")
}

test "what a study leaves out of each pole spacing is pointed out, to the millimetre" {
  (length, left_out) = each(
    (Metres(0.001), "47.999"),
    (Metres(28), "20"),
    (Metres(47.999), "0.001"),
    (Metres(48), ""),
    (Metres(48.001), ""),
  )

  var street = layout_file.parse(high_street_rows)
  street.road.length = Length(length)
  expect describe_unstudied(street)
    == if left_out == "" { [] } else { ["Not studied: {left_out} m of each pole spacing"] }
}

test "a class's name can't add lines to the report" {
  forged = report_on(one_lamp.replace(`"Lane"`, `"A\nClass B"`))
  expect forged.lines().size == report_on(one_lamp).lines().size
}

// Changes one byte of a valid layout, or cuts it short there.
test "a damaged layout is refused or assessed, and never panics" (position: u16, new_byte: u8?) {
  var source = copy one_lamp.bytes
  index = Int(position) % source.size
  if new_byte is some(byte) { source[index] = byte } else { source.truncate(index) }
  damaged = layout_file.parse(source) catch _ { return }
  points = Grid.compute(damaged)
  expect text(damaged, points, Figures.of(points)).starts_with("Grid: ")
}
