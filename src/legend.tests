test "the bar has every band's colour, in order" {
  legend = Legend.new()
  var seen = List.filled_by(width, x => legend.pixel(x, 0))
  seen.dedup()
  expect seen == [background] + List.filled_by(steps.size, band => colour_of(band)) + [background]
}

test "no band can be mistaken for the background" {
  expect colour_of(each(0..steps.size)) != background
}

// Reads back a row of dots from the labels.
fn Legend.dots_around(self, centre: Int, count: Int, row: Int) -> Text {
  left = centre - count * dot_size / 2
  List
    .filled_by(count, dot => {
      if @pixel(left + dot * dot_size, label_top + row * dot_size) == ink { "#" } else { "." }
    })
    .join("")
}

test "each label is under the place where its own band starts" {
  (label, lux) = each(("0.5", 0.5), ("7.5", 7.5), ("20", 20.0), ("100", 100.0))
  legend = Legend.new()
  colour = colour_of(bands.band_of(lux))
  start = List.filled_by(width, x => legend.pixel(x, 0)).find(colour) else panic("it's in the bar")
  for row in 0..font.height {
    expected = font.dots(label, row)
    expect legend.dots_around(start, expected.size, row) == expected
  }
}
