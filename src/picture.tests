import ./bands { colour_of }
import ./grid { Grid }

fn ppm_of(picture: Picture) -> List<u8> {
  var bytes = List<u8>()
  picture.write_ppm(piece => bytes.extend(piece))
  bytes
}

// Each point is in a different band: 0 and 1 in the first row, then 2 and 3, and then 4 and 5.
fn six_points() -> Grid {
  Grid { lane_widths: [3], rows: [[0.0, 0.5], [1.0, 2.0], [3.0, 5.0]] }
}

test "each point is a square, and the first row is at the bottom" {
  scale = each(1, 2, 5)
  var expected = copy "P6\n{2 * scale} {3 * scale}\n255\n".bytes
  for row in [[4, 5], [2, 3], [0, 1]] {
    for _ in 0..scale {
      for band in row {
        for _ in 0..scale { expected.extend(colour_of(band)) }
      }
    }
  }

  points = six_points()
  expect ppm_of(Picture { map: HeatMap { grid: points, scale }, legend: none }) == expected
}

test "the legend is whole and below the map, whichever is wider" {
  (scale, width, height) = each((1, 618, 85), (300, 632, 982))
  points = six_points()
  key = Legend.new()
  picture = Picture { map: HeatMap { grid: points, scale }, legend: Legend.new() }
  expect (picture.width(), picture.height()) == (width, height)
  expect picture.pixel(15, 16) == legend.background
  expect picture.pixel(16, 16) == colour_of(4)
  for y in 0..legend.height {
    for x in 0..legend.width {
      expect picture.pixel(16 + x, 32 + 3 * scale + y) == key.pixel(x, y)
    }
  }
}
