import ./bands { colour_of }
import ./grid { Grid }

fn ppm_of(map: HeatMap) -> List<u8> {
  var bytes = List<u8>()
  write_ppm(map, piece => bytes.extend(piece))
  bytes
}

// Each point is in a different band: 0 and 1 in the first row, then 2 and 3, and then 4 and 5.
fn six_points() -> Grid { Grid { rows: [[0.0, 0.5], [1.0, 2.0], [3.0, 5.0]] } }

test "each point is a square, and the first row is at the bottom" {
  scale = each(1, 2, 5)
  var expected = copy "P6\n{2 * scale} {3 * scale}\n255\n".bytes
  for row in [[4, 5], [2, 3], [0, 1]] {
    for _ in 0..scale {
      for band in row {
        for _ in 0..scale { expected.extend(colour_of(band)) }
      }
    }
  }

  points = six_points()
  expect ppm_of(HeatMap { grid: points, scale }) == expected
}
