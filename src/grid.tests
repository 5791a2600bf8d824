import math { pi }
import ./intensity_table { IntensityTable }
import ./layout { Poles }
import ./layout_file
import ./luminaire { Luminaire }
import ./pole_row { PoleRow }
import ./road { Road }
import ./samples { high_street_rows, one_lamp }

test "the point under a lamp gets its intensity over the height squared, less maintenance" {
  grid = Grid.compute(layout_file.parse(one_lamp))
  expect (grid.rows.size, grid.column_count()) == (3, 10)
  expect grid.rows[1][0] == 8.0
}

test "a road with no luminaires is dark" {
  grid = Grid.compute(Layout { ..layout_file.parse(one_lamp), listed: [] })
  expect grid.rows.all(row => row.all(lux => lux == 0.0))
}

test "a thousand luminaires all count, however far away they are" {
  distance = each(0.0, 300.0, 999_000.0)
  far = Luminaire { type_name: "globe", x: 0.5 - distance, y: 1.5, height: 10 }
  grid = Grid.compute(Layout { ..layout_file.parse(one_lamp), listed: List.filled(1000, far) })
  expected = 1000.0 * 0.8 * 1000.0 * 10.0 / (distance * distance + 100.0).pow(1.5)
  expect (grid.rows[1][0] - expected).abs() <= 1e-12 * expected
}

// The model's types of luminaire. Each is a formula that a table can hold exactly. No two sides of
// the first two are alike, and the third is given as half a table.
table Kind | power: F64 {
  weak     | 1.0
  strong   | 7.0
  mirrored | 3.0
}

fn model_candela(kind: Kind, c: F64, gamma: F64) -> F64 {
  if kind is not :mirrored {
    return kind.power * (100.0 + min(c, 3.0 * (360.0 - c))) * gamma
  }

  // This goes by the angle to C 90, either way round, and is level beyond the table's two ends.
  from_ahead = min((c - 90.0).abs(), 450.0 - c)
  kind.power * (300.0 - from_ahead.clamp(7.5, 160.0)) * gamma
}

fn table_for(kind: Kind) -> IntensityTable {
  mirrored = kind is :mirrored
  c_angles: List<intensity_table.CAngle> = if mirrored {
    [97.5, 135.0, 170.0, 205.0, 250.0]
  } else {
    [0.0, 40.0, 60.0, 100.0, 135.0, 180.0, 225.0, 270.0, 300.0, 325.0]
  }

  gamma_angles: List<intensity_table.Gamma> = [0.0, 10.0, 55.0, 100.0, 180.0]
  candela =
    c_angles.map(c => gamma_angles.map(g => intensity_table.Candela(model_candela(kind, c, g))))
  IntensityTable { c_angles, gamma_angles, candela, mirrored }
}

type Place = Int where -20 <= it <= 50
type Height = Int where 1 <= it <= 15
type Degrees = Int where -180 <= it <= 180
data Pole { kind: Kind, x: Place, y: Place, height: Height, tilt: Degrees, rotation: Degrees }

// Plain trigonometry, which shares nothing with the program's matrices.
fn model_lux(pole: Pole, x: F64, y: F64) -> F64 {
  (dx, dy, height) = (x - F64(pole.x), y - F64(pole.y), F64(pole.height))
  (tilt, rotation) = (F64(pole.tilt) * pi / 180.0, F64(pole.rotation) * pi / 180.0)
  sideways = dx * rotation.cos() + dy * rotation.sin()
  ahead = dy * rotation.cos() - dx * rotation.sin()
  forward = ahead * tilt.cos() - height * tilt.sin()
  down = ahead * tilt.sin() + height * tilt.cos()
  if down < 1e-11 { return 0.0 }

  c = (forward.atan2(sideways) * 180.0 / pi).floor_mod(360.0)
  gamma = (sideways.hypot(forward) / down).atan() * 180.0 / pi
  model_candela(pole.kind, c, gamma) * height / (dx * dx + dy * dy + height * height).pow(1.5)
}

test "every point matches a plain model" (poles: List<Pole>) {
  layout = Layout {
    ..layout_file.parse(one_lamp),
    road: Road { carriageway_width: 10, lane_widths: [3, 6], length: 33 },
    types: Frozen.of(Map.of(Kind.all, kind => (Text(kind.name), table_for(kind)))),
    listed: poles.map(pole => Luminaire {
      type_name: pole.kind.name,
      x: F64(pole.x),
      y: F64(pole.y),
      height: road.Metres(pole.height),
      tilt: F64(pole.tilt),
      rotation: F64(pole.rotation),
    }),
  }

  grid = Grid.compute(layout)
  expect (grid.rows.size, grid.column_count()) == (6, 11)
  for row, y in [1.0, 2.0, 3.0, 4.5, 6.5, 8.5] {
    for column in 0..11 {
      expected = 0.8 * poles.sum(pole => model_lux(pole, 1.5 + 3.0 * F64(column), y))
      expect (grid.rows[row][column] - expected).abs() <= 1e-9 * (1.0 + expected)
    }
  }
}

type Spacing = Int where 5 <= it <= 200

test "rows give the same light as their luminaires listed one by one" (
  poles: List<(Pole, Bool)>,
  spacing: Spacing,
) {
  if poles.is_empty() { return }

  var in_rows = layout_file.parse(high_street_rows)
  in_rows.road = Road { carriageway_width: 6, lane_widths: [6], length: 15 }
  in_rows.listed = [Luminaire { type_name: "street", x: 3.0, y: 1.0, height: 6 }]
  rows = poles.map(((pole, staggered)) => PoleRow {
    type_name: "street",
    y: F64(pole.y),
    height: road.Metres(pole.height),
    tilt: F64(pole.tilt),
    rotation: F64(pole.rotation),
    staggered,
  })

  in_rows.poles = Poles { rows, spacing: road.Metres(spacing) }

  var listed = copy in_rows.listed
  for PoleRow { type_name, y, height, tilt, rotation, staggered } in rows {
    for multiple in -40..40 {
      x = (F64(multiple) + if staggered { 0.5 } else { 0.0 }) * F64(spacing)
      if -10.0 * F64(height) <= x <= 15.0 + 10.0 * F64(height) {
        listed.push(Luminaire { type_name, x, y, height, tilt, rotation })
      }
    }
  }

  expect in_rows.luminaires_in_rows() == listed.size - 1
  expect Grid.compute(in_rows) == Grid.compute(Layout { ..in_rows, listed, poles: none })
}

test "a row lights the road from beyond the range of a listed luminaire's x" {
  var tall = layout_file.parse(one_lamp)
  tall.listed = []
  row = PoleRow { type_name: "globe", y: 1.5, height: 1_000_000 }
  tall.poles = Poles { rows: [row], spacing: 1_000_000 }
  distances = List.filled_by(21, pole => (F64(pole - 10) * 1e6 - 0.5).hypot(1e6))
  expected = distances.sum(distance => 0.8 * 1000.0 * 1e6 / distance.powi(3))
  expect (Grid.compute(tall).rows[1][0] - expected).abs() <= 1e-12 * expected
}
