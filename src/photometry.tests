fn eight_planes() -> IntensityTable {
  IntensityTable {
    c_angles: [0.0, 45.0, 90.0, 135.0, 180.0, 225.0, 270.0, 315.0],
    gamma_angles: [0.0, 60.0, 90.0],
    candela: [
      [100.0, 400.0, 0.0],
      [100.0, 800.0, 40.0],
      [100.0, 300.0, 0.0],
      [100.0, 250.0, 1.0],
      [100.0, 200.0, 2.0],
      [100.0, 150.0, 3.0],
      [100.0, 90.0, 4.0],
      [100.0, 50.0, 8.0],
    ],
  }
}

test "an entry's own angles give that entry" {
  lamp = eight_planes()
  for plane, c in lamp.c_angles {
    for cone, gamma in lamp.gamma_angles {
      expect intensity(lamp, c, gamma) == lamp.candela[plane][cone]
    }
  }
}

test "between entries, the intensity is linear in each angle" {
  expect intensity(eight_planes(), 0.0, 15.0) == 175.0
  expect intensity(eight_planes(), 11.25, 60.0) == 500.0
  expect intensity(eight_planes(), 22.5, 75.0) == 310.0
}

test "past the last plane, the table wraps round to the first" {
  expect intensity(eight_planes(), 337.5, 60.0) == 225.0
  expect intensity(eight_planes(), 360.0, 60.0) == 400.0
}

test "a table may have its own plane at 360 degrees" {
  lamp = IntensityTable {
    c_angles: [0.0, 45.0, 90.0, 135.0, 180.0, 225.0, 270.0, 315.0, 360.0],
    gamma_angles: [0.0, 90.0],
    candela: [10.0, 130.0, 130.0, 130.0, 130.0, 130.0, 130.0, 50.0, 10.0].map(top => [10.0, top]),
  }

  expect intensity(lamp, 337.5, 45.0) == 20.0
  expect intensity(lamp, 360.0, 45.0) == 10.0
}

test "one plane is the same all round" (c: CAngle) {
  lamp = IntensityTable { c_angles: [0.0], gamma_angles: [0.0, 180.0], candela: [[90.0, 10.0]] }
  expect intensity(lamp, c, 45.0) == 70.0
}

test "equal entries give exactly that intensity" (level: Candela, c: CAngle, gamma: DownwardGamma) {
  lamp = IntensityTable {
    c_angles: [0.0, 35.0, 70.0, 113.0, 157.0, 200.0, 241.0, 280.0, 323.0],
    gamma_angles: [0.0, 97.0],
    candela: List.filled(9, [level, level]),
  }

  expect intensity(lamp, c, gamma) == level
}

// Half a table that stops short of the mirror at both ends.
fn five_planes() -> IntensityTable {
  IntensityTable {
    c_angles: [100.0, 140.0, 180.0, 220.0, 250.0],
    gamma_angles: [0.0, 60.0, 90.0],
    candela: eight_planes().candela[..5],
    mirrored: true,
  }
}

test "a mirrored table has the light of 180 minus C on its other side" {
  (given, reflected, candela) =
    each((120.0, 60.0, 600.0), (180.0, 0.0, 300.0), (180.0, 360.0, 300.0), (235.0, 305.0, 225.0))
  expect intensity(five_planes(), given, 60.0) == candela
  expect intensity(five_planes(), reflected, 60.0) == candela
}

test "a mirrored table's first and last rows hold across the mirror" {
  expect intensity(five_planes(), each(80.0, 85.0, 90.0, 99.0, 100.0), 75.0) == 200.0
  expect intensity(five_planes(), each(250.0, 251.0, 270.0, 280.0, 290.0), 75.0) == 101.0
}

type Offset = F64 where 0.0 <= it <= 22.5

// Returns a half table whose end planes are this far from the mirror. Its entries at gamma 0 are
// kept within the tenth that's allowed.
fn half_table(start: Offset, end: Offset, entries: [[Candela; 3]; 6]) -> IntensityTable {
  IntensityTable {
    c_angles: [90.0 + start, 130.1, 163.7, 199.9, 233.3, 270.0 - end],
    gamma_angles: [0.0, 33.3, 90.0],
    candela: entries.map(row => [min(row[0], row[1] / 10.0), row[1], row[2]]),
    mirrored: true,
  }
}

test "a mirrored table's own angles give its own entries" (
  start: Offset,
  end: Offset,
  entries: [[Candela; 3]; 6],
) {
  lamp = half_table(start, end, entries)
  for plane, c in lamp.c_angles {
    for cone, gamma in lamp.gamma_angles {
      expect intensity(lamp, c, gamma) == lamp.candela[plane][cone]
    }
  }
}

test "a mirrored table is the same at C and at 180 minus C, but for rounding" (
  start: Offset,
  end: Offset,
  entries: [[Candela; 3]; 6],
  c: CAngle,
  gamma: DownwardGamma,
) {
  lamp = half_table(start, end, entries)
  difference = intensity(lamp, c, gamma) - intensity(lamp, (180.0 - c).floor_mod(360.0), gamma)
  expect difference.abs() <= 1e-13 * entries.sum(row => row.sum(entry => F64(entry)))
}
