import random
import ./layout { Layout }
import ./layout_file
import ./luminaire { Lux }
import ./road { Length, Metres, Road }
import ./samples { one_lamp }

fn two_lanes() -> Grid {
  Grid {
    lane_widths: [3.5, 3.5],
    rows: [[2.0, 30.0], [8.0, 10.0], [5.0, 5.0], [4.0, 20.0], [12.0, 6.0], [9.0, 9.0]],
  }
}

fn exactly_met() -> LightingClass {
  LightingClass {
    name: "",
    max_spacing: 3,
    average: 10.0,
    minimum: 2.0,
    overall_uniformity: 0.2,
    lengthwise_uniformity: 0.5,
  }
}

test "the figures of a small grid, worked by hand" {
  expect Figures.of(two_lanes())
    == Figures { average: 10.0, minimum: 2.0, overall_uniformity: 0.2, lengthwise_uniformity: 0.5 }
}

test "a lane that's three times as wide counts three times as much, and only in the average" {
  grid = Grid { lane_widths: [1.5, 4.5], rows: [[20.0], [20.0], [20.0], [4.0], [4.0], [4.0]] }
  expect Figures.of(grid)
    == Figures { average: 8.0, minimum: 4.0, overall_uniformity: 0.5, lengthwise_uniformity: 1.0 }
}

test "lengthwise uniformity is that of the worst lane, whichever it is" {
  var grid = two_lanes()
  grid.rows[each(1, 4)] = [16.0, 4.0]
  expect Figures.of(grid).lengthwise_uniformity == 0.25
}

test "on a wide road, one odd point counts wherever it is" {
  (row, column, lux) = (each(0..24), each(0, 7, 15), each(2.0, 32.0))
  var grid = Grid {
    lane_widths: List.filled(8, 3.65),
    rows: List.filled(24, List<Lux>.filled(16, 8.0)),
  }

  grid.rows[row][column] = lux
  (average, minimum) = if lux == 2.0 { (7.984375, 2.0) } else { (8.0625, 8.0) }
  expect Figures.of(grid) == Figures {
    average,
    minimum,
    overall_uniformity: minimum / average,
    lengthwise_uniformity: if row % 3 == 1 { 0.25 } else { 1.0 },
  }
}

type LaneCount = Int where 1 <= it <= 12
type ColumnCount = Int where 1 <= it <= 40

// The lux are whole numbers, so every sum is exact in any order.
test "with equal lanes, the figures match a plain model" (
  lanes: LaneCount,
  width: Length,
  columns: ColumnCount,
  seed: u64,
) {
  var rng = random.new(seed)
  rows = List.filled_by(3 * lanes, _ => List.filled_by(columns, _ => 1 + rng.below(500)))

  var total = 0, darkest = 500, worst_pair = 1.0
  for index, row in rows {
    for lux in row {
      total += lux
      darkest = min(darkest, lux)
      if index % 3 != 1 { continue }
      for other in row { worst_pair = min(worst_pair, F64(lux) / F64(other)) }
    }
  }

  average = F64(total) / F64(3 * lanes * columns)
  grid = Grid {
    lane_widths: List.filled(lanes, width),
    rows: rows.map(row => row.map(lux => Lux(F64(lux)))),
  }

  expect Figures.of(grid) == Figures {
    average,
    minimum: F64(darkest),
    overall_uniformity: F64(darkest) / average,
    lengthwise_uniformity: worst_pair,
  }
}

type LaneMillimetres = Int where 1 <= it <= 6000  // a lane's width, of up to 6 m
type Widths = List<LaneMillimetres> where 1 <= it.size <= 12

// The model walks across the lanes in steps of a third of a millimetre, and reads the nearest row.
test "on any road, the average is that of the lanes' surface" (widths: Widths, spare: u16) {
  street = Road {
    carriageway_width: Metres.units(widths.sum() + Int(spare)),
    lane_widths: widths.map(width => Length(Metres.units(width))),
    length: 10,
  }

  grid = Grid.compute(Layout { ..layout_file.parse(one_lamp), road: street })
  var readings = List<F64>()
  for lane, width in widths {
    for step in 0..3 * width {
      readings.push(grid.rows[3 * lane + step / width].sum() / 10.0)
    }
  }

  expected = readings.sum() / F64(readings.size)
  figures = Figures.of(grid)
  expect (figures.average - expected).abs() <= 1e-10 * expected
  expect figures.overall_uniformity == figures.minimum / figures.average
}

test "an unlit road has no uniformity" {
  expect Figures.of(Grid { lane_widths: [3], rows: [[0.0], [0.0], [0.0]] })
    == Figures { average: 0.0, minimum: 0.0, overall_uniformity: 0.0, lengthwise_uniformity: 0.0 }
}

test "an unlit lane isn't hidden by a lit one" {
  var grid = two_lanes()
  grid.rows[1] = [0.0, 0.0]
  expect Figures.of(grid).lengthwise_uniformity == 0.0
}

test "a figure that equals its target meets it" {
  expect Figures.of(two_lanes()).meets(exactly_met())
}

test "one target that's just missed fails the class" (missed: Measure) {
  var class = exactly_met()
  match missed {
    :average => class.average = 10.000001
    :minimum => class.minimum = 2.000001
    :overall_uniformity => class.overall_uniformity = 0.200001
    :lengthwise_uniformity => class.lengthwise_uniformity = 0.500001
  }

  figures = Figures.of(two_lanes())
  expect not figures.meets(class)
  for comparison in figures.compare(class) {
    expect comparison.is_met() == (comparison.measure != missed)
  }
}
