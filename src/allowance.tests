import ./assessment { Figures }
import ./bands
import ./grid { Grid }
import ./heat_map { HeatMap }
import ./intensity_table { IntensityTable }
import ./layout { Layout, LuxTarget, Poles }
import ./layout_file
import ./luminaire { Luminaire }
import ./pole_row { PoleRow }
import ./report
import ./road { Metres, Road }
import ./samples { exact_tie, legend_steps }
import ./search { Search }

test "a shortfall of one part in a billion never reaches, and a rounding error does" (
  drawn: LuxTarget,
) {
  mark = 1e-300 + drawn / 2.0
  expect reaches(mark, mark) and reaches(mark * (1.0 - 1e-10), mark)
  expect not reaches(mark * (1.0 - 1e-9), mark)
}

test "darkness reaches 0, and nothing more" {
  expect reaches(0.0, 0.0)
  expect not reaches(0.0, 5e-324)
}

type Unit = Int where 1 <= it <= 60  // in decimetres
type Percent = Int where 1 <= it <= 100
type Lean = Int where -30 <= it <= 30

// Returns a lane whose 10 by 3 points are 1 by 8 units apart. A lamp with the same intensity all
// round is 12 units above the middle row's first point.
fn lane_to_scale(unit: Unit, factor: Percent, candela: F64, tilt: Lean) -> Layout {
  size = Metres.units(100 * unit)
  lamp = IntensityTable {
    c_angles: [0.0],
    gamma_angles: [0.0, 90.0],
    candela: [[candela, candela]],
  }

  var lane = layout_file.parse(exact_tie)
  lane.road = Road { carriageway_width: size * 24, lane_widths: [size * 24], length: size * 10 }
  lane.class.max_spacing = size
  lane.maintenance_factor = F64.from_decimal(factor, -2)
  lane.types = Frozen.of(Map.of_pairs([("even", lamp)]))
  (x, y) = (F64(size) / 2.0, F64(size * 12))
  lane.listed = [Luminaire { type_name: "even", x, y, height: size * 12, tilt: F64(tilt) }]
  lane
}

// The darkest point is 17 units from the lamp, and the ends of the centre line are 12 and 15.
test "a layout that's built to be on its targets meets them, in a search too" (
  unit: Unit,
  factor: Percent,
  power: Percent,
  tilt: Lean,
) {
  candela = F64.from_decimal(17 * 17 * 17 * power * unit * unit, -2)
  var lane = lane_to_scale(unit, factor, candela, tilt)
  lane.class.minimum = F64.from_decimal(12 * factor * power, -2)
  lane.class.lengthwise_uniformity = 0.512

  // This row faces the sky, so it gives the search something to try and adds no light.
  lane.poles = Poles {
    rows: [PoleRow { type_name: "even", y: 0.0, height: 1, tilt: 180.0 }],
    spacing: 1,
  }

  trial = Search.of(lane, none, none) else panic("it has a row")
  expect trial.run(lane).passing.size == 1

  points = Grid.compute(lane)
  printed = report.text(lane, points, Figures.of(points))
  expect printed.count(" {lane.class.minimum.to_fixed(2)} lx") >= 2
  expect printed.ends_with(" 0.512      0.512     met\n\nClass Check: met\n")

  lane.class.minimum /= 1.0 - 1e-9
  expect trial.run(lane).passing.is_empty()
}

test "light that's built to be on a step is in its band, unless it's a billionth short" (
  unit: Unit,
  factor: Percent,
  tilt: Lean,
) {
  (band, shortfall) = (each(1..legend_steps.size), each(0.0, 1e-9))
  candela = legend_steps[band] * F64(144 * unit * unit) / F64(factor) * (1.0 - shortfall)
  points = Grid.compute(lane_to_scale(unit, factor, candela, tilt))
  expect HeatMap { grid: points, scale: 1 }.pixel(0, 1)
    == bands.colour_of(if shortfall == 0.0 { band } else { band - 1 })
}
