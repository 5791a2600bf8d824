// The four figures that a grid is judged by, and whether they meet a class's targets.
import ./allowance { is_within_a_billionth, reaches }
import ./grid { Grid }
import ./layout { LightingClass }
import ./road { rows_per_lane, total_millimetres }

pub table Measure       | label: Str              | is_ratio: Bool {
  average               | "Average illuminance"   | false
  minimum               | "Minimum illuminance"   | false
  overall_uniformity    | "Overall uniformity"    | true
  lengthwise_uniformity | "Lengthwise uniformity" | true
}

pub data Figures { average: F64, minimum: F64, overall_uniformity: F64, lengthwise_uniformity: F64 }

// What the claims mean by a uniformity. These share no helper with the code that they judge.
spec fn ratio(lux: F64, reference: F64) -> F64 {
  if reference == 0.0 { 0.0 } else { lux / reference }
}

spec fn evenness(line: [F64]) -> F64 { ratio(line.min() else 0.0, line.max() else 0.0) }

// The lux of a row's points, times their lane's width over the mean width of the lanes.
spec fn weighted_lux(grid: Grid, row: Int) -> F64 {
  require 0 <= row < grid.rows.size

  widths = grid.lane_widths
  F64(widths[row / 3].units * widths.size) / F64(widths.sum(width => width.units))
    * grid.rows[row].sum()
}

pub fn Figures.of(grid: Grid) -> Figures {
  // No point is darker than the minimum, and some point is that dark.
  claim every row in grid.rows {
    every lux in row { result.minimum <= lux }
  }

  claim any row in grid.rows {
    any lux in row { lux == result.minimum }
  }

  // Every point counts, in proportion to its lane's width.
  claim identical(
    result.average,
    range_list(0, grid.rows.size).sum(row => weighted_lux(grid, row))
      / F64(grid.rows.size * grid.rows[0].size),
  )

  claim identical(result.overall_uniformity, ratio(result.minimum, result.average))

  // No lane's centre line is less even than the lengthwise uniformity, and one is that uneven.
  claim every lane in 0..grid.rows.size / 3 {
    not (evenness(grid.rows[3 * lane + 1]) < result.lengthwise_uniformity)
  }

  claim any lane in 0..grid.rows.size / 3 {
    identical(evenness(grid.rows[3 * lane + 1]), result.lengthwise_uniformity)
  }

  minimum = least(grid.rows.map(row => least(row)))
  average = surface_average(grid)
  by_lane = List.filled_by(grid.rows.size / rows_per_lane, lane => lane_uniformity(grid, lane))

  Figures {
    average,
    minimum,
    overall_uniformity: uniformity(minimum, average),
    lengthwise_uniformity: least(by_lane),
  }
}

// Lanes of equal width each have a weight of exactly 1, so weighing them adds no rounding.
fn surface_average(grid: Grid) -> F64 {
  widths = grid.lane_widths
  total_width = F64(total_millimetres(widths))
  var total = 0.0
  for index, row in grid.rows {
    invariant identical(total, range_list(0, index).sum(done => weighted_lux(grid, done)))

    weight = F64(widths[index / rows_per_lane].units * widths.size) / total_width
    total += weight * row.sum()
  }

  total / F64(grid.rows.size * grid.column_count())
}

fn lane_uniformity(grid: Grid, lane: Int) -> F64 {
  require 0 <= lane < grid.rows.size / rows_per_lane

  claim identical(result, evenness(grid.rows[3 * lane + 1]))

  centre_line = grid.rows[lane * rows_per_lane + rows_per_lane / 2]
  uniformity(least(centre_line), greatest(centre_line))
}

// Darkness isn't counted as even light, so an unlit lane can't meet a target.
fn uniformity(minimum: F64, reference: F64) -> F64 {
  if reference == 0.0 { 0.0 } else { minimum / reference }
}

fn least(values: [F64]) -> F64 { values.min() else panic("a grid is never empty") }
fn greatest(values: [F64]) -> F64 { values.max() else panic("a grid is never empty") }

// One figure beside its target.
pub data Comparison { measure: Measure, value: F64, target: F64 }

pub fn Comparison.is_met(self) -> Bool { reaches(@value, @target) }

pub fn Figures.compare(self, class: LightingClass) -> List<Comparison> {
  Measure.all.map(measure => {
    (value, target) = match measure {
      :average => (@average, F64(class.average))
      :minimum => (@minimum, F64(class.minimum))
      :overall_uniformity => (@overall_uniformity, F64(class.overall_uniformity))
      :lengthwise_uniformity => (@lengthwise_uniformity, F64(class.lengthwise_uniformity))
    }

    Comparison { measure, value, target }
  })
}

pub fn Figures.meets(self, class: LightingClass) -> Bool {
  claim result
    == (reaches(@average, class.average)
      and reaches(@minimum, class.minimum)
      and reaches(@overall_uniformity, class.overall_uniformity)
      and reaches(@lengthwise_uniformity, class.lengthwise_uniformity))

  @compare(class).all(comparison => comparison.is_met())
}

// A road never passes with a point that's darker than its class allows, by one part in a billion.
pub proof fn no_dark_spot_passes(grid: Grid, class: LightingClass) {
  claim if Figures.of(grid).meets(class) {
    every row in grid.rows {
      every lux in row { is_within_a_billionth(lux, class.minimum) }
    }
  }

  allowance.more_light_is_no_further_short(Figures.of(grid).minimum, class.minimum)
}

// Nor does it pass with an unlit point on any lane's centre line, if its class asks for even light.
pub proof fn no_unlit_stretch_passes(grid: Grid, class: LightingClass, lane: Int) {
  require 0 <= lane < grid.rows.size / 3, class.lengthwise_uniformity > 0.0

  claim if Figures.of(grid).meets(class) {
    every lux in grid.rows[3 * lane + 1] { lux > 0.0 }
  }

  dark_point_is_uneven(grid.rows[3 * lane + 1])
}

proof fn dark_point_is_uneven(line: [F64]) {
  require every lux in line { lux >= 0.0 }

  claim if any lux in line { lux == 0.0 } { evenness(line) <= 0.0 }

  spec darkest = line.min() else 0.0
  spec brightest = line.max() else 0.0
  prove brightest >= 0.0
  prove if darkest == 0.0 and brightest > 0.0 { darkest / brightest <= 0.0 }
}
