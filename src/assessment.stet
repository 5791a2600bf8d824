// The four figures that a grid is judged by, and whether they meet a class's targets.
import ./grid { Grid }
import ./layout { LightingClass }
import ./road { rows_per_lane }

pub table Measure       | label: Str              | is_ratio: Bool {
  average               | "Average illuminance"   | false
  minimum               | "Minimum illuminance"   | false
  overall_uniformity    | "Overall uniformity"    | true
  lengthwise_uniformity | "Lengthwise uniformity" | true
}

pub data Figures { average: F64, minimum: F64, overall_uniformity: F64, lengthwise_uniformity: F64 }

pub fn Figures.of(grid: Grid) -> Figures {
  // No point is darker than the minimum, and some point is that dark.
  claim every row in grid.rows {
    every lux in row { result.minimum <= lux }
  }

  claim any row in grid.rows {
    any lux in row { lux == result.minimum }
  }

  minimum = least(grid.rows.map(row => least(row)))
  average = grid.rows.sum(row => row.sum()) / F64(grid.rows.size * grid.column_count())
  by_lane = List.filled_by(grid.rows.size / rows_per_lane, lane => {
    centre_line = grid.rows[lane * rows_per_lane + rows_per_lane / 2]
    uniformity(least(centre_line), greatest(centre_line))
  })

  Figures {
    average,
    minimum,
    overall_uniformity: uniformity(minimum, average),
    lengthwise_uniformity: least(by_lane),
  }
}

// Darkness isn't counted as even light, so an unlit lane can't meet a target.
fn uniformity(minimum: F64, reference: F64) -> F64 {
  if reference == 0.0 { 0.0 } else { minimum / reference }
}

fn least(values: [F64]) -> F64 { values.min() else panic("a grid is never empty") }
fn greatest(values: [F64]) -> F64 { values.max() else panic("a grid is never empty") }

// One figure beside its target.
pub data Comparison { measure: Measure, value: F64, target: F64 }

pub fn Comparison.is_met(self) -> Bool { @value >= @target }

pub fn Figures.compare(self, class: LightingClass) -> List<Comparison> {
  Measure.all.map(measure => {
    (value, target) = match measure {
      :average => (@average, F64(class.average))
      :minimum => (@minimum, F64(class.minimum))
      :overall_uniformity => (@overall_uniformity, F64(class.overall_uniformity))
      :lengthwise_uniformity => (@lengthwise_uniformity, F64(class.lengthwise_uniformity))
    }

    Comparison { measure, value, target }
  })
}

pub fn Figures.meets(self, class: LightingClass) -> Bool {
  claim result
    == (@average >= class.average
      and @minimum >= class.minimum
      and @overall_uniformity >= class.overall_uniformity
      and @lengthwise_uniformity >= class.lengthwise_uniformity)

  @compare(class).all(comparison => comparison.is_met())
}

// A road never passes with a point that's darker than its class allows.
pub proof fn no_dark_spot_passes(grid: Grid, class: LightingClass) {
  claim if Figures.of(grid).meets(class) {
    every row in grid.rows {
      every lux in row { lux >= class.minimum }
    }
  }
}
