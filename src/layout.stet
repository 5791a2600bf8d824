// All that's known about one road and its lighting. layout_file.stet reads it.
import ./intensity_table { IntensityTable }
import ./luminaire { Aimed, Luminaire }
import ./pole_row { PoleRow }
import ./road { Length, Road, rows_per_lane }

pub type MaintenanceFactor = F64 where 0.0 < it <= 1.0, "must be above 0 and at most 1"
pub type LuxTarget = F64 where it >= 0.0 and it.is_finite(), "can't be negative"
pub type RatioTarget = F64 where 0.0 <= it <= 1.0, "must be from 0 to 1"

// No target has a default, so that one that's left out by mistake can't be reported as met.
pub data LightingClass {
  name: Text,
  max_spacing: Length,
  average: LuxTarget,
  minimum: LuxTarget,
  overall_uniformity: RatioTarget,
  lengthwise_uniformity: RatioTarget,
}

pub type PoleRows = List<PoleRow> where it.size > 0, "needs at least one row"

// All of the rows have the same spacing.
pub data Poles { rows: PoleRows, spacing: Length }

// If the road has no length, the study is one pole spacing long, so there have to be poles.
pub data Layout {
  road: Road,
  class: LightingClass,
  maintenance_factor: MaintenanceFactor,
  listed: List<Luminaire>,
  poles: Poles?,
  types: Frozen<Map<Text, IntensityTable>>,  // shared, since a search copies the layout many times
} where road.length is not none or poles is not none

pub fn Layout.rows(self) -> [PoleRow] {
  if @poles is some(poles) { poles.rows } else { [] }
}

pub fn Layout.study_length(self) -> Length {
  claim if @road.length is some(given) { result == given } else { @poles?.spacing == result }
  claim never panics

  @road.length else @poles?.spacing else panic("a Layout has a length or poles")
}

pub fn Layout.column_count(self) -> Int {
  claim result >= 10 and @study_length().units <= result * @class.max_spacing.units
  claim result == 10 or @study_length().units > (result - 1) * @class.max_spacing.units

  road.column_count(@study_length(), @class.max_spacing)
}

pub fn Layout.point_count(self) -> Int {
  claim result == 3 * @road.lane_widths.size * @column_count()

  rows_per_lane * @road.lane_widths.size * @column_count()
}

pub fn Layout.luminaires_in_rows(self) -> Int {
  poles = @poles else return 0
  pole_row.total_luminaires(poles.rows, poles.spacing, @study_length())
}

// Returns every luminaire that lights the road.
pub fn Layout.aim_all(self) -> List<Aimed> {
  // The number that's reported, and held to the limit, is the number that light the road.
  claim result.size == @listed.size + @luminaires_in_rows()
  claim every index, each in @listed { identical(result[index], each.aim()) }

  listed = @listed.map(each => each.aim())
  poles = @poles else return listed
  listed + pole_row.aim_rows(poles.rows, poles.spacing, @study_length())
}
