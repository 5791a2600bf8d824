// The layout file, which holds all that's known about one road and its lighting.
import json { Json }
import ./layout_error { LayoutError, MissingField }
import ./luminaire { Aimed, Luminaire }
import ./photometry { IntensityTable }
import ./pole_row { PoleRow }
import ./road { Length, Road, rows_per_lane }

pub type MaintenanceFactor = F64 where 0.0 < it <= 1.0, "must be above 0 and at most 1"
pub type LuxTarget = F64 where it >= 0.0 and it.is_finite(), "can't be negative"
pub type RatioTarget = F64 where 0.0 <= it <= 1.0, "must be from 0 to 1"

// No target has a default, so that one that's left out by mistake can't be reported as met.
pub data LightingClass {
  name: Text,
  max_spacing: Length,
  average: LuxTarget,
  minimum: LuxTarget,
  overall_uniformity: RatioTarget,
  lengthwise_uniformity: RatioTarget,
}

pub type PoleRows = List<PoleRow> where it.size > 0, "needs at least one row"

// Layout.parse checks which of the optional fields may be left out.
pub data Layout {
  road: Road,
  class: LightingClass,
  maintenance_factor: MaintenanceFactor,
  luminaires: List<Luminaire>? = none,
  pole_rows: PoleRows? = none,
  pole_spacing: Length? = none,
  types: Frozen<Map<Text, IntensityTable>>,  // shared, since a search copies the layout many times
}

Layout is Json { null_is_none = false }

pub fn Layout.listed(self) -> [Luminaire] {
  if @luminaires is some(luminaires) { luminaires } else { [] }
}

pub fn Layout.rows(self) -> [PoleRow] {
  if @pole_rows is some(rows) { rows } else { [] }
}

pub fn Layout.study_length(self) -> Length {
  claim if @road.length is some(given) { result == given } else { @pole_spacing == result }

  @road.length else @pole_spacing else panic("Layout.parse checks that there's one or the other")
}

pub fn Layout.column_count(self) -> Int {
  claim result >= 10 and @study_length().units <= result * @class.max_spacing.units
  claim result == 10 or @study_length().units > (result - 1) * @class.max_spacing.units

  road.column_count(@study_length(), @class.max_spacing)
}

pub fn Layout.point_count(self) -> Int {
  claim result == 3 * @road.lane_widths.size * @column_count()

  rows_per_lane * @road.lane_widths.size * @column_count()
}

pub fn Layout.luminaires_in_rows(self) -> Int {
  spacing = @pole_spacing else return 0
  pole_row.total_luminaires(@rows(), spacing, @study_length())
}

// Returns every luminaire that lights the road.
pub fn Layout.aim_all(self) -> List<Aimed> {
  // The number that's reported, and held to the limit, is the number that light the road.
  claim result.size == @listed().size + @luminaires_in_rows()
  claim every index, each in @listed() { identical(result[index], each.aim()) }

  listed = @listed().map(each => each.aim())
  spacing = @pole_spacing else return listed
  listed + pole_row.aim_rows(@rows(), spacing, @study_length())
}

pub fn Layout.parse(source: [u8]) -> Layout {
  claim if succeeds {
    every each in result.listed() { result.types.has(each.type_name) }
  }

  claim if succeeds {
    every row in result.rows() { result.types.has(row.type_name) }
  }

  claim if succeeds { (result.pole_rows is none) == (result.pole_spacing is none) }
  claim if succeeds {
    result.road.length is not none or result.pole_spacing is not none
  }

  // This is strict, so that a misspelled "tilt" isn't taken for no tilt.
  layout = json.decode_strict<Layout>(source, accepts_non_finite: false) catch error {
    fail LayoutError.from_json(error, source)
  }

  if layout.missing_field() is some(field) { fail LayoutError.missing(field) }
  layout.check_types("luminaires", layout.listed().map(each => each.type_name[..]))
  layout.check_types("pole_rows", layout.rows().map(row => row.type_name[..]))
  layout
}

fn Layout.missing_field(self) -> MissingField? {
  if @pole_rows is not none {
    return if @pole_spacing is none { :pole_spacing } else { none }
  }

  if @pole_spacing is not none { return :pole_rows }

  // With no rows, nothing else gives the study a length or the road any light.
  if @road.length is none { return :length }
  if @luminaires is none { return :luminaires }
  none
}

// Fails at the first item of the list whose type has no table.
fn Layout.check_types(self, list: LogLine, names: [Str]) {
  for index, name in names {
    if not @types.has(name) { fail LayoutError.unknown_type(list, index, name) }
  }
}
