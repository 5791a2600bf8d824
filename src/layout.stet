// The layout file, which holds all that's known about one road and its lighting.
import json { Json }
import system
import ./luminaire { Aimed, Luminaire }
import ./photometry { IntensityTable }
import ./pole_row { PoleRow }
import ./road { Length, Road, rows_per_lane }

pub type MaintenanceFactor = F64 where 0.0 < it <= 1.0, "must be above 0 and at most 1"
pub type LuxTarget = F64 where it >= 0.0 and it.is_finite(), "can't be negative"
pub type RatioTarget = F64 where 0.0 <= it <= 1.0, "must be from 0 to 1"

// No target has a default, so that one that's left out by mistake can't be reported as met.
pub data LightingClass {
  name: Text,
  max_spacing: Length,
  average: LuxTarget,
  minimum: LuxTarget,
  overall_uniformity: RatioTarget,
  lengthwise_uniformity: RatioTarget,
}

pub type PoleRows = List<PoleRow> where it.size > 0, "needs at least one row"

// Layout.parse checks which of the optional fields may be left out.
pub data Layout {
  road: Road,
  class: LightingClass,
  maintenance_factor: MaintenanceFactor,
  luminaires: List<Luminaire>? = none,
  pole_rows: PoleRows? = none,
  pole_spacing: Length? = none,
  types: Frozen<Map<Text, IntensityTable>>,  // shared, since a search copies the layout many times
}

Layout is Json { null_is_none = false }

pub fn Layout.listed(self) -> [Luminaire] {
  if @luminaires is some(luminaires) { luminaires } else { [] }
}

pub fn Layout.rows(self) -> [PoleRow] {
  if @pole_rows is some(rows) { rows } else { [] }
}

pub fn Layout.study_length(self) -> Length {
  claim if @road.length is some(given) { result == given } else { @pole_spacing == result }

  @road.length else @pole_spacing else panic("Layout.parse checks that there's one or the other")
}

pub fn Layout.column_count(self) -> Int {
  claim result >= 10 and @study_length().units <= result * @class.max_spacing.units
  claim result == 10 or @study_length().units > (result - 1) * @class.max_spacing.units

  road.column_count(@study_length(), @class.max_spacing)
}

pub fn Layout.point_count(self) -> Int {
  claim result == 3 * @road.lane_widths.size * @column_count()

  rows_per_lane * @road.lane_widths.size * @column_count()
}

pub fn Layout.luminaires_in_rows(self) -> Int {
  spacing = @pole_spacing else return 0
  pole_row.total_luminaires(@rows(), spacing, @study_length())
}

// Returns every luminaire that lights the road.
pub fn Layout.aim_all(self) -> List<Aimed> {
  // The number that's reported, and held to the limit, is the number that light the road.
  claim result.size == @listed().size + @luminaires_in_rows()
  claim every index, each in @listed() { identical(result[index], each.aim()) }

  listed = @listed().map(each => each.aim())
  spacing = @pole_spacing else return listed
  listed + pole_row.aim_rows(@rows(), spacing, @study_length())
}

pub table MissingField | message: LogLine {
  length               | "\"road.length\": is needed"
  luminaires           | "\"luminaires\": is needed"
  pole_rows            | "\"pole_rows\": is needed with pole_spacing"
  pole_spacing         | "\"pole_spacing\": is needed with pole_rows"
}

pub MissingField is Shown {
  fn text(self) -> LogLine { @message }
}

pub data UnknownType { list: LogLine, index: Int, name: Text }

pub UnknownType is Shown {
  fn text(self) -> LogLine { "\"{@list}[{@index}].type\": {@name} isn't in types" }
}

pub data BadTable { type_name: Text, error: json.Error }

// The reader's own message is worded for a log, and has a star in place of the type's name.
pub BadTable is Shown {
  fn text(self) -> LogLine {
    system.unquoted_line("{@error}".replace_first("types.*", "types.{@type_name}"))
  }
}

pub data BadRow { error: json.Error }

// The reader's message for a log leaves out the name of a field that a row doesn't have, such as x.
pub BadRow is Shown {
  fn text(self) -> LogLine { system.unquoted_line(@error.public_message()) }
}

// Returns the type whose table an error is in. The error's own path won't do, since it cuts a long
// name short. So this closes the JSON at the value that was refused, and takes the last type.
fn type_at_fault(source: [u8], error: json.Error) -> Text? {
  if not error.logged_path().starts_with("types.*") { return none }

  before = try source[..try error.offset].utf8()
  closed = try json.complete_partial(before.trim_prefix("\u{feff}") + "null ")
  {
    doc = json.parse_with(closed, json.Options { allow_duplicates: true })
    doc.at("types").entries().last()?.name
  } catch _ {
    none
  }
}

pub fn Layout.parse(source: [u8]) -> Layout {
  claim if succeeds {
    every each in result.listed() { result.types.has(each.type_name) }
  }

  claim if succeeds {
    every row in result.rows() { result.types.has(row.type_name) }
  }

  claim if succeeds { (result.pole_rows is none) == (result.pole_spacing is none) }
  claim if succeeds {
    result.road.length is not none or result.pole_spacing is not none
  }

  // This is strict, so that a misspelled "tilt" isn't taken for no tilt.
  layout = json.decode_strict<Layout>(source, accepts_non_finite: false) catch error {
    if type_at_fault(source, error) is some(type_name) { fail BadTable { type_name, error } }
    if error.path.starts_with("pole_rows[") { fail BadRow { error } }
    fail error
  }

  if layout.pole_rows is none {
    if layout.pole_spacing is not none { fail MissingField.pole_rows }
    if layout.road.length is none { fail MissingField.length }
    if layout.luminaires is none { fail MissingField.luminaires }
  } else if layout.pole_spacing is none {
    fail MissingField.pole_spacing
  }

  for index, each in layout.listed() {
    if not layout.types.has(each.type_name) {
      fail UnknownType { list: "luminaires", index, name: each.type_name }
    }
  }

  for index, row in layout.rows() {
    if not layout.types.has(row.type_name) {
      fail UnknownType { list: "pole_rows", index, name: row.type_name }
    }
  }

  layout
}
