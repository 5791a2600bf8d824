// The layout file, which holds all that's known about one road and its lighting.
import json { Json }
import system
import ./luminaire { Aimed, Luminaire }
import ./photometry { IntensityTable }
import ./road { Length, Road }

pub type MaintenanceFactor = F64 where 0.0 < it <= 1.0, "must be above 0 and at most 1"
pub type LuxTarget = F64 where it >= 0.0 and it.is_finite(), "can't be negative"
pub type RatioTarget = F64 where 0.0 <= it <= 1.0, "must be from 0 to 1"

// No target has a default, so that one that's left out by mistake can't be reported as met.
pub data LightingClass {
  name: Text,
  max_spacing: Length,
  average: LuxTarget,
  minimum: LuxTarget,
  overall_uniformity: RatioTarget,
  lengthwise_uniformity: RatioTarget,
}

pub data Layout {
  road: Road,
  class: LightingClass,
  maintenance_factor: MaintenanceFactor,
  luminaires: List<Luminaire>,
  types: Map<Text, IntensityTable>,
}

Layout is Json

// Returns every luminaire that lights the road.
pub fn Layout.aim_all(self) -> List<Aimed> { @luminaires.map(each => each.aim()) }

pub data UnknownType { index: Int, name: Text }

pub UnknownType is Shown {
  fn text(self) -> LogLine { "\"luminaires[{@index}].type\": {@name} isn't in types" }
}

pub data BadTable { type_name: Text, error: json.Error }

// The reader's own message is worded for a log, and has a star in place of the type's name.
pub BadTable is Shown {
  fn text(self) -> LogLine {
    system.unquoted_line("{@error}".replace_first("types.*", "types.{@type_name}"))
  }
}

// Returns the type whose table an error is in. The error's own path won't do, since it cuts a long
// name short. So this closes the JSON at the value that was refused, and takes the last type.
fn type_at_fault(source: [u8], error: json.Error) -> Text? {
  if not error.logged_path().starts_with("types.*") { return none }

  before = try source[..try error.offset].utf8()
  closed = try json.complete_partial(before.trim_prefix("\u{feff}") + "null ")
  {
    doc = json.parse_with(closed, json.Options { allow_duplicates: true })
    doc.at("types").entries().last()?.name
  } catch _ {
    none
  }
}

pub fn Layout.parse(source: [u8]) -> Layout {
  claim if succeeds {
    every each in result.luminaires { result.types.has(each.type_name) }
  }

  // This is strict, so that a misspelled "tilt" isn't taken for no tilt.
  layout = json.decode_strict<Layout>(source, accepts_non_finite: false) catch error {
    if type_at_fault(source, error) is some(type_name) { fail BadTable { type_name, error } }
    fail error
  }

  for index, each in layout.luminaires {
    if not layout.types.has(each.type_name) { fail UnknownType { index, name: each.type_name } }
  }

  layout
}
