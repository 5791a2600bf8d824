// The layout file, which holds all that's known about one road and its lighting.
import json { Json }
import ./luminaire { Luminaire }
import ./photometry { IntensityTable }
import ./road { Length, Road }

pub type MaintenanceFactor = F64 where 0.0 < it <= 1.0, "must be above 0 and at most 1"
pub type LuxTarget = F64 where it >= 0.0 and it.is_finite(), "can't be negative"
pub type RatioTarget = F64 where 0.0 <= it <= 1.0, "must be from 0 to 1"

// No target has a default, so that one that's left out by mistake can't be reported as met.
pub data LightingClass {
  name: Text,
  max_spacing: Length,
  average: LuxTarget,
  minimum: LuxTarget,
  overall_uniformity: RatioTarget,
  lengthwise_uniformity: RatioTarget,
}

pub data Layout {
  road: Road,
  class: LightingClass,
  maintenance_factor: MaintenanceFactor,
  luminaires: List<Luminaire>,
  types: Map<Text, IntensityTable>,
}

Layout is Json

pub data UnknownType { index: Int, name: Text }

pub UnknownType is Shown {
  fn text(self) -> LogLine { "\"luminaires[{@index}].type\": {@name} isn't in types" }
}

pub fn Layout.parse(source: [u8]) -> Layout {
  claim if succeeds {
    every each in result.luminaires { result.types.has(each.type_name) }
  }

  // This is strict, so that a misspelled "tilt" isn't taken for no tilt.
  layout = json.decode_strict<Layout>(source, accepts_non_finite: false)
  for index, each in layout.luminaires {
    if not layout.types.has(each.type_name) { fail UnknownType { index, name: each.type_name } }
  }

  layout
}
