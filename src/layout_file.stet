// The layout file as it's written, and the checks that make a Layout of it.
import json { Json }
import ./intensity_table { IntensityTable }
import ./layout { Layout, LightingClass, MaintenanceFactor, PoleRows, Poles }
import ./layout_error { LayoutError }
import ./luminaire { Luminaire }
import ./road { Length, Road }

pub data LayoutFile {
  road: Road,
  class: LightingClass,
  maintenance_factor: MaintenanceFactor,
  luminaires: List<Luminaire>? = none,
  pole_rows: PoleRows? = none,
  pole_spacing: Length? = none,
  types: Map<Text, IntensityTable>,
}

pub LayoutFile is Json { null_is_none = false }

pub fn parse(source: [u8]) -> Layout {
  claim if succeeds {
    every each in result.listed { result.types.has(each.type_name) }
  }

  claim if succeeds {
    every row in result.rows() { result.types.has(row.type_name) }
  }

  layout = decode(source).into_layout()
  check_types(layout, "luminaires", layout.listed.map(each => each.type_name[..]))
  check_types(layout, "pole_rows", layout.rows().map(row => row.type_name[..]))
  layout
}

// This is strict, so that a misspelled "tilt" isn't taken for no tilt.
pub fn decode(source: [u8]) -> LayoutFile {
  json.decode_strict<LayoutFile>(source, accepts_non_finite: false) catch error {
    fail LayoutError.from_json(error, source)
  }
}

// Fails if a field is left out that the others make necessary.
fn LayoutFile.into_layout(take self) -> Layout {
  // Rows and their spacing come together, and neither is dropped.
  claim if succeeds {
    identical(result.poles?.rows, @pole_rows) and result.poles?.spacing == @pole_spacing
  }

  // So a file can't break the rule on Layout.
  claim never panics

  LayoutFile { road, class, maintenance_factor, luminaires, pole_rows, pole_spacing, types } =
    take self

  poles: Poles? = match take (pole_rows, pole_spacing) {
    (some(rows), some(spacing)) => Poles { rows, spacing }
    (some(_), none) => fail LayoutError.missing(:pole_spacing)
    (none, some(_)) => fail LayoutError.missing(:pole_rows)
    (none, none) => none
  }

  // With no rows, nothing else gives the study a length or the road any light.
  if poles is none {
    if road.length is none { fail LayoutError.missing(:length) }
    if luminaires is none { fail LayoutError.missing(:luminaires) }
  }

  Layout {
    road,
    class,
    maintenance_factor,
    listed: luminaires else [],
    poles,
    types: Frozen.of(types),
  }
}

// Fails at the first of a list's types that has no table.
fn check_types(layout: Layout, list: LogLine, names: [Str]) {
  for index, name in names {
    if not layout.types.has(name) { fail LayoutError.unknown_type(list, index, name) }
  }
}
