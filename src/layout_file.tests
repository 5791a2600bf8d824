import system
import ./pole_row { PoleRow }
import ./samples { one_lamp }

// Returns why the sample is refused once `from` is changed to `to`, or "" if it's accepted.
fn refusal(from: Str, to: Str) -> Text {
  _ = parse(one_lamp.replace(from, to)) catch e { return "{e}" }
  ""
}

test "a layout is read, and a rotation that's left out is 0" {
  layout = parse(one_lamp)
  expect layout.class.max_spacing == 3
  expect layout.listed
    == [Luminaire { type_name: "globe", x: 0.5, y: 1.5, height: 10, tilt: 0.0, rotation: 0.0 }]
}

test "a luminaire's type needs a table" {
  expect refusal(`"type": "globe"`, `"type": "orb"`) == `"luminaires[0].type": orb isn't in types`
}

test "a misspelled or missing name is refused" {
  expect refusal(`"tilt"`, `"tlit"`)
    == `"luminaires[0]": line 8: tlit isn't allowed here. Did you mean tilt?`
  expect refusal(`"minimum": 3,`, "") == `"class.minimum": is needed`
}

test "a target that's given twice is refused, so that the easier one can't win" {
  expect refusal(`"average": 5`, `"average": 50, "average": 5`) == `"class.average": appears twice`
}

test "a number out of range is refused" {
  expect refusal("0.8", "80") == `"maintenance_factor": must be above 0 and at most 1`
  expect refusal("0.8", "0") == `"maintenance_factor": must be above 0 and at most 1`
  expect refusal(`"height": 10`, `"height": 0`)
    == `"luminaires[0].height": must be above 0 and at most 1000000 metres`
  expect refusal(`"max_spacing": 3`, `"max_spacing": 0`)
    == `"class.max_spacing": must be above 0 and at most 1000000 metres`
  expect refusal(`"length": 10`, `"length": 10.0001`)
    == `"road.length": must have at most 3 digits after the point`
  expect refusal(`"average": 5`, `"average": 1e999`).starts_with(`"class.average": `)
  expect refusal("0.4,", "40,") == `"class.overall_uniformity": must be from 0 to 1`
}

const one_row = `"pole_spacing": 30, "pole_rows": [{"type": "globe", "y": 0, "height": 8}],`

// Returns why the sample is refused with a row added, in which `from` is changed to `to`.
fn row_refusal(from: Str, to: Str) -> Text {
  refusal(`"types"`, one_row.replace(from, to) + ` "types"`)
}

test "a row is read, and is level, unturned and not staggered unless it says so" {
  layout = parse(one_lamp.replace(`"types"`, one_row + ` "types"`))
  expect layout.poles?.spacing == 30
  expect layout.rows() == [
    PoleRow { type_name: "globe", y: 0.0, height: 8, tilt: 0.0, rotation: 0.0, staggered: false },
  ]
}

test "rows and their spacing come together" {
  expect row_refusal(`"pole_spacing": 30,`, "") == `"pole_spacing": is needed with pole_rows`
  expect row_refusal(one_row, `"pole_spacing": 30,`) == `"pole_rows": is needed with pole_spacing`
  expect row_refusal(one_row, `"pole_spacing": 30, "pole_rows": [],`)
    == `"pole_rows": needs at least one row`
  expect row_refusal(one_row, `"pole_rows": null,`) == `"pole_rows": is null`
  expect row_refusal("30", "0") == `"pole_spacing": must be above 0 and at most 1000000 metres`
  expect row_refusal("30", "30.0001")
    == `"pole_spacing": must have at most 3 digits after the point`
}

test "a row is checked as a luminaire is" {
  expect row_refusal("globe", "orb") == `"pole_rows[0].type": orb isn't in types`
  expect row_refusal(`"y": 0,`, "") == `"pole_rows[0].y": is needed`
  expect row_refusal("8", "0")
    == `"pole_rows[0].height": must be above 0 and at most 1000000 metres`
  expect row_refusal("8", `8, "tilt": 181`)
    == `"pole_rows[0].tilt": must be from -180 to 180 degrees`
  expect row_refusal("8", `8, "rotation": 361`)
    == `"pole_rows[0].rotation": must be from -360 to 360 degrees`
  expect row_refusal("8", `8, "staggered": 1`) == `"pole_rows[0].staggered": must be true or false`
}

test "a row has no x" {
  expect row_refusal("8", `8, "x": 0`)
    == `"pole_rows[0].x": line 9: the name at column 76 isn't allowed here`
}

test "luminaires may be left out only if there are rows" {
  listed = one_lamp.lines()[7]
  expect refusal(listed, one_row) == ""
  expect refusal(listed, "") == `"luminaires": is needed`
  expect refusal(listed, `"luminaires": null,`) == `"luminaires": is null`
}

test "the length may be left out only if there are rows, and is then one pole spacing" {
  with_rows = one_lamp.replace(`"types"`, one_row + ` "types"`)
  expect parse(with_rows).study_length() == 10
  expect parse(with_rows.replace(`, "length": 10`, "")).study_length() == 30
  expect refusal(`, "length": 10`, "") == `"road.length": is needed`
  expect refusal(`"length": 10`, `"length": null`) == `"road.length": is null`
}

const good_table = `{"c_angles": [0], "gamma_angles": [0, 90], "candela": [[1, 2]]}`

fn mirrored(value: Str) -> Text { good_table.replace("}", ", \"mirrored\": {value}}") }

// Each kind of mistake in a table, with what its message has to say after the type's name.
fn each_mistake() -> (Text, Text) {
  nine_planes = good_table.replace("[0],", "[0, 45, 90, 135, 180, 225, 270, 315, 360],")
  each(
    (good_table.replace("2]]", "-2]]"), `.candela[0][1], line 10": must be from 0 to 1e12 candela`),
    (good_table.replace("2]]", "1e999]]"), `.candela[0][1], line 10": is out of range`),
    (good_table.replace("90", `"90"`), `.gamma_angles[1], line 10": must be a number`),
    (good_table.replace("90", "85"), `, line 10": gamma_angles must reach 90`),
    (good_table.replace("[0],", "[0, 90],"), `, line 10": c_angles must go right round in steps`),
    (nine_planes.replace("2]]", "2]" + ", [1, 3]".repeat(8) + "]"), `, line 10": the C 360 row`),
    (
      good_table.replace("candela", "candel"),
      `": line 10: candel isn't allowed here. Did you mean`,
    ),
    (good_table.replace("}", `, "candela": []}`), `.candela, line 10": appears twice`),
    (good_table.replace(`"c_angles": [0],`, ""), `.c_angles, line 10": is needed`),
    (mirrored("true"), `, line 10": c_angles must rise, and lie from 90 to 270`),
    (mirrored("true").replace("[0],", "[90, 270],"), `, line 10": c_angles must go from 112.5`),
    (mirrored("true").replace("[0],", "[150],"), `, line 10": a mirrored table needs more than`),
    (mirrored(`"true"`), `.mirrored, line 10": must be true or false`),
    (mirrored("1"), `.mirrored, line 10": must be true or false`),
    (mirrored("[true]"), `.mirrored, line 10": must be true or false`),
    (mirrored("null"), `.mirrored, line 10": is null`),
    (Text("null"), `, line 10": is null`),
    (Text("7"), `, line 10": must be an object`),
  )
}

// Returns why the sample is refused with this type on line 10, between two that are right.
fn refusal_with_type(name: Str, intensities: Str) -> Text {
  refusal(
    `"types": {`,
    "\"types\": \{\"before\": {good_table},\n{json.quote(name)}: {intensities},\n",
  )
}

test "whatever is wrong with a table, the message has its name, the place and the reason" (
  name: Text,
) {
  if name is "before" | "globe" { return }

  (intensities, rest) = each_mistake()
  expect refusal_with_type(name, intensities)
    .starts_with(system.unquoted_line("\"types.{name}{rest}"))
}

test "a type's name is given whole, whatever is in it" {
  name: Text =
    each("", "*", "types", "LED 3.5 m [new]", `12" globe \ 2`, "Straße", "long ".repeat(300))
  (intensities, rest) = each_mistake()
  expect refusal_with_type(name, intensities).starts_with("\"types.{name}{rest}")
}

test "a type that's given twice is named" {
  expect refusal_with_type("before", good_table) == `"types.before, line 10": appears twice`
}

test "a table is named in a file that starts with a byte-order mark" {
  source = "\u{feff}" + one_lamp.replace("[0, 90]", "[0, 85]")
  reason = {
    _ = parse(source)
    Text("")
  } catch e {
    "{e}"
  }

  expect reason == `"types.globe, line 9": gamma_angles must reach 90`
}
