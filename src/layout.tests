import ./samples { one_lamp }

// Returns why the sample is refused once `from` is changed to `to`, or "" if it's accepted.
fn refusal(from: Str, to: Str) -> Text {
  _ = Layout.parse(one_lamp.replace(from, to)) catch e { return "{e}" }
  ""
}

test "a layout is read, and a rotation that's left out is 0" {
  layout = Layout.parse(one_lamp)
  expect layout.class.max_spacing == 3
  expect layout.luminaires
    == [Luminaire { type_name: "globe", x: 0.5, y: 1.5, height: 10, tilt: 0.0, rotation: 0.0 }]
}

test "a luminaire's type needs a table" {
  expect refusal(`"type": "globe"`, `"type": "orb"`) == `"luminaires[0].type": orb isn't in types`
}

test "a misspelled or missing name is refused" {
  expect refusal(`"tilt"`, `"tlit"`)
    == `"luminaires[0]": line 8: tlit isn't allowed here. Did you mean tilt?`
  expect refusal(`"minimum": 3,`, "") == `"class.minimum": is needed`
}

test "a target that's given twice is refused, so that the easier one can't win" {
  expect refusal(`"average": 5`, `"average": 50, "average": 5`) == `"class.average": appears twice`
}

test "a number out of range is refused" {
  expect refusal("0.8", "80") == `"maintenance_factor": must be above 0 and at most 1`
  expect refusal("0.8", "0") == `"maintenance_factor": must be above 0 and at most 1`
  expect refusal(`"height": 10`, `"height": 0`)
    == `"luminaires[0].height": must be above 0 and at most 1000000 metres`
  expect refusal(`"max_spacing": 3`, `"max_spacing": 0`)
    == `"class.max_spacing": must be above 0 and at most 1000000 metres`
  expect refusal(`"length": 10`, `"length": 10.0001`)
    == `"road.length": must have at most 3 digits after the point`
  expect refusal(`"average": 5`, `"average": 1e999`).starts_with(`"class.average": `)
  expect refusal("0.4,", "40,") == `"class.overall_uniformity": must be from 0 to 1`
}
