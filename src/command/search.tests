// Searches by --spacings and --tilts, as the real main runs or refuses them.
import json
import server/scenarios { CommandResult, read_file_bytes }
import ../layout_file { LayoutFile }
import ../luminaire { Luminaire, Tilt }
import ../main { with_tool }
import ../pole_row { PoleRow }
import ../road { Length, Metres, Road }
import ../samples { high_street_half, high_street_rows, one_lamp }
import ./helpers { refusal, rows_of, run_on, with_two_listed }

type Decimetres = Int where 1 <= it <= 60
type TwoHundredths = Int where 1 <= it <= 60

fn rewritten(street: LayoutFile, spacing: Length, tilt: Tilt) -> LayoutFile {
  LayoutFile {
    ..street,
    pole_spacing: spacing,
    pole_rows: rows_of(street).map(row => PoleRow { ..row, tilt }),
  }
}

test "a search shows the gaps, and chooses the widest spacing" with scenarios {
  var street = layout_file.decode(high_street_rows)
  street.class.overall_uniformity = 0.475
  street.class.lengthwise_uniformity = 0.0
  stdout = """
    Tilt 0: met at 44 to 50, 54 m
    Tilt -5: not met
    Chosen: spacing 54 m, tilt 0

    Luminaires in rows: 7, spaced 54 m
    Grid: 36 points along the road, 1.500 m apart, by 9 across

                           Result     Target
    Average illuminance     14.01 lx   10.00 lx  met
    Minimum illuminance      6.70 lx    3.00 lx  met
    Overall uniformity      0.478      0.475     met
    Lengthwise uniformity    0.25       0.00     met

    Class High street: met

    """
  with_tool(() => {
    expect run_on(json.encode(street), "--spacings 44:56:2 --tilts 0,-5")
      == CommandResult { stdout }
  })
}

test "without --tilts, each row keeps its own" with scenarios {
  var street = layout_file.decode(high_street_rows)
  street.road.length = 72
  street.pole_rows = [rows_of(street)[0], PoleRow { ..rows_of(street)[1], tilt: 15.0 }]
  stdout = """
    Tilt as given: met at 47.7 to 49.5 m
    Chosen: spacing 49.5 m, tilt as given

    Luminaires in rows: 8, spaced 49.5 m
    Grid: 48 points along the road, 1.500 m apart, by 9 across

                           Result     Target
    Average illuminance     14.60 lx   10.00 lx  met
    Minimum illuminance      7.54 lx    3.00 lx  met
    Overall uniformity       0.51       0.40     met
    Lengthwise uniformity    0.30       0.30     met

    Class High street: met

    """
  with_tool(() => {
    expect run_on(json.encode(street), "--spacings 47.7:50.5:0.3") == CommandResult { stdout }
  })
}

test "without --spacings, the layout's is tried, and a tie goes to the lower tilt" with scenarios {
  var street = layout_file.decode(high_street_rows)
  street.class.lengthwise_uniformity = 0.28
  street.pole_spacing = 42
  street.luminaires = [Luminaire { type_name: "street", x: 10.0, y: -6.0, height: 9, tilt: 20.0 }]
  stdout = """
    Tilt 7.50: met at 42 m
    Tilt 5: met at 42 m
    Tilt -5: met at 42 m
    Tilt -20: not met
    Chosen: spacing 42 m, tilt -5

    Luminaires in rows: 9, spaced 42 m
    Grid: 28 points along the road, 1.500 m apart, by 9 across

                           Result     Target
    Average illuminance     21.41 lx   10.00 lx  met
    Minimum illuminance      9.09 lx    3.00 lx  met
    Overall uniformity       0.42       0.40     met
    Lengthwise uniformity    0.30       0.28     met

    Class High street: met

    """
  with_tool(() => {
    expect run_on(json.encode(street), "--tilts 7.50,5,-5,-20") == CommandResult { stdout }
  })
}

test "--tilts alone searches a short study, and the report says what it left out" with scenarios {
  var street = layout_file.decode(high_street_half)
  street.road = Road { ..street.road, carriageway_width: 11, length: 20 }
  street.luminaires = [Luminaire { type_name: "street", x: 10.0, y: -6.0, height: 9, tilt: 20.0 }]
  stdout = """
    Tilt -20: not met
    Tilt 10: met at 48 m
    Tilt -10.0: met at 48 m
    Chosen: spacing 48 m, tilt -10.0

    Luminaires in rows: 6, spaced 48 m
    Grid: 14 points along the road, 1.429 m apart, by 9 across
    Not studied: 0.25 m at each edge, which is in no lane
    Not studied: 28 m of each pole spacing

                           Result     Target
    Average illuminance     19.74 lx   10.00 lx  met
    Minimum illuminance      7.99 lx    3.00 lx  met
    Overall uniformity       0.40       0.40     met
    Lengthwise uniformity    0.37       0.30     met

    Class High street: met

    """
  with_tool(() => {
    expect run_on(json.encode(street), "--tilts 25 --tilts -20,10,-10.0")
      == CommandResult { stdout }
  })
}

test "if nothing passes, the narrowest spacing is shown" with scenarios {
  var street = layout_file.decode(high_street_rows)
  street.class.average = 25.0
  stdout = """
    Tilt 10: not met
    Tilt -7.5: not met
    Tilt 5: not met
    Shown: spacing 40 m, tilt 5

    Luminaires in rows: 9, spaced 40 m
    Grid: 27 points along the road, 1.481 m apart, by 9 across

                           Result     Target
    Average illuminance     18.78 lx   25.00 lx  NOT MET
    Minimum illuminance     10.27 lx    3.00 lx  met
    Overall uniformity       0.54       0.40     met
    Lengthwise uniformity    0.36       0.30     met

    Class High street: NOT MET

    """
  with_tool(() => {
    expect run_on(json.encode(street), "--spacings 40:60:10 --tilts 10,-7.5,5")
      == CommandResult { exit_code: 1, stdout }
  })
}

// Each design is written into the layout here, without the search's code, and is run alone.
test "a search agrees with its designs run alone" (
  start: Decimetres,
  step: Decimetres,
  uniformity: TwoHundredths,
  has_length: Bool,
) with scenarios {
  var street = layout_file.decode(high_street_rows)
  if has_length {
    street.road.length = 72
    street.luminaires = [Luminaire { type_name: "street", x: 10.0, y: -6.0, height: 9, tilt: 20.0 }]
  }

  street.class.max_spacing = 5
  street.class.overall_uniformity = 0.2 + F64(uniformity) / 200.0
  street.class.lengthwise_uniformity = 0.0
  spacings = List.filled_by(4, index => Length(Metres.units(40_000 + 100 * (start + index * step))))
  range = "{spacings[0]}:{spacings[3]}:{Metres.units(100 * step)}"
  with_tool(() => {
    searched = run_on(json.encode(street), "-s 2 --spacings {range} --tilts 12.5,-3,3")
    image = read_file_bytes("out.ppm")

    // The designs come in the order of preference, so the first that passes is the one to choose.
    var label = "Shown", pick = (spacings[0], -3.0)
    for spacing in reverse spacings {
      for tilt in [-3.0, 3.0, 12.5] {
        if label == "Shown"
            and run_on(json.encode(rewritten(street, spacing, tilt)), "-s 1 --no-legend").exit_code
              == 0 {
          (label, pick) = ("Chosen", (spacing, tilt))
        }
      }
    }

    alone = run_on(json.encode(rewritten(street, pick.0, pick.1)), "-s 2")
    expect searched.stdout.ends_with(
      "\n{label}: spacing {F64(pick.0)} m, tilt {pick.1}\n\n{alone.stdout}"
    )
    expect searched.exit_code == alone.exit_code
    expect (searched.exit_code == 0) == (label == "Chosen")
    expect read_file_bytes("out.ppm") == image
  })
}

test "a search prints nothing if its image isn't saved" with scenarios {
  with_tool(() => {
    (out, exit_code) = each(("layout.json", 2), ("no/out.ppm", 3))
    outcome = run_on(high_street_rows, "--tilts 0,5", out)
    expect (Int(outcome.exit_code), outcome.stdout) == (exit_code, "")
  })
}

test "a search of spacings that can't save its image says so" with scenarios {
  stderr = "aiming: the image wasn't saved: \"missing/map.ppm\": no such file or folder\n"
  with_tool(() => {
    expect run_on(high_street_half, "--spacings 40:50:5", out: "missing/map.ppm")
      == CommandResult { exit_code: 3, stderr }
  })
}

test "a search of spacings still needs the layout's own pole_spacing" with scenarios {
  var street = layout_file.decode(high_street_half)
  street.pole_spacing = none
  with_tool(() => {
    expect refusal(json.encode(street), "--spacings 30:40:5")
      == "aiming: layout.json: \"pole_spacing\": is needed with pole_rows\n"
  })
}

test "a search is refused without rows, or with a wrong option, which is named" with scenarios {
  (option, right, wrong) =
    each(("--spacings", "30:40:5", "40:30:5"), ("--tilts", "-5,5", "-5,-5.0"))
  with_tool(() => {
    expect refusal(one_lamp, "{option} {right}")
      == "aiming: {option} needs a layout with pole_rows\n"
    expect refusal(high_street_rows, "{option} {wrong}").contains("{option} has to be ")
  })
}

test "a search is refused if the study is shorter than its widest spacing" with scenarios {
  var street = layout_file.decode(high_street_half)
  street.road.length = 12
  with_tool(() => {
    expect refusal(json.encode(street), "--spacings 30:200:1")
      == "aiming: --spacings needs a road.length of at least 200 m, its widest spacing\n"
  })
}

test "a study has to cover the widest spacing that's tried, and not TO or the layout's own"
    with scenarios {
  var street = layout_file.decode(high_street_half)
  street.pole_spacing = 80
  street.road.length = 50.5
  with_tool(() => {
    expect run_on(json.encode(street), "-s 1 --spacings 30.5:55:5").stdout.contains("\nChosen: ")

    street.road.length = 50.499
    expect refusal(json.encode(street), "--spacings 30.5:55:5").contains("at least 50.5 m,")
  })
}

test "a search of spacings is refused if luminaires are listed and there's no length"
    with scenarios {
  with_tool(() => {
    expect refusal(json.encode(with_two_listed()), "--spacings 30:200:1")
      == "aiming: --spacings needs a road.length, since listed luminaires don't repeat\n"
  })
}

test "an empty list of luminaires counts as none" with scenarios {
  with_tool(() => {
    expect run_on(
      json.encode(LayoutFile { ..layout_file.decode(high_street_half), luminaires: [] }),
      "-s 1 --spacings 30:200:1",
    ).stdout.contains("\nChosen: spacing 48 m, tilt as given\n")
  })
}
