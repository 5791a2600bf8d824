// These tests run the real main on a simulated machine.
import json { Json }
import server/scenarios {
  CommandResult, check_all_or_nothing, read_file, read_file_bytes, run_command, start_command,
  write_file,
}
import ./command/helpers { read_image, refusal, run_on, single_row, with_two_listed }
import ./luminaire { Luminaire }
import ./photometry { IntensityTable }
import ./pole_row { PoleRow }
import ./road { Metres, Road }
import ./samples {
  exact_tie, high_street, high_street_half, high_street_rows, legend_steps, one_lamp, readme,
}

// Runs a scene on a simulated machine that has the command installed.
pub fn with_tool(scene: fn()) { scenarios.run(main, autostart: false, scene) }

// The figures come from 0.8 * 1000 * 10 / distance^3 at each point, worked out separately.
const one_lamp_report = """
  Grid: 10 points along the road, 1.000 m apart, by 3 across

                         Result     Target
  Average illuminance      5.86 lx    5.00 lx  met
  Minimum illuminance      3.25 lx    3.00 lx  met
  Overall uniformity       0.55       0.40     met
  Lengthwise uniformity    0.41       0.40     met

  Class Lane: met

  """

test "a layout that meets its class exits with 0" with scenarios {
  with_tool(() => {
    expect run_on(one_lamp) == CommandResult { stdout: one_lamp_report }
  })
}

test "README.md's examples print the reports that are shown there" with scenarios {
  example = each(0, 1)
  page = readme.utf8() else panic("README.md is text")
  arguments = page.lines().filter_map(line => line.strip_prefix("    tmp/aiming ")).get(example)
    else panic("README.md shows a command")
  stdout = page.split_text("```\n").get(2 * example + 1) else panic("README.md shows a report")
  with_tool(() => {
    write_file("examples/high-street.json", high_street)
    write_file("examples/high-street-rows.json", high_street_rows)
    write_file("tmp/aiming", "")  // The build leaves this, and so makes the folder.
    expect run_command(arguments) == CommandResult { stdout }
  })
}

test "a bright cycle lane doesn't carry the average past its target" with scenarios {
  var street = single_row(y: -0.5, tilt: 5.0)
  street.road = Road { carriageway_width: 8.5, lane_widths: [1.5, 3.5, 3.5], length: 72 }
  street.class.average = 18.0
  stdout = """
    Grid: 48 points along the road, 1.500 m apart, by 9 across

                           Result     Target
    Average illuminance     17.31 lx   18.00 lx  NOT MET
    Minimum illuminance     10.38 lx    3.00 lx  met
    Overall uniformity       0.59       0.40     met
    Lengthwise uniformity    0.45       0.30     met

    Class High street: NOT MET

    """
  with_tool(() => {
    expect run_on(json.encode(street), "-s 1") == CommandResult { exit_code: 1, stdout }
  })
}

test "a dim cycle lane doesn't drag the average down, and nor does an edge strip" with scenarios {
  var street = single_row(y: -0.5, tilt: 5.0)
  street.road = Road { carriageway_width: 9.5, lane_widths: [3.5, 3.5, 1.5], length: 72 }
  street.class.average = 15.5
  stdout = """
    Grid: 48 points along the road, 1.500 m apart, by 9 across
    Not studied: 0.5 m at each edge, which is in no lane

                           Result     Target
    Average illuminance     16.59 lx   15.50 lx  met
    Minimum illuminance      9.14 lx    3.00 lx  met
    Overall uniformity       0.55       0.40     met
    Lengthwise uniformity    0.48       0.30     met

    Class High street: met

    """
  with_tool(() => {
    expect run_on(json.encode(street), "-s 1") == CommandResult { stdout }
  })
}

test "a layout that misses any one target says which, and exits with 1" with scenarios {
  (name, target, raised, met, missed) = each(
    ("average", "5", "7.5", "5.86 lx    5.00 lx  met", "5.86 lx    7.50 lx  NOT MET"),
    ("minimum", "3", "3.26", "3.25 lx    3.00 lx  met", "3.25 lx    3.26 lx  NOT MET"),
    ("overall_uniformity", "0.4", "0.56", "0.55       0.40     met", "0.55       0.56     NOT MET"),
    (
      "lengthwise_uniformity",
      "0.4",
      "0.42",
      "0.41       0.40     met",
      "0.41       0.42     NOT MET",
    ),
  )

  with_tool(() => {
    source = one_lamp.replace("\"{name}\": {target}", "\"{name}\": {raised}")
    stdout = one_lamp_report.replace(met, missed).replace("Lane: met", "Lane: NOT MET")
    expect run_on(source) == CommandResult { exit_code: 1, stdout }
    expect read_file_bytes("out.ppm") is not none
  })
}

test "a layout that can't be used exits with 2, and gets no report" with scenarios {
  with_tool(() => {
    expect run_command("x -o out.ppm")
      == CommandResult { exit_code: 2, stderr: "aiming: \"x\": no such file or folder\n" }

    stderr = "aiming: layout.json: \"maintenance_factor\": must be above 0 and at most 1\n"
    expect run_on(one_lamp.replace("0.8", "80")) == CommandResult { exit_code: 2, stderr }
    expect read_file_bytes("out.ppm") is none
  })
}

// A table as it's typed in, which needn't be a valid one.
data Pasted is Json {
  c_angles: List<Int>,
  gamma_angles: List<F64>,
  candela: List<List<F64>>,
  mirrored: Bool? = none,
}

// Returns the example's table, with just these of its rows.
fn pasted(c_angles: [Int], rows: [Int]) -> Pasted {
  whole = Layout.parse(high_street).types.get("street") else panic("the example has this type")
  Pasted {
    c_angles,
    gamma_angles: whole.gamma_angles.map(gamma => F64(gamma)),
    candela: rows.map(row => whole.candela[row].map(entry => F64(entry))),
  }
}

fn in_steps_of_45() -> Pasted {
  pasted([0, 45, 90, 135, 180, 225, 270, 315, 360], [0, 1, 3, 5, 6, 7, 9, 11, 0])
}

// Returns the layout's text, with this table as its only type.
fn with_table(street: Layout, intensities: Pasted) -> Text {
  json.encode(Layout { ..street, types: Frozen.of(Map()) })
    .replace(`"types":{}`, "\"types\":\{\"street\":{json.encode(intensities)}}")
}

// Returns a layout with this table on poles down the middle of the road.
fn lit_by(intensities: Pasted) -> Text {
  var street = single_row(y: 5.25, tilt: 0.0)
  street.class.minimum = 6.0
  street.class.overall_uniformity = 0.0
  street.class.lengthwise_uniformity = 0.0
  with_table(street, intensities)
}

test "a table with planes missing is refused" with scenarios {
  as_far_as_210 = pasted([0, 30, 60, 90, 120, 150, 180, 210], [0, 1, 2, 3, 4, 5, 6, 7])
  every_third = pasted([0, 90, 180, 270], [0, 3, 6, 9])
  source = lit_by(each(as_far_as_210, every_third))
  with_tool(() => {
    expect refusal(source)
      .contains(`"types.street": c_angles must go right round in steps of at most 45`)
  })
}

test "a table whose C 360 row isn't its C 0 row is refused" with scenarios {
  var intensities = in_steps_of_45()
  intensities.candela[8][3] = 2300.0
  with_tool(() => {
    expect refusal(lit_by(intensities))
      .contains(`"types.street": the C 360 row of candela must equal the C 0 row`)
  })
}

test "a wrong table is named, even if no luminaire uses it" with scenarios {
  footway = `"footway":{"c_angles":[0],"gamma_angles":[0,45,90],"candela":[[800,-600,0]]}`
  source = json.encode(Layout.parse(high_street)).trim_suffix("}}") + ",{footway}}}"
  with_tool(() => {
    expect refusal(source)
      == "aiming: layout.json: \"types.footway.candela[0][1]\": must be from 0 to 1e12 candela\n"
  })
}

test "a table in steps of exactly 45 degrees is used" with scenarios {
  stdout = """
    Grid: 48 points along the road, 1.500 m apart, by 9 across

                           Result     Target
    Average illuminance     17.70 lx   10.00 lx  met
    Minimum illuminance      7.90 lx    6.00 lx  met
    Overall uniformity       0.44       0.00     met
    Lengthwise uniformity    0.44       0.00     met

    Class High street: met

    """
  with_tool(() => {
    expect run_on(lit_by(in_steps_of_45()), "-s 1") == CommandResult { stdout }
  })
}

test "a map that's too large is refused, with the largest scale that fits" with scenarios {
  scale = each("761", "3200", "1000000001", "9223372036854775808", "9".repeat(5000))
  with_tool(() => {
    expect refusal(high_street, "--scale {scale} {each("", "--no-legend")}")
      == "aiming: the map would have over 250000000 pixels: the largest --scale that fits is 760\n"
  })
}

fn thousand_kilometres(max_spacing: road.Length) -> Text {
  var street = Layout.parse(high_street)
  street.road = Road { carriageway_width: 3.5, lane_widths: [3.5], length: 1_000_000 }
  street.class.max_spacing = max_spacing
  json.encode(street)
}

test "the default scale is refused too, and never lowered" with scenarios {
  with_tool(() => {
    expect refusal(thousand_kilometres(max_spacing: 12)).ends_with("--scale that fits is 31\n")
  })
}

test "a grid that's too large is refused with its number of points, at any scale" with scenarios {
  option = each("--scale 1", "", "--scale 99999999999999999999999")
  with_tool(() => {
    expect refusal(thousand_kilometres(max_spacing: 0.3), option)
      == "aiming: the grid would have 10000002 points, and the limit is 10000000\n"
  })
}

test "a reader that goes away ends the tool with 141" with scenarios {
  with_tool(() => {
    write_file("layout.json", one_lamp)
    process = start_command("layout.json -o out.ppm")
    process.close_output()
    expect process.wait_for_exit(1m) == 141
  })
}

test "rows light the road, and the report counts their luminaires" with scenarios {
  var street = Layout.parse(high_street_rows)
  street.road.length = 72
  stdout = """
    Luminaires in rows: 8, spaced 48 m
    Grid: 48 points along the road, 1.500 m apart, by 9 across

                           Result     Target
    Average illuminance     15.59 lx   10.00 lx  met
    Minimum illuminance      8.04 lx    3.00 lx  met
    Overall uniformity       0.51       0.40     met
    Lengthwise uniformity    0.30       0.30     met

    Class High street: met

    """
  with_tool(() => {
    expect run_on(json.encode(street)) == CommandResult { stdout }
  })
}

test "with no length, one spacing is studied, and listed luminaires add their light"
    with scenarios {
  var street = Layout.parse(high_street_rows)
  street.pole_spacing = 35
  street.pole_rows = [street.rows()[0], PoleRow { ..street.rows()[1], height: 5.25, tilt: 10.0 }]
  street.luminaires = [Luminaire { type_name: "street", x: 20.0, y: -1.0, height: 6 }]
  stdout = """
    Luminaires in rows: 11, spaced 35 m
    Grid: 24 points along the road, 1.458 m apart, by 9 across

                           Result     Target
    Average illuminance     32.44 lx   10.00 lx  met
    Minimum illuminance     11.78 lx    3.00 lx  met
    Overall uniformity       0.36       0.40     NOT MET
    Lengthwise uniformity    0.24       0.30     NOT MET

    Class High street: NOT MET

    """
  with_tool(() => {
    expect run_on(json.encode(street)) == CommandResult { exit_code: 1, stdout }
  })
}

test "rows with too many luminaires are refused with their number" with scenarios {
  var street = Layout.parse(high_street_rows)
  street.road.length = 72
  street.pole_spacing = 0.001
  with_tool(() => {
    expect refusal(json.encode(street))
      == "aiming: the rows would have 424001 luminaires, and the limit is 100000\n"
  })
}

test "a search shows the gaps, and chooses the widest spacing" with scenarios {
  var street = Layout.parse(high_street_rows)
  street.class.overall_uniformity = 0.475
  street.class.lengthwise_uniformity = 0.0
  stdout = """
    Tilt 0: met at 44 to 50, 54 m
    Tilt -5: not met
    Chosen: spacing 54 m, tilt 0

    Luminaires in rows: 7, spaced 54 m
    Grid: 36 points along the road, 1.500 m apart, by 9 across

                           Result     Target
    Average illuminance     14.01 lx   10.00 lx  met
    Minimum illuminance      6.70 lx    3.00 lx  met
    Overall uniformity      0.478      0.475     met
    Lengthwise uniformity    0.25       0.00     met

    Class High street: met

    """
  with_tool(() => {
    expect run_on(json.encode(street), "--spacings 44:56:2 --tilts 0,-5")
      == CommandResult { stdout }
  })
}

test "without --tilts, each row keeps its own" with scenarios {
  var street = Layout.parse(high_street_rows)
  street.road.length = 72
  street.pole_rows = [street.rows()[0], PoleRow { ..street.rows()[1], tilt: 15.0 }]
  stdout = """
    Tilt as given: met at 47.7 to 49.5 m
    Chosen: spacing 49.5 m, tilt as given

    Luminaires in rows: 8, spaced 49.5 m
    Grid: 48 points along the road, 1.500 m apart, by 9 across

                           Result     Target
    Average illuminance     14.60 lx   10.00 lx  met
    Minimum illuminance      7.54 lx    3.00 lx  met
    Overall uniformity       0.51       0.40     met
    Lengthwise uniformity    0.30       0.30     met

    Class High street: met

    """
  with_tool(() => {
    expect run_on(json.encode(street), "--spacings 47.7:50.5:0.3") == CommandResult { stdout }
  })
}

test "without --spacings, the layout's is tried, and a tie goes to the lower tilt" with scenarios {
  var street = Layout.parse(high_street_rows)
  street.class.lengthwise_uniformity = 0.28
  street.pole_spacing = 42
  street.luminaires = [Luminaire { type_name: "street", x: 10.0, y: -6.0, height: 9, tilt: 20.0 }]
  stdout = """
    Tilt 7.50: met at 42 m
    Tilt 5: met at 42 m
    Tilt -5: met at 42 m
    Tilt -20: not met
    Chosen: spacing 42 m, tilt -5

    Luminaires in rows: 9, spaced 42 m
    Grid: 28 points along the road, 1.500 m apart, by 9 across

                           Result     Target
    Average illuminance     21.41 lx   10.00 lx  met
    Minimum illuminance      9.09 lx    3.00 lx  met
    Overall uniformity       0.42       0.40     met
    Lengthwise uniformity    0.30       0.28     met

    Class High street: met

    """
  with_tool(() => {
    expect run_on(json.encode(street), "--tilts 7.50,5,-5,-20") == CommandResult { stdout }
  })
}

test "if nothing passes, the narrowest spacing is shown" with scenarios {
  var street = Layout.parse(high_street_rows)
  street.class.average = 25.0
  stdout = """
    Tilt 10: not met
    Tilt -7.5: not met
    Tilt 5: not met
    Shown: spacing 40 m, tilt 5

    Luminaires in rows: 9, spaced 40 m
    Grid: 27 points along the road, 1.481 m apart, by 9 across

                           Result     Target
    Average illuminance     18.78 lx   25.00 lx  NOT MET
    Minimum illuminance     10.27 lx    3.00 lx  met
    Overall uniformity       0.54       0.40     met
    Lengthwise uniformity    0.36       0.30     met

    Class High street: NOT MET

    """
  with_tool(() => {
    expect run_on(json.encode(street), "--spacings 40:60:10 --tilts 10,-7.5,5")
      == CommandResult { exit_code: 1, stdout }
  })
}

test "a search that's too large is refused" with scenarios {
  with_tool(() => {
    expect refusal(high_street_rows, "--spacings 20:70:0.01 --tilts 0,5")
      == "aiming: the search would have 10002 designs, and the limit is 10000\n"
    expect refusal(high_street_rows, "--spacings 30:90:30 --scale 700")
      == "aiming: the map would have over 250000000 pixels: the largest --scale that fits is 680\n"
  })
}

test "a search is refused without rows, or with a wrong option, which is named" with scenarios {
  (option, right, wrong) =
    each(("--spacings", "30:40:5", "40:30:5"), ("--tilts", "-5,5", "-5,-5.0"))
  with_tool(() => {
    expect refusal(one_lamp, "{option} {right}")
      == "aiming: {option} needs a layout with pole_rows\n"
    expect refusal(high_street_rows, "{option} {wrong}").contains("{option} has to be ")
  })
}

test "a search prints nothing if its image isn't saved" with scenarios {
  with_tool(() => {
    (out, exit_code) = each(("layout.json", 2), ("no/out.ppm", 3))
    outcome = run_on(high_street_rows, "--tilts 0,5", out)
    expect (Int(outcome.exit_code), outcome.stdout) == (exit_code, "")
  })
}

type Decimetres = Int where 1 <= it <= 60
type TwoHundredths = Int where 1 <= it <= 60

// Each design is written into the layout here, without the search's code, and is run alone.
test "a search agrees with its designs run alone" (
  start: Decimetres,
  step: Decimetres,
  uniformity: TwoHundredths,
  has_length: Bool,
) with scenarios {
  var street = Layout.parse(high_street_rows)
  if has_length {
    street.road.length = 72
    street.luminaires = [Luminaire { type_name: "street", x: 10.0, y: -6.0, height: 9, tilt: 20.0 }]
  }

  street.class.max_spacing = 5
  street.class.overall_uniformity = 0.2 + F64(uniformity) / 200.0
  street.class.lengthwise_uniformity = 0.0
  spacings =
    List.filled_by(4, index => road.Length(Metres.units(40_000 + 100 * (start + index * step))))
  range = "{spacings[0]}:{spacings[3]}:{Metres.units(100 * step)}"
  with_tool(() => {
    searched = run_on(json.encode(street), "-s 2 --spacings {range} --tilts 12.5,-3,3")
    image = read_file_bytes("out.ppm")

    // The designs come in the order of preference, so the first that passes is the one to choose.
    var label = "Shown", pick = (spacings[0], -3.0)
    for spacing in reverse spacings {
      for tilt in [-3.0, 3.0, 12.5] {
        if label == "Shown"
            and run_on(json.encode(rewritten(street, spacing, tilt)), "-s 1 --no-legend").exit_code
              == 0 {
          (label, pick) = ("Chosen", (spacing, tilt))
        }
      }
    }

    alone = run_on(json.encode(rewritten(street, pick.0, pick.1)), "-s 2")
    expect searched.stdout.ends_with(
      "\n{label}: spacing {F64(pick.0)} m, tilt {pick.1}\n\n{alone.stdout}"
    )
    expect searched.exit_code == alone.exit_code
    expect (searched.exit_code == 0) == (label == "Chosen")
    expect read_file_bytes("out.ppm") == image
  })
}

fn rewritten(street: Layout, spacing: road.Length, tilt: luminaire.Tilt) -> Layout {
  Layout {
    ..street,
    pole_spacing: spacing,
    pole_rows: street.rows().map(row => PoleRow { ..row, tilt }),
  }
}

fn street_half() -> Pasted {
  pasted([90, 120, 150, 180, 210, 240, 270], [3, 4, 5, 6, 7, 8, 9])
}

// Runs that example, and expects the same report and image with its table copied out whole.
fn expect_half_and_whole(options: Str, stdout: Str) {
  expect run_on(high_street_half, "-s 2 {options}", out: "half.ppm") == CommandResult { stdout }

  whole = pasted(List.filled_by(12, plane => 30 * plane), [6, 5, 4, 3, 4, 5, 6, 7, 8, 9, 8, 7])
  source = with_table(Layout.parse(high_street_rows), Pasted { ..whole, mirrored: false })
  expect run_on(source, "-s 2 {options}", out: "whole.ppm") == CommandResult { stdout }
  expect read_image("half.ppm") == read_image("whole.ppm")
}

test "rows with half a table light the road as they do with the whole of it" with scenarios {
  stdout = """
    Luminaires in rows: 7, spaced 48 m
    Grid: 32 points along the road, 1.500 m apart, by 9 across

                           Result     Target
    Average illuminance     15.80 lx   10.00 lx  met
    Minimum illuminance      8.09 lx    3.00 lx  met
    Overall uniformity       0.51       0.40     met
    Lengthwise uniformity    0.30       0.30     met

    Class High street: met

    """
  with_tool(() => expect_half_and_whole("", stdout))
}

test "a search with half a table chooses as it does with the whole of it" with scenarios {
  stdout = """
    Tilt 0: met at 40 to 44 m
    Tilt 10: met at 40 to 50 m
    Chosen: spacing 50 m, tilt 10

    Luminaires in rows: 7, spaced 50 m
    Grid: 34 points along the road, 1.471 m apart, by 9 across

                           Result     Target
    Average illuminance     14.96 lx   10.00 lx  met
    Minimum illuminance      7.86 lx    3.00 lx  met
    Overall uniformity       0.52       0.40     met
    Lengthwise uniformity    0.31       0.30     met

    Class High street: met

    """
  with_tool(() => expect_half_and_whole("--spacings 40:56:2 --tilts 0,10", stdout))
}

// Returns a short street with these luminaires. It has the example's whole table as "street".
fn side_street(lantern: IntensityTable, luminaires: [Luminaire]) -> Layout {
  example = Layout.parse(high_street)
  var types: Map<Text, IntensityTable> = Map.of_pairs([("lantern", lantern)])
  types["street"] = example.types.get("street") else panic("the example has this type")
  Layout {
    road: Road { carriageway_width: 7, lane_widths: [3.5, 3.5], length: 20 },
    class: layout.LightingClass {
      name: "Side street",
      max_spacing: 2,
      average: 7.5,
      minimum: 1.5,
      overall_uniformity: 0.25,
      lengthwise_uniformity: 0.0,
    },
    maintenance_factor: 0.9,
    luminaires: some(copy luminaires),
    types: Frozen.of(types),
  }
}

const between_the_axes = """
  \{
    "mirrored": true,
    "c_angles": [97.5, 112.5, 127.5, 142.5, 157.5, 172.5, 187.5, 202.5, 217.5, 232.5, 247.5, 262.5],
    "gamma_angles": [0, 15, 30, 45, 55, 65, 72, 80, 90],
    "candela": [
      [1900, 2140, 2390, 2440, 2070, 1670, 1200, 310, 0],
      [1900, 2120, 2370, 2490, 2240, 2000, 1500, 380, 0],
      [1900, 2080, 2330, 2590, 2650, 2740, 2190, 560, 0],
      [1900, 2010, 2260, 2750, 3280, 3880, 3260, 830, 0],
      [1900, 1990, 2240, 2810, 3520, 4320, 3660, 940, 0],
      [1900, 2000, 2250, 2770, 3360, 4020, 3400, 860, 0],
      [1900, 1910, 2000, 2290, 2660, 3100, 2590, 660, 0],
      [1900, 1700, 1490, 1380, 1420, 1540, 1260, 320, 0],
      [1900, 1590, 1200, 860, 700, 630, 480, 120, 0],
      [1900, 1560, 1140, 740, 520, 360, 240, 60, 0],
      [1900, 1550, 1110, 680, 410, 220, 120, 30, 0],
      [1900, 1550, 1100, 660, 400, 210, 110, 20, 0]
    ]
  }
  """

test "half a table may be measured between the axes" with scenarios {
  street = side_street(json.decode<IntensityTable>(between_the_axes), [
    Luminaire { type_name: "lantern", x: 9.0, y: 2.0, height: 8, tilt: 10.0 },
  ])

  stdout = """
    Grid: 10 points along the road, 2.000 m apart, by 6 across

                           Result     Target
    Average illuminance     15.60 lx    7.50 lx  met
    Minimum illuminance      6.62 lx    1.50 lx  met
    Overall uniformity       0.42       0.25     met
    Lengthwise uniformity    0.36       0.00     met

    Class Side street: met

    """
  with_tool(() => {
    expect run_on(json.encode(street)) == CommandResult { stdout }
  })
}

test "the mirror tilts and turns with its luminaire, beside a whole table" with scenarios {
  lantern = Layout.parse(high_street_half).types.get("street") else panic("it has this type")
  street = side_street(lantern, [
    Luminaire { type_name: "lantern", x: -2.0, y: 1.0, height: 8, tilt: 15.0, rotation: -60.0 },
    Luminaire { type_name: "street", x: 18.0, y: 7.5, height: 7, rotation: 180.0 },
  ])

  stdout = """
    Grid: 10 points along the road, 2.000 m apart, by 6 across

                           Result     Target
    Average illuminance     22.37 lx    7.50 lx  met
    Minimum illuminance     15.89 lx    1.50 lx  met
    Overall uniformity       0.71       0.25     met
    Lengthwise uniformity    0.50       0.00     met

    Class Side street: met

    """
  with_tool(() => {
    expect run_on(json.encode(street)) == CommandResult { stdout }
  })
}

test "a half table must say that it's mirrored, and a whole one mustn't" with scenarios {
  whole = pasted(List.filled_by(12, plane => 30 * plane), List.filled_by(12, row => row))
  with_tool(() => {
    expect refusal(lit_by(Pasted { ..street_half(), mirrored: each(none, some(false)) }))
      .contains(`"types.street": c_angles must start at 0 and rise`)
    expect refusal(lit_by(Pasted { ..whole, mirrored: true }))
      .contains(`"types.street": c_angles must rise, and lie from 90 to 270`)
  })
}

test "a half table with planes missing is refused" with scenarios {
  from_120 = pasted([120, 150, 180, 210, 240, 270], [4, 5, 6, 7, 8, 9])
  as_far_as_180 = pasted([90, 120, 150, 180], [3, 4, 5, 6])
  every_third = pasted([90, 180, 270], [3, 6, 9])
  source = lit_by(Pasted { ..each(from_120, as_far_as_180, every_third), mirrored: true })
  with_tool(() => {
    expect refusal(source)
      .contains(`"types.street": c_angles must go from 112.5 or less to 247.5 or more in steps`)
  })
}

test "a half table of one plane is refused" with scenarios {
  source =
    with_table(Layout.parse(high_street_rows), Pasted { ..pasted([150], [5]), mirrored: true })
  with_tool(() => {
    expect refusal(source, each("", "--spacings 30:200:1"))
      .contains(`"types.street": a mirrored table needs more than one plane`)
  })
}

test "a table with two intensities straight down is refused" with scenarios {
  var mistyped = Pasted { ..street_half(), mirrored: true }
  mistyped.candela[2][0] = 19000.0

  square = in_steps_of_45()
  swapped = Pasted {
    ..pasted([0, 40, 80, 120, 160, 200, 240, 280, 320], []),
    candela: List.filled_by(9, cone => square.candela.map(row => row[cone])),
  }

  source = with_table(Layout.parse(high_street_rows), each(mistyped, swapped))
  with_tool(() => {
    expect refusal(source).contains(`"types.street": the entries at gamma 0 may differ by at most`)
  })
}

test "if mirrored isn't true or false, the message has the type and the field" with scenarios {
  source = json.encode(Layout.parse(high_street_half))
  with_tool(() => {
    expect refusal(source.replace(`"mirrored":true`, `"mirrored":"yes"`))
      == "aiming: layout.json: \"types.street.mirrored\": must be true or false\n"
  })
}

test "a search is refused if the study is shorter than its widest spacing" with scenarios {
  var street = Layout.parse(high_street_half)
  street.road.length = 12
  with_tool(() => {
    expect refusal(json.encode(street), "--spacings 30:200:1")
      == "aiming: --spacings needs a road.length of at least 200 m, its widest spacing\n"
  })
}

test "a study has to cover the widest spacing that's tried, and not TO or the layout's own"
    with scenarios {
  var street = Layout.parse(high_street_half)
  street.pole_spacing = 80
  street.road.length = 50.5
  with_tool(() => {
    expect run_on(json.encode(street), "-s 1 --spacings 30.5:55:5").stdout.contains("\nChosen: ")

    street.road.length = 50.499
    expect refusal(json.encode(street), "--spacings 30.5:55:5").contains("at least 50.5 m,")
  })
}

test "a short study is refused before the limits on size" with scenarios {
  var street = Layout.parse(high_street_rows)
  street.road.length = 72
  options = each("0.001:1000000:0.001", "1000000:1000000:1 --scale 9999")
  with_tool(() => {
    expect refusal(json.encode(street), "--spacings {options}")
      .contains("road.length of at least 1000000 m,")
  })
}

test "without --spacings, a short study runs and says what it left out" with scenarios {
  var street = Layout.parse(high_street_half)
  street.road = Road { ..street.road, carriageway_width: 11, length: 12 }
  street.pole_spacing = 60.5
  stdout = """
    Luminaires in rows: 5, spaced 60.5 m
    Grid: 10 points along the road, 1.200 m apart, by 9 across
    Not studied: 0.25 m at each edge, which is in no lane
    Not studied: 48.5 m of each pole spacing

                           Result     Target
    Average illuminance     13.26 lx   10.00 lx  met
    Minimum illuminance      5.86 lx    3.00 lx  met
    Overall uniformity       0.44       0.40     met
    Lengthwise uniformity    0.34       0.30     met

    Class High street: met

    """
  with_tool(() => {
    expect run_on(json.encode(street)) == CommandResult { stdout }
    expect run_on(json.encode(street), "--tilts 5") == CommandResult {
      stdout: "Tilt 5: met at 60.5 m\nChosen: spacing 60.5 m, tilt 5\n\n{stdout}",
    }
  })
}

test "a search of spacings is refused if luminaires are listed and there's no length"
    with scenarios {
  with_tool(() => {
    expect refusal(json.encode(with_two_listed()), "--spacings 30:200:1")
      == "aiming: --spacings needs a road.length, since listed luminaires don't repeat\n"
  })
}

test "one listed luminaire is enough, and is refused before the limits on size" with scenarios {
  street = Layout { ..Layout.parse(high_street_half), luminaires: [with_two_listed().listed()[0]] }
  options = each("48:48:1", "0.001:1000000:0.001", "30:60:1 --scale 9999")
  with_tool(() => {
    expect refusal(json.encode(street), "--spacings {options}").contains("don't repeat")
  })
}

test "an empty list of luminaires counts as none" with scenarios {
  with_tool(() => {
    expect run_on(
      json.encode(Layout { ..Layout.parse(high_street_half), luminaires: [] }),
      "-s 1 --spacings 30:200:1",
    ).stdout.contains("\nChosen: spacing 48 m, tilt as given\n")
  })
}

// The entries at gamma 0 run from 1900 to 2346, and the largest is 4460.
test "a layout that's just within each rule for searches and tables is searched" with scenarios {
  var street = with_two_listed()
  street.road.length = 50
  street.pole_spacing = 80
  var intensities = Pasted { ..street_half(), mirrored: true }
  intensities.candela[2][0] = 2346.0
  stdout = """
    Tilt as given: met at 30 to 50 m
    Chosen: spacing 50 m, tilt as given

    Luminaires in rows: 7, spaced 50 m
    Grid: 34 points along the road, 1.471 m apart, by 9 across

                           Result     Target
    Average illuminance     29.90 lx   10.00 lx  met
    Minimum illuminance     12.23 lx    3.00 lx  met
    Overall uniformity       0.40       0.40     met
    Lengthwise uniformity    0.37       0.30     met

    Class High street: met

    """
  with_tool(() => {
    expect run_on(with_table(street, intensities), "-s 1 --spacings 30:54:5")
      == CommandResult { stdout }
  })
}

test "a figure that's exactly on its target meets it, and one that's just short doesn't"
    with scenarios {
  (target, line, verdict) = each(
    ("5", "Minimum illuminance      5.00 lx    5.00 lx", "met"),
    ("5.0000001", "Minimum illuminance   5.0000000 lx 5.0000001 lx", "NOT MET"),
    ("5.000000006", "Minimum illuminance   5.000000000 lx 5.000000006 lx", "NOT MET"),
  )

  stdout = """
    Grid: 10 points along the road, 1.000 m apart, by 3 across

                           Result     Target
    Average illuminance     10.34 lx    0.00 lx  met
    {line}  {verdict}
    Overall uniformity       0.48       0.00     met
    Lengthwise uniformity    0.38       0.00     met

    Class Check: {verdict}

    """
  with_tool(() => {
    expect run_on(exact_tie.replace(`"minimum": 5`, "\"minimum\": {target}"), "-s 1")
      == CommandResult { exit_code: if verdict == "met" { 0 } else { 1 }, stdout }
  })
}

test "an option that's given twice takes its last value" with scenarios {
  last = "--scale 1 --spacings 40:50:5 --tilts 10"
  with_tool(() => {
    expected = run_on(high_street_half, last)
    expect expected.exit_code == 0
    twice = "--scale 2 --spacings 30:35:5 --tilts 5 {last} --out last.ppm"
    expect run_on(high_street_half, twice) == expected
    expect read_image("last.ppm") == read_image("out.ppm")
  })
}
