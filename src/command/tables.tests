// Whole and mirrored intensity tables, as the real main uses or refuses them.
import json { Json }
import server/scenarios { CommandResult }
import ../intensity_table { IntensityTable }
import ../layout { LightingClass }
import ../layout_file { LayoutFile }
import ../luminaire { Luminaire, Tilt }
import ../main { with_tool }
import ../pole_row { PoleRow }
import ../road { Road }
import ../samples { high_street, high_street_half, high_street_rows }
import ./helpers { read_image, refusal, rows_of, run_on, single_row, with_two_listed }

// A table as it's typed in, which needn't be a valid one.
data Pasted is Json {
  c_angles: List<Int>,
  gamma_angles: List<F64>,
  candela: List<List<F64>>,
  mirrored: Bool? = none,
}

// Returns the example's table, with just these of its rows.
fn pasted(c_angles: [Int], rows: [Int]) -> Pasted {
  whole =
    layout_file.decode(high_street).types.get("street") else panic("the example has this type")
  Pasted {
    c_angles,
    gamma_angles: whole.gamma_angles.map(gamma => F64(gamma)),
    candela: rows.map(row => whole.candela[row].map(entry => F64(entry))),
  }
}

fn in_steps_of_45() -> Pasted {
  pasted([0, 45, 90, 135, 180, 225, 270, 315, 360], [0, 1, 3, 5, 6, 7, 9, 11, 0])
}

fn street_half() -> Pasted {
  pasted([90, 120, 150, 180, 210, 240, 270], [3, 4, 5, 6, 7, 8, 9])
}

// Returns the layout's text, with this table as its only type.
fn with_table(street: LayoutFile, intensities: Pasted) -> Text {
  json.encode(LayoutFile { ..street, types: Map() })
    .replace(`"types":{}`, "\"types\":\{\"street\":{json.encode(intensities)}}")
}

// Returns a layout with this table on poles down the middle of the road.
fn lit_by(intensities: Pasted) -> Text {
  var street = single_row(y: 5.25, tilt: 0.0)
  street.class.minimum = 6.0
  street.class.overall_uniformity = 0.0
  street.class.lengthwise_uniformity = 0.0
  with_table(street, intensities)
}

// Runs that example, and expects the same report and image with its table copied out whole.
fn expect_half_and_whole(options: Str, stdout: Str) {
  expect run_on(high_street_half, "-s 2 {options}", out: "half.ppm") == CommandResult { stdout }

  whole = pasted(List.filled_by(12, plane => 30 * plane), [6, 5, 4, 3, 4, 5, 6, 7, 8, 9, 8, 7])
  source = with_table(layout_file.decode(high_street_rows), Pasted { ..whole, mirrored: false })
  expect run_on(source, "-s 2 {options}", out: "whole.ppm") == CommandResult { stdout }
  expect read_image("half.ppm") == read_image("whole.ppm")
}

// Returns a short street with these luminaires. It has the example's whole table as "street".
fn side_street(lantern: IntensityTable, luminaires: [Luminaire]) -> LayoutFile {
  example = layout_file.decode(high_street)
  var types: Map<Text, IntensityTable> = Map.of_pairs([("lantern", lantern)])
  types["street"] = example.types.get("street") else panic("the example has this type")
  LayoutFile {
    road: Road { carriageway_width: 7, lane_widths: [3.5, 3.5], length: 20 },
    class: LightingClass {
      name: "Side street",
      max_spacing: 2,
      average: 7.5,
      minimum: 1.5,
      overall_uniformity: 0.25,
      lengthwise_uniformity: 0.0,
    },
    maintenance_factor: 0.9,
    luminaires: some(copy luminaires),
    types,
  }
}

const between_the_axes = """
  \{
    "mirrored": true,
    "c_angles": [97.5, 112.5, 127.5, 142.5, 157.5, 172.5, 187.5, 202.5, 217.5, 232.5, 247.5, 262.5],
    "gamma_angles": [0, 15, 30, 45, 55, 65, 72, 80, 90],
    "candela": [
      [1900, 2140, 2390, 2440, 2070, 1670, 1200, 310, 0],
      [1900, 2120, 2370, 2490, 2240, 2000, 1500, 380, 0],
      [1900, 2080, 2330, 2590, 2650, 2740, 2190, 560, 0],
      [1900, 2010, 2260, 2750, 3280, 3880, 3260, 830, 0],
      [1900, 1990, 2240, 2810, 3520, 4320, 3660, 940, 0],
      [1900, 2000, 2250, 2770, 3360, 4020, 3400, 860, 0],
      [1900, 1910, 2000, 2290, 2660, 3100, 2590, 660, 0],
      [1900, 1700, 1490, 1380, 1420, 1540, 1260, 320, 0],
      [1900, 1590, 1200, 860, 700, 630, 480, 120, 0],
      [1900, 1560, 1140, 740, 520, 360, 240, 60, 0],
      [1900, 1550, 1110, 680, 410, 220, 120, 30, 0],
      [1900, 1550, 1100, 660, 400, 210, 110, 20, 0]
    ]
  }
  """

test "a table in steps of exactly 45 degrees is used" with scenarios {
  stdout = """
    Grid: 48 points along the road, 1.500 m apart, by 9 across

                           Result     Target
    Average illuminance     17.70 lx   10.00 lx  met
    Minimum illuminance      7.90 lx    6.00 lx  met
    Overall uniformity       0.44       0.00     met
    Lengthwise uniformity    0.44       0.00     met

    Class High street: met

    """
  with_tool(() => {
    expect run_on(lit_by(in_steps_of_45()), "-s 1") == CommandResult { stdout }
  })
}

test "rows with half a table light the road as they do with the whole of it" with scenarios {
  stdout = """
    Luminaires in rows: 7, spaced 48 m
    Grid: 32 points along the road, 1.500 m apart, by 9 across

                           Result     Target
    Average illuminance     15.80 lx   10.00 lx  met
    Minimum illuminance      8.09 lx    3.00 lx  met
    Overall uniformity       0.51       0.40     met
    Lengthwise uniformity    0.30       0.30     met

    Class High street: met

    """
  with_tool(() => expect_half_and_whole("", stdout))
}

test "a search with half a table chooses as it does with the whole of it" with scenarios {
  stdout = """
    Tilt 0: met at 40 to 44 m
    Tilt 10: met at 40 to 50 m
    Chosen: spacing 50 m, tilt 10

    Luminaires in rows: 7, spaced 50 m
    Grid: 34 points along the road, 1.471 m apart, by 9 across

                           Result     Target
    Average illuminance     14.96 lx   10.00 lx  met
    Minimum illuminance      7.86 lx    3.00 lx  met
    Overall uniformity       0.52       0.40     met
    Lengthwise uniformity    0.31       0.30     met

    Class High street: met

    """
  with_tool(() => expect_half_and_whole("--spacings 40:56:2 --tilts 0,10", stdout))
}

test "half a table may have just four planes, 45 degrees apart" with scenarios {
  var street = layout_file.decode(high_street_half)
  half = street.types.get("street") else panic("the example has this type")
  four_planes = IntensityTable {
    ..half,
    c_angles: [112.5, 157.5, 202.5, 247.5],
    candela: [1, 2, 4, 5].map(row => half.candela[row]),
  }

  street.types = Map.of_pairs([("street", four_planes)])
  stdout = """
    Tilt as given: met at 40 to 44 m
    Chosen: spacing 44 m, tilt as given

    Luminaires in rows: 9, spaced 44 m
    Grid: 30 points along the road, 1.467 m apart, by 9 across

                           Result     Target
    Average illuminance     16.30 lx   10.00 lx  met
    Minimum illuminance      8.40 lx    3.00 lx  met
    Overall uniformity       0.51       0.40     met
    Lengthwise uniformity    0.32       0.30     met

    Class High street: met

    """
  with_tool(() => {
    expect run_on(json.encode(street), "--spacings 40:52:4") == CommandResult { stdout }
  })
}

test "half a table may be measured between the axes" with scenarios {
  street = side_street(json.decode<IntensityTable>(between_the_axes), [
    Luminaire { type_name: "lantern", x: 9.0, y: 2.0, height: 8, tilt: 10.0 },
  ])

  stdout = """
    Grid: 10 points along the road, 2.000 m apart, by 6 across

                           Result     Target
    Average illuminance     15.60 lx    7.50 lx  met
    Minimum illuminance      6.62 lx    1.50 lx  met
    Overall uniformity       0.42       0.25     met
    Lengthwise uniformity    0.36       0.00     met

    Class Side street: met

    """
  with_tool(() => {
    expect run_on(json.encode(street)) == CommandResult { stdout }
  })
}

test "the mirror tilts and turns with its luminaire, beside a whole table" with scenarios {
  lantern = layout_file.decode(high_street_half).types.get("street") else panic("it has this type")
  street = side_street(lantern, [
    Luminaire { type_name: "lantern", x: -2.0, y: 1.0, height: 8, tilt: 15.0, rotation: -60.0 },
    Luminaire { type_name: "street", x: 18.0, y: 7.5, height: 7, rotation: 180.0 },
  ])

  stdout = """
    Grid: 10 points along the road, 2.000 m apart, by 6 across

                           Result     Target
    Average illuminance     22.37 lx    7.50 lx  met
    Minimum illuminance     15.89 lx    1.50 lx  met
    Overall uniformity       0.71       0.25     met
    Lengthwise uniformity    0.50       0.00     met

    Class Side street: met

    """
  with_tool(() => {
    expect run_on(json.encode(street)) == CommandResult { stdout }
  })
}

// The entries at gamma 0 run from 1900 to 2346, and the largest is 4460.
test "a layout that's just within each rule for searches and tables is searched" with scenarios {
  var street = with_two_listed()
  street.road.length = 50
  street.pole_spacing = 80
  var intensities = Pasted { ..street_half(), mirrored: true }
  intensities.candela[2][0] = 2346.0
  stdout = """
    Tilt as given: met at 30 to 50 m
    Chosen: spacing 50 m, tilt as given

    Luminaires in rows: 7, spaced 50 m
    Grid: 34 points along the road, 1.471 m apart, by 9 across

                           Result     Target
    Average illuminance     29.90 lx   10.00 lx  met
    Minimum illuminance     12.23 lx    3.00 lx  met
    Overall uniformity       0.40       0.40     met
    Lengthwise uniformity    0.37       0.30     met

    Class High street: met

    """
  with_tool(() => {
    expect run_on(with_table(street, intensities), "-s 1 --spacings 30:54:5")
      == CommandResult { stdout }
  })
}

test "a table with planes missing is refused" with scenarios {
  as_far_as_210 = pasted([0, 30, 60, 90, 120, 150, 180, 210], [0, 1, 2, 3, 4, 5, 6, 7])
  every_third = pasted([0, 90, 180, 270], [0, 3, 6, 9])
  source = lit_by(each(as_far_as_210, every_third))
  with_tool(() => {
    expect refusal(source)
      .contains(`"types.street": c_angles must go right round in steps of at most 45`)
  })
}

test "a table whose C 360 row isn't its C 0 row is refused" with scenarios {
  var intensities = in_steps_of_45()
  intensities.candela[8][3] = 2300.0
  with_tool(() => {
    expect refusal(lit_by(intensities))
      .contains(`"types.street": the C 360 row of candela must equal the C 0 row`)
  })
}

test "a half table must say that it's mirrored, and a whole one mustn't" with scenarios {
  whole = pasted(List.filled_by(12, plane => 30 * plane), List.filled_by(12, row => row))
  with_tool(() => {
    expect refusal(lit_by(Pasted { ..street_half(), mirrored: each(none, some(false)) }))
      .contains(`"types.street": c_angles must start at 0 and rise`)
    expect refusal(lit_by(Pasted { ..whole, mirrored: true }))
      .contains(`"types.street": c_angles must rise, and lie from 90 to 270`)
  })
}

test "a half table with planes missing is refused" with scenarios {
  from_120 = pasted([120, 150, 180, 210, 240, 270], [4, 5, 6, 7, 8, 9])
  as_far_as_180 = pasted([90, 120, 150, 180], [3, 4, 5, 6])
  every_third = pasted([90, 180, 270], [3, 6, 9])
  source = lit_by(Pasted { ..each(from_120, as_far_as_180, every_third), mirrored: true })
  with_tool(() => {
    expect refusal(source)
      .contains(`"types.street": c_angles must go from 112.5 or less to 247.5 or more in steps`)
  })
}

test "a half table of one plane is refused" with scenarios {
  source = with_table(layout_file.decode(high_street_rows), Pasted {
    ..pasted([150], [5]),
    mirrored: true,
  })

  with_tool(() => {
    expect refusal(source, each("", "--spacings 30:200:1"))
      .contains(`"types.street": a mirrored table needs more than one plane`)
  })
}

test "a table with two intensities straight down is refused" with scenarios {
  var mistyped = Pasted { ..street_half(), mirrored: true }
  mistyped.candela[2][0] = 19000.0

  square = in_steps_of_45()
  swapped = Pasted {
    ..pasted([0, 40, 80, 120, 160, 200, 240, 280, 320], []),
    candela: List.filled_by(9, cone => square.candela.map(row => row[cone])),
  }

  source = with_table(layout_file.decode(high_street_rows), each(mistyped, swapped))
  with_tool(() => {
    expect refusal(source).contains(`"types.street": the entries at gamma 0 may differ by at most`)
  })
}

test "a row whose type has no table is named" with scenarios {
  var street = layout_file.decode(high_street_half)
  street.pole_rows = [rows_of(street)[0], PoleRow { ..rows_of(street)[1], type_name: "stret" }]
  with_tool(() => {
    expect refusal(json.encode(street))
      == "aiming: layout.json: \"pole_rows[1].type\": stret isn't in types\n"
  })
}

test "a wrong table is named, even if no luminaire uses it" with scenarios {
  footway = `"footway":{"c_angles":[0],"gamma_angles":[0,45,90],"candela":[[800,-600,0]]}`
  source = json.encode(layout_file.decode(high_street)).trim_suffix("}}") + ",{footway}}}"
  with_tool(() => {
    expect refusal(source)
      == "aiming: layout.json: \"types.footway.candela[0][1]\": must be from 0 to 1e12 candela\n"
  })
}

test "if mirrored isn't true or false, the message has the type and the field" with scenarios {
  source = json.encode(layout_file.decode(high_street_half))
  with_tool(() => {
    expect refusal(source.replace(`"mirrored":true`, `"mirrored":"yes"`))
      == "aiming: layout.json: \"types.street.mirrored\": must be true or false\n"
  })
}
