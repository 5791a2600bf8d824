// The report on one layout, and its exit code, from the real main.
import json
import server/scenarios { CommandResult, read_file_bytes }
import ../layout_file
import ../luminaire { Luminaire }
import ../main { with_tool }
import ../pole_row { PoleRow }
import ../road { Road }
import ../samples { exact_tie, high_street_half, high_street_rows, one_lamp }
import ./helpers { rows_of, run_on, single_row }

// The figures come from 0.8 * 1000 * 10 / distance^3 at each point, worked out separately.
const one_lamp_report = """
  Grid: 10 points along the road, 1.000 m apart, by 3 across

                         Result     Target
  Average illuminance      5.86 lx    5.00 lx  met
  Minimum illuminance      3.25 lx    3.00 lx  met
  Overall uniformity       0.55       0.40     met
  Lengthwise uniformity    0.41       0.40     met

  Class Lane: met

  """

test "a layout that meets its class exits with 0" with scenarios {
  with_tool(() => {
    expect run_on(one_lamp) == CommandResult { stdout: one_lamp_report }
  })
}

test "a layout that misses any one target says which, and exits with 1" with scenarios {
  (name, target, raised, met, missed) = each(
    ("average", "5", "7.5", "5.86 lx    5.00 lx  met", "5.86 lx    7.50 lx  NOT MET"),
    ("minimum", "3", "3.26", "3.25 lx    3.00 lx  met", "3.25 lx    3.26 lx  NOT MET"),
    ("overall_uniformity", "0.4", "0.56", "0.55       0.40     met", "0.55       0.56     NOT MET"),
    (
      "lengthwise_uniformity",
      "0.4",
      "0.42",
      "0.41       0.40     met",
      "0.41       0.42     NOT MET",
    ),
  )

  with_tool(() => {
    source = one_lamp.replace("\"{name}\": {target}", "\"{name}\": {raised}")
    stdout = one_lamp_report.replace(met, missed).replace("Lane: met", "Lane: NOT MET")
    expect run_on(source) == CommandResult { exit_code: 1, stdout }
    expect read_file_bytes("out.ppm") is not none
  })
}

test "a figure that's within the allowance of its target meets it, and no other does"
    with scenarios {
  (target, line, verdict) = each(
    ("5", "Minimum illuminance      5.00 lx    5.00 lx", "met"),
    ("5.000000002", "Minimum illuminance   5.000000002 lx 5.000000002 lx", "met"),
    ("5.0000001", "Minimum illuminance   5.0000000 lx 5.0000001 lx", "NOT MET"),
    ("5.000000006", "Minimum illuminance   5.000000000 lx 5.000000006 lx", "NOT MET"),
  )

  stdout = """
    Grid: 10 points along the road, 1.000 m apart, by 3 across

                           Result     Target
    Average illuminance     10.34 lx    0.00 lx  met
    {line}  {verdict}
    Overall uniformity       0.48       0.00     met
    Lengthwise uniformity    0.38       0.00     met

    Class Check: {verdict}

    """
  with_tool(() => {
    expect run_on(exact_tie.replace(`"minimum": 5`, "\"minimum\": {target}"), "-s 1")
      == CommandResult { exit_code: if verdict == "met" { 0 } else { 1 }, stdout }
  })
}

test "a bright cycle lane doesn't carry the average past its target" with scenarios {
  var street = single_row(y: -0.5, tilt: 5.0)
  street.road = Road { carriageway_width: 8.5, lane_widths: [1.5, 3.5, 3.5], length: 72 }
  street.class.average = 18.0
  stdout = """
    Grid: 48 points along the road, 1.500 m apart, by 9 across

                           Result     Target
    Average illuminance     17.31 lx   18.00 lx  NOT MET
    Minimum illuminance     10.38 lx    3.00 lx  met
    Overall uniformity       0.59       0.40     met
    Lengthwise uniformity    0.45       0.30     met

    Class High street: NOT MET

    """
  with_tool(() => {
    expect run_on(json.encode(street), "-s 1") == CommandResult { exit_code: 1, stdout }
  })
}

test "a dim cycle lane doesn't drag the average down, and nor does an edge strip" with scenarios {
  var street = single_row(y: -0.5, tilt: 5.0)
  street.road = Road { carriageway_width: 9.5, lane_widths: [3.5, 3.5, 1.5], length: 72 }
  street.class.average = 15.5
  stdout = """
    Grid: 48 points along the road, 1.500 m apart, by 9 across
    Not studied: 0.5 m at each edge, which is in no lane

                           Result     Target
    Average illuminance     16.59 lx   15.50 lx  met
    Minimum illuminance      9.14 lx    3.00 lx  met
    Overall uniformity       0.55       0.40     met
    Lengthwise uniformity    0.48       0.30     met

    Class High street: met

    """
  with_tool(() => {
    expect run_on(json.encode(street), "-s 1") == CommandResult { stdout }
  })
}

test "rows light the road, and the report counts their luminaires" with scenarios {
  var street = layout_file.decode(high_street_rows)
  street.road.length = 72
  stdout = """
    Luminaires in rows: 8, spaced 48 m
    Grid: 48 points along the road, 1.500 m apart, by 9 across

                           Result     Target
    Average illuminance     15.59 lx   10.00 lx  met
    Minimum illuminance      8.04 lx    3.00 lx  met
    Overall uniformity       0.51       0.40     met
    Lengthwise uniformity    0.30       0.30     met

    Class High street: met

    """
  with_tool(() => {
    expect run_on(json.encode(street)) == CommandResult { stdout }
  })
}

test "with no length, one spacing is studied, and listed luminaires add their light"
    with scenarios {
  var street = layout_file.decode(high_street_rows)
  street.pole_spacing = 35
  street.pole_rows = [
    rows_of(street)[0],
    PoleRow { ..rows_of(street)[1], height: 5.25, tilt: 10.0 },
  ]
  street.luminaires = [Luminaire { type_name: "street", x: 20.0, y: -1.0, height: 6 }]
  stdout = """
    Luminaires in rows: 11, spaced 35 m
    Grid: 24 points along the road, 1.458 m apart, by 9 across

                           Result     Target
    Average illuminance     32.44 lx   10.00 lx  met
    Minimum illuminance     11.78 lx    3.00 lx  met
    Overall uniformity       0.36       0.40     NOT MET
    Lengthwise uniformity    0.24       0.30     NOT MET

    Class High street: NOT MET

    """
  with_tool(() => {
    expect run_on(json.encode(street)) == CommandResult { exit_code: 1, stdout }
  })
}

test "a staggered row with no pole in reach leaves the road dark" with scenarios {
  var street = layout_file.decode(high_street_half)
  street.road.length = 10
  street.class.minimum = 0.0
  street.pole_spacing = 1000
  street.pole_rows = [rows_of(street)[1]]
  stdout = """
    Luminaires in rows: 0, spaced 1000 m
    Grid: 10 points along the road, 1.000 m apart, by 9 across
    Not studied: 990 m of each pole spacing

                           Result     Target
    Average illuminance      0.00 lx   10.00 lx  NOT MET
    Minimum illuminance      0.00 lx    0.00 lx  met
    Overall uniformity       0.00       0.40     NOT MET
    Lengthwise uniformity    0.00       0.30     NOT MET

    Class High street: NOT MET

    """
  with_tool(() => {
    expect run_on(json.encode(street)) == CommandResult { exit_code: 1, stdout }
  })
}

test "without --spacings, a short study runs and says what it left out" with scenarios {
  var street = layout_file.decode(high_street_half)
  street.road = Road { ..street.road, carriageway_width: 11, length: 12 }
  street.pole_spacing = 60.5
  stdout = """
    Luminaires in rows: 5, spaced 60.5 m
    Grid: 10 points along the road, 1.200 m apart, by 9 across
    Not studied: 0.25 m at each edge, which is in no lane
    Not studied: 48.5 m of each pole spacing

                           Result     Target
    Average illuminance     13.26 lx   10.00 lx  met
    Minimum illuminance      5.86 lx    3.00 lx  met
    Overall uniformity       0.44       0.40     met
    Lengthwise uniformity    0.34       0.30     met

    Class High street: met

    """
  with_tool(() => {
    expect run_on(json.encode(street)) == CommandResult { stdout }
    expect run_on(json.encode(street), "--tilts 5") == CommandResult {
      stdout: "Tilt 5: met at 60.5 m\nChosen: spacing 60.5 m, tilt 5\n\n{stdout}",
    }
  })
}
