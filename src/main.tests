// These tests run the real main on a simulated machine.
import server/scenarios {
  CommandResult, check_all_or_nothing, read_file, read_file_bytes, run_command, start_command,
  write_file,
}
import ./samples { one_lamp }

fn with_tool(scene: fn()) {
  scenarios.run(main, autostart: false, files: [("lane.json", one_lamp)], scene)
}

// The figures come from 0.8 * 1000 * 10 / distance^3 at each point, worked out separately.
const one_lamp_report = """
  Grid: 10 points along the road, 1.000 m apart, by 3 across

                         Result     Target
  Average illuminance      5.86 lx    5.00 lx  met
  Minimum illuminance      3.25 lx    3.00 lx  met
  Overall uniformity       0.55       0.40     met
  Lengthwise uniformity    0.41       0.40     met

  Class Lane: met

  """

test "a layout that meets its class exits with 0" with scenarios {
  with_tool(() => {
    expect run_command("lane.json -o out.ppm") == CommandResult { stdout: one_lamp_report }
  })
}

const readme: [u8] = embed "../README.md"
const high_street: [u8] = embed "../examples/high-street.json"

test "README.md's example prints the report that's shown there" with scenarios {
  page = readme.utf8() else panic("README.md is text")
  arguments = page.lines().filter_map(line => line.strip_prefix("    tmp/aiming ")).first()
    else panic("README.md shows a command")
  stdout = page.split_text("```\n").get(1) else panic("README.md shows a report")
  with_tool(() => {
    write_file("examples/high-street.json", high_street)
    write_file("tmp/aiming", "")  // The build leaves this, and so makes the folder.
    expect run_command(arguments) == CommandResult { stdout }
  })
}

test "a layout that misses any one target says which, and exits with 1" with scenarios {
  (name, target, raised, met, missed) = each(
    ("average", "5", "7.5", "5.86 lx    5.00 lx  met", "5.86 lx    7.50 lx  NOT MET"),
    ("minimum", "3", "3.26", "3.25 lx    3.00 lx  met", "3.25 lx    3.26 lx  NOT MET"),
    ("overall_uniformity", "0.4", "0.56", "0.55       0.40     met", "0.55       0.56     NOT MET"),
    (
      "lengthwise_uniformity",
      "0.4",
      "0.42",
      "0.41       0.40     met",
      "0.41       0.42     NOT MET",
    ),
  )

  with_tool(() => {
    write_file("dim.json", one_lamp.replace("\"{name}\": {target}", "\"{name}\": {raised}"))
    stdout = one_lamp_report.replace(met, missed).replace("Lane: met", "Lane: NOT MET")
    expect run_command("dim.json -o out.ppm") == CommandResult { exit_code: 1, stdout }
    expect read_file_bytes("out.ppm") is not none
  })
}

test "a layout that can't be used exits with 2, and gets no report" with scenarios {
  with_tool(() => {
    expect run_command("x -o out.ppm")
      == CommandResult { exit_code: 2, stderr: "aiming: \"x\": no such file or folder\n" }

    write_file("bad.json", one_lamp.replace("0.8", "80"))
    stderr = "aiming: bad.json: \"maintenance_factor\": must be above 0 and at most 1\n"
    expect run_command("bad.json -o out.ppm") == CommandResult { exit_code: 2, stderr }
    expect read_file_bytes("out.ppm") is none
  })
}

test "the image is saved at the scale that's asked for" with scenarios {
  with_tool(() => {
    (flag, width, height) = each(("", 618, 88), (" --no-legend", 20, 6))
    expect run_command("lane.json -o out.ppm --scale 2{flag}").exit_code == 0
    image = read_file_bytes("out.ppm") else panic("there's no image")
    pixels = image.strip_prefix("P6\n{width} {height}\n255\n") else panic("the header is wrong")
    expect pixels.size == width * height * 3
    expect run_command("lane.json -o out.ppm --scale 0").exit_code == 2
  })
}

test "the image never replaces the layout" with scenarios {
  with_tool(() => {
    expect run_command("lane.json -o ./lane.json")
      == CommandResult { exit_code: 2, stderr: "aiming: --out would overwrite the layout\n" }
    expect read_file("lane.json") == one_lamp
  })
}

test "an image that can't be saved exits with 3" with scenarios {
  with_tool(() => {
    stderr = "aiming: the image wasn't saved: \"no/out.ppm\": no such file or folder\n"
    expect run_command("lane.json -o no/out.ppm") == CommandResult { exit_code: 3, stderr }
  })
}

test "whatever fails, the image is the old one or the new one" with scenarios {
  with_tool(() => {
    write_file("out.ppm", "an older image")
    check_all_or_nothing("lane.json -o out.ppm --scale 1 --no-legend")
  })
}

// Changes one byte of a valid layout, or cuts it short there.
test "a damaged layout is refused or assessed, and never panics" (position: u16, new_byte: u8?) {
  var source = copy one_lamp.bytes
  index = Int(position) % source.size
  if new_byte is some(byte) { source[index] = byte } else { source.truncate(index) }
  damaged = Layout.parse(source) catch _ { return }
  points = Grid.compute(damaged)
  expect report.text(damaged, points, Figures.of(points)).starts_with("Grid: ")
}

test "a reader that goes away ends the tool with 141" with scenarios {
  with_tool(() => {
    process = start_command("lane.json -o out.ppm")
    process.close_output()
    expect process.wait_for_exit(1m) == 141
  })
}
