// These tests run the real main on a simulated machine.
import server/scenarios { CommandResult, run_command, start_command, write_file }
import ./samples { one_lamp }

fn with_tool(scene: fn()) {
  scenarios.run(main, autostart: false, files: [("lane.json", one_lamp)], scene)
}

// The figures come from 0.8 * 1000 * 10 / distance^3 at each point, worked out separately.
const one_lamp_report = """
  Grid: 10 points along the road, 1.000 m apart, by 3 across

                         Result     Target
  Average illuminance      5.86 lx    5.00 lx  met
  Minimum illuminance      3.25 lx    3.00 lx  met
  Overall uniformity       0.55       0.40     met
  Lengthwise uniformity    0.41       0.40     met

  Class Lane: met

  """

test "a layout that meets its class exits with 0" with scenarios {
  with_tool(() => {
    expect run_command("lane.json") == CommandResult { stdout: one_lamp_report }
  })
}

test "a layout that misses a target says which, and exits with 1" with scenarios {
  with_tool(() => {
    write_file("dim.json", one_lamp.replace(`"average": 5`, `"average": 7.5`))
    stdout = one_lamp_report
      .replace("5.00 lx  met", "7.50 lx  NOT MET")
      .replace("Lane: met", "Lane: NOT MET")
    expect run_command("dim.json") == CommandResult { exit_code: 1, stdout }
  })
}

test "a layout that can't be used exits with 2, and gets no report" with scenarios {
  with_tool(() => {
    expect run_command("x")
      == CommandResult { exit_code: 2, stderr: "aiming: \"x\": no such file or folder\n" }

    write_file("bad.json", one_lamp.replace("0.8", "80"))
    stderr = "aiming: bad.json: \"maintenance_factor\": must be above 0 and at most 1\n"
    expect run_command("bad.json") == CommandResult { exit_code: 2, stderr }
  })
}

// Changes one byte of a valid layout, or cuts it short there.
test "a damaged layout is refused or assessed, and never panics" (position: u16, new_byte: u8?) {
  var source = copy one_lamp.bytes
  index = Int(position) % source.size
  if new_byte is some(byte) { source[index] = byte } else { source.truncate(index) }
  damaged = Layout.parse(source) catch _ { return }
  points = Grid.compute(damaged)
  expect report.text(damaged, points, Figures.of(points)).starts_with("Grid: ")
}

test "a reader that goes away ends the tool with 141" with scenarios {
  with_tool(() => {
    process = start_command("lane.json")
    process.close_output()
    expect process.wait_for_exit(1m) == 141
  })
}
