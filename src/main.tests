// The command line and the streams, with the real main on a simulated machine. The tests in
// command/ run it too, and have a file for each subject.
import server/scenarios { CommandResult, read_file_bytes, run_command, start_command, write_file }
import ./command/helpers { read_image, run_on }
import ./samples { high_street, high_street_half, high_street_rows, one_lamp, readme }

// Runs a scene on a simulated machine that has the command installed.
pub fn with_tool(scene: fn()) { scenarios.run(main, autostart: false, scene) }

test "README.md's examples print the reports that are shown there" with scenarios {
  example = each(0, 1)
  page = readme.utf8() else panic("README.md is text")
  arguments = page.lines().filter_map(line => line.strip_prefix("    tmp/aiming ")).get(example)
    else panic("README.md shows a command")
  below = page.cut_text(arguments).1 else panic("the command is on the page")
  stdout = below.split_text("```\n").get(1) else panic("README.md shows a report")
  with_tool(() => {
    write_file("examples/high-street.json", high_street)
    write_file("examples/high-street-rows.json", high_street_rows)
    write_file("tmp/aiming", "")  // The build leaves this, and so makes the folder.
    expect run_command(arguments) == CommandResult { stdout }
  })
}

test "a layout that can't be used exits with 2, and gets no report" with scenarios {
  with_tool(() => {
    expect run_command("x -o out.ppm")
      == CommandResult { exit_code: 2, stderr: "aiming: \"x\": no such file or folder\n" }

    stderr = "aiming: layout.json: \"maintenance_factor\": must be above 0 and at most 1\n"
    expect run_on(one_lamp.replace("0.8", "80")) == CommandResult { exit_code: 2, stderr }
    expect read_file_bytes("out.ppm") is none
  })
}

test "a reader that goes away ends the tool with 141" with scenarios {
  with_tool(() => {
    write_file("layout.json", one_lamp)
    process = start_command("layout.json -o out.ppm")
    process.close_output()
    expect process.wait_for_exit(1m) == 141
  })
}

test "an option that's given twice takes its last value" with scenarios {
  last = "--scale 1 --spacings 40:50:5 --tilts 10"
  with_tool(() => {
    expected = run_on(high_street_half, last)
    expect expected.exit_code == 0
    twice = "--scale 2 --spacings 30:35:5 --tilts 5 {last} --out last.ppm"
    expect run_on(high_street_half, twice) == expected
    expect read_image("last.ppm") == read_image("out.ppm")
  })
}
