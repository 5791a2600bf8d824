// The saved image, as the real main draws and saves it.
import server/scenarios {
  CommandResult, check_all_or_nothing, read_file, read_file_bytes, write_file,
}
import ../main { with_tool }
import ../samples { exact_tie, legend_steps, one_lamp }
import ./helpers { read_image, run_on }

// The lamp is near one corner, so a map that's flipped either way is different.
const corner_lamp = """
  \{
    "road": \{"carriageway_width": 9, "lane_widths": [3, 6], "length": 30},
    "class": \{
      "name": "Any", "max_spacing": 2, "average": 0, "minimum": 0,
      "overall_uniformity": 0, "lengthwise_uniformity": 0
    },
    "maintenance_factor": 0.8,
    "luminaires": [\{"type": "globe", "x": 3.2, "y": 1.1, "height": 4}],
    "types": \{"globe": \{"c_angles": [0], "gamma_angles": [0, 90], "candela": [[2500, 2500]]}}
  }
  """

// Returns the position in the legend of each of its points, with the far edge of the road first.
fn corner_lamp_bands() -> List<List<Int>> {
  [8.0, 6.0, 4.0, 2.5, 1.5, 0.5].map(y => List.filled_by(15, column => {
    (dx, dy) = (1.0 + 2.0 * F64(column) - 3.2, y - 1.1)
    lux = 0.8 * 2500.0 * 4.0 / (dx * dx + dy * dy + 16.0).pow(1.5)
    legend_steps.count(step => step <= lux) - 1
  }))
}

test "the image is saved at the scale that's asked for" with scenarios {
  with_tool(() => {
    (flag, width, height) = each(("", 618, 88), (" --no-legend", 20, 6))
    expect run_on(one_lamp, "--scale 2{flag}").exit_code == 0
    image = read_file_bytes("out.ppm") else panic("there's no image")
    pixels = image.strip_prefix("P6\n{width} {height}\n255\n") else panic("the header is wrong")
    expect pixels.size == width * height * 3
    expect run_on(one_lamp, "--scale 0").exit_code == 2
  })
}

test "each pixel of the saved map has the saved legend's colour for its point" with scenarios {
  (option, scale) = each(("", 32), ("--scale 1", 1), ("-s 9", 9), ("--scale 41", 41))
  expected = corner_lamp_bands()

  // Some point is in each band, so no colour goes untested.
  for band in 0..legend_steps.size { expect expected.any(row => row.has(band)) }

  with_tool(() => {
    expect run_on(corner_lamp, option, out: "full.ppm").exit_code == 0
    expect run_on(corner_lamp, "{option} --no-legend", out: "bare.ppm").exit_code == 0
    (full, bare) = (read_image("full.ppm"), read_image("bare.ppm"))
    expect (bare.width, bare.height) == (15 * scale, 6 * scale)
    expect (full.width, full.height) == (max(15 * scale + 32, 618), 6 * scale + 82)

    swatches = full.swatches(6 * scale + 32)
    expect swatches.size == legend_steps.size
    for y in 0..bare.height {
      for x in 0..bare.width {
        colour = swatches[expected[y / scale][x / scale]]
        expect bare.pixel(x, y) == colour
        expect full.pixel(16 + x, 16 + y) == colour
      }
    }
  })
}

test "light that's exactly on a step is drawn in the band from that step" with scenarios {
  // The fifth point of the middle row has 0.6 * 1500 / 6^2 = 25 lx.
  source = exact_tie
    .replace(`"x": 1.5, "y": -1.5, "height": 8`, `"x": 4.5, "y": 1.5, "height": 6`)
    .replace("1800", "1500")
  with_tool(() => {
    expect run_on(source, "-s 1").exit_code == 0
    image = read_image("out.ppm")
    expect image.swatches(35).find(image.pixel(20, 17)) == legend_steps.find(25.0)
  })
}

test "the image never replaces the layout" with scenarios {
  with_tool(() => {
    expect run_on(one_lamp, out: "./layout.json")
      == CommandResult { exit_code: 2, stderr: "aiming: --out would overwrite the layout\n" }
    expect read_file("layout.json") == one_lamp
  })
}

test "an image that can't be saved exits with 3" with scenarios {
  with_tool(() => {
    stderr = "aiming: the image wasn't saved: \"no/out.ppm\": no such file or folder\n"
    expect run_on(one_lamp, out: "no/out.ppm") == CommandResult { exit_code: 3, stderr }
  })
}

test "whatever fails, the image is the old one or the new one" with scenarios {
  with_tool(() => {
    write_file("layout.json", one_lamp)
    write_file("out.ppm", "an older image")
    check_all_or_nothing("layout.json -o out.ppm --scale 1 --no-legend")
  })
}
