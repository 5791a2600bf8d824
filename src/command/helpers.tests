// Helpers that the tests of the whole command share.
import server/scenarios { CommandResult, read_file, read_file_bytes, run_command, write_file }
import ../bands { Colour }
import ../layout_file { LayoutFile }
import ../luminaire { Coordinate, Luminaire, Tilt }
import ../pole_row { PoleRow }
import ../samples { high_street, high_street_half }

// Runs the command on a layout file with this text.
pub fn run_on(source: [u8], options: Str = "", out: Str = "out.ppm") -> CommandResult {
  write_file("layout.json", source)
  run_command("layout.json -o {out} {options}")
}

// Runs a layout that has to be refused with no report and no new image, and returns the message.
pub fn refusal(source: [u8], options: Str = "") -> Text {
  write_file("out.ppm", "an older image")
  outcome = run_on(source, options)
  expect (outcome.exit_code, outcome.stdout) == (2, "")
  expect read_file("out.ppm") == "an older image"
  outcome.stderr
}

// A saved PPM file, as a viewer reads it.
pub data Image { width: Int, height: Int, pixels: List<u8> }

pub fn read_image(path: Str) -> Image {
  bytes = read_file_bytes(path) else panic("there's no image")
  (size, rest) = (bytes.strip_prefix("P6\n") else panic("it isn't a PPM")).cut('\n')
  [width, height] = size.words().filter_map(word => word.to_int()) else panic("it has no size")
  pixels = rest?.strip_prefix("255\n") else panic("it isn't a byte for each channel")
  expect pixels.size == width * height * 3
  Image { width, height, pixels }
}

pub fn Image.pixel(self, x: Int, y: Int) -> Colour {
  at = (y * @width + x) * 3
  [@pixels[at], @pixels[at + 1], @pixels[at + 2]]
}

// Returns the colours that are met along a row, from the left, without the background at each end.
pub fn Image.swatches(self, y: Int) -> List<Colour> {
  var colours = List.filled_by(@width, x => @pixel(x, y))
  colours.dedup()
  colours[1..colours.size - 1]
}

pub fn rows_of(street: LayoutFile) -> [PoleRow] {
  street.pole_rows else panic("this layout has rows")
}

// The example, with all of its poles in one line.
pub fn single_row(y: Coordinate, tilt: Tilt) -> LayoutFile {
  var street = layout_file.decode(high_street)
  listed = street.luminaires else panic("the example lists them")
  street.luminaires = listed.map(each => Luminaire { ..each, y, tilt, rotation: 0.0 })
  street
}

// The example with half a table, and with two luminaires listed beside its rows.
pub fn with_two_listed() -> LayoutFile {
  first = Luminaire { type_name: "street", x: 14.0, y: 5.25, height: 7 }
  LayoutFile {
    ..layout_file.decode(high_street_half),
    luminaires: [first, Luminaire { ..first, x: 42.0 }],
  }
}
