// The command, which does all of the reading and writing.
import cli
import io
import system
import ./assessment { Figures }
import ./grid { Grid }
import ./heat_map { HeatMap, Scale }
import ./layout { Layout }
import ./legend { Legend }
import ./picture { Picture }
import ./report

// Draws the light that a layout of luminaires puts on a road, and reports whether it meets the
// road's lighting class. Exits with 0 if it does, and with 1 if it doesn't.
data Options {
  layout: cli.File,   // a JSON file with the road, the class, the luminaires and their tables
  out: cli.File,      // where to save the PPM image
  scale: Scale = 32,  // draw each grid point as N by N pixels
  no_legend: Bool,    // save just the map, with no legend or margin
}

Options is cli.Cli { layout as "LAYOUT", out as "-o --out", scale as "-s --scale" }

// Each holds the message for the user.
type Failure = bad_input(Text) | write_failed(Text)

fn read_layout(file: cli.File) -> Layout {
  source = io.read(file.path()) catch e { fail Failure.bad_input("{e}") }
  Layout.parse(source) catch e { fail Failure.bad_input("{file.text()}: {e}") }
}

fn save_image(options: Options, grid: Grid) {
  picture = Picture {
    map: HeatMap { grid, scale: options.scale },
    legend: if options.no_legend { none } else { Legend.new() },
  }

  path = options.out.path()
  {
    if io.is_same_file(path, options.layout.path()) {
      fail Failure.bad_input("--out would overwrite the layout")
    }

    io.save_with(path, add => picture.write_ppm(add))
  } catch io.Error(e) {
    fail Failure.write_failed("the image wasn't saved: {e}")
  }
}

// Returns whether the class is met.
fn run(options: Options) -> Bool {
  layout = read_layout(options.layout)
  grid = Grid.compute(layout)
  save_image(options, grid)

  figures = Figures.of(grid)
  io.with_stdout(add => add(report.text(layout, grid, figures))) catch e {
    fail Failure.write_failed("the report is incomplete: {e}")
  }

  figures.meets(layout.class)
}

fn report_error(exit_code: u8, message: Str) -> u8 {
  io.report(exit_code, "aiming: {system.unquoted_line(message)}")
}

fn main() -> u8 {
  options = cli.read<Options>("aiming") catch e { return cli.report(e) }
  is_met = run(options) catch failure {
    return match failure {
      :bad_input(message) => report_error(2, message)
      :write_failed(message) => report_error(3, message)
    }
  }

  if is_met { 0 } else { 1 }
}
