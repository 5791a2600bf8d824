// The command, which does all of the reading and writing.
import cli
import io
import system
import ./assessment { Figures }
import ./grid { Grid }
import ./heat_map { HeatMap, Scale }
import ./layout { Layout }
import ./layout_file
import ./legend { Legend }
import ./limits { AskedScale }
import ./picture { Picture }
import ./report
import ./search { Search, check_study }
import ./trials { Spacings, Tilts }

// Draws the light that a layout of luminaires puts on a road, and reports whether it meets the
// road's lighting class. Exits with 0 if it does, and with 1 if it doesn't.
data Options {
  layout: cli.File,  // a JSON file with the road, the class, the luminaires and their tables
  out: cli.File,  // where to save the PPM image
  scale: AskedScale = AskedScale { pixels: 32 },  // draw each grid point as N by N pixels
  no_legend: Bool,  // save just the map, with no legend or margin
  spacings: Spacings?,  // search these spacings of the rows, in metres, for the widest that passes
  tilts: Tilts?,  // try each of these tilts on all of the rows, as in -5,0,7.5
}

Options is cli.Cli {
  layout as "LAYOUT",
  out as "-o --out",
  scale as "-s --scale N",
  spacings as "--spacings FROM:TO:STEP",
  tilts as "--tilts LIST"
}

// Each holds the message for the user.
type Failure = bad_input(Text) | write_failed(Text)

fn read_layout(file: cli.File) -> Layout {
  claim if succeeds {
    any io.read(path, _) returned source {
      path == file.path() and any layout_file.parse(parsed) returned layout {
        parsed == source and identical(layout, result)
      }
    }
  }

  source = io.read(file.path()) catch e { fail Failure.bad_input("{e}") }
  layout_file.parse(source) catch e { fail Failure.bad_input("{file.text()}: {e}") }
}

// Whether standard output is redirected to this file. A device such as /dev/null can take both.
fn is_report_file(path: Path) -> Bool {
  some(image) = io.stat(path) else return false
  if image.kind is not :file { return false }

  // If standard output is in a folder that's closed to this user, the path doesn't lead there.
  io.is_same_file(path, "/dev/stdout") catch io.Error { reason: :denied, .. } { false }
}

fn save_image(options: Options, grid: Grid, scale: Scale) {
  // The image goes where it was asked for, but never over the layout or the report.
  claim before io.save_with(path, _, _) {
    path == options.out.path()
      and io.is_same_file(path, options.layout.path()) returned false
      and is_report_file(path) returned false
  }

  // A failure isn't hidden.
  claim if succeeds { io.save_with returned _ and Picture.write_ppm returned _ }

  picture = Picture {
    map: HeatMap { grid, scale },
    legend: if options.no_legend { none } else { Legend.new() },
  }

  path = options.out.path()
  {
    if io.is_same_file(path, options.layout.path()) {
      fail Failure.bad_input("--out would overwrite the layout")
    }

    if is_report_file(path) { fail Failure.bad_input("--out would overwrite the report") }

    io.save_with(path, add => picture.write_ppm(add))
  } catch io.Error(e) {
    fail Failure.write_failed("the image wasn't saved: {e}")
  }
}

// Saves a layout's image, and prints its report below the preface. Returns whether the class is
// met.
fn publish(options: Options, layout: Layout, scale: Scale, preface: Str) -> Bool {
  // The answer and the report are about this layout.
  claim if succeeds {
    result == Figures.of(Grid.compute(layout)).meets(layout.class)
      and io.printed()
        == preface + report.text(layout, Grid.compute(layout), Figures.of(Grid.compute(layout)))
  }

  // So is the image, which has this scale, and a legend unless that was declined.
  claim before Picture.write_ppm(picture, _) {
    picture.map.scale == scale
      and (picture.legend is none) == options.no_legend
      and identical(picture.map.grid, Grid.compute(layout))
  }

  grid = Grid.compute(layout)
  save_image(options, grid, scale)

  figures = Figures.of(grid)
  io.with_stdout(add => add(preface + report.text(layout, grid, figures))) catch e {
    fail Failure.write_failed("the report is incomplete: {e}")
  }

  figures.meets(layout.class)
}

// The design that's picked is published just as a layout with it written in would be.
fn run_search(options: Options, layout: Layout) -> Bool {
  some(search) = Search.of(layout, options.spacings, options.tilts) else {
    option = if options.spacings is none { "--tilts" } else { "--spacings" }
    fail Failure.bad_input("{option} needs a layout with pole_rows")
  }

  if options.spacings is some(spacings) {
    check_study(layout, spacings) catch e { fail Failure.bad_input("{e}") }
  }

  scale = limits.check_search(layout, search, options.scale) catch e {
    fail Failure.bad_input("{e}")
  }

  outcome = search.run(layout)
  publish(options, outcome.pick.written_into(layout), scale, report.search_summary(search, outcome))
}

// Returns whether the class is met.
fn run(options: Options) -> Bool {
  spec is_search = options.spacings is not none or options.tilts is not none

  // With no search, the answer and all that's printed are about the layout in the file that was
  // named.
  claim if succeeds and not is_search {
    any read_layout(file) returned layout {
      file == options.layout
        and result == Figures.of(Grid.compute(layout)).meets(layout.class)
        and io.printed()
          == report.text(layout, Grid.compute(layout), Figures.of(Grid.compute(layout)))
    }
  }

  // A search is of that layout, with the options' spacings and tilts. It ends with the report on
  // its pick as that would be run alone, and the class is met exactly if some design passes.
  claim if succeeds and is_search {
    any read_layout(file) returned layout {
      any Search.run(search, searched) returned outcome {
        file == options.layout
          and identical(searched, layout)
          and identical(some(search), Search.of(layout, options.spacings, options.tilts))
          and result == (outcome.passing.size > 0)
          and io.printed()
            == report.search_summary(search, outcome) + report.text(
              outcome.pick.written_into(layout),
              Grid.compute(outcome.pick.written_into(layout)),
              Figures.of(Grid.compute(outcome.pick.written_into(layout))),
            )
      }
    }
  }

  // The image is of what's reported on. It always has the scale that was asked for, and a legend
  // unless that was declined.
  claim before Picture.write_ppm(picture, _) {
    picture.map.scale == options.scale.pixels
      and (picture.legend is none) == options.no_legend
      and if is_search {
        any Search.run(_, layout) returned outcome {
          identical(picture.map.grid, Grid.compute(outcome.pick.written_into(layout)))
        }
      } else {
        any read_layout(_) returned layout { identical(picture.map.grid, Grid.compute(layout)) }
      }
  }

  // No light is worked out for a job that's too large.
  claim before Grid.compute(layout) {
    if is_search {
      any limits.check_search(_, _, asked) returned _ { asked == options.scale }
    } else {
      any limits.check(checked, asked) returned _ {
        identical(checked, layout) and asked == options.scale
      }
    }
  }

  // A search of spacings never judges one, or chooses one, on less road than that.
  claim before Grid.compute(design) {
    if options.spacings is not none {
      design.poles is some(poles) and poles.spacing <= design.study_length()
    }
  }

  // It only lets one spacing stand for the whole road if all of the light repeats with the poles.
  claim before Grid.compute(design) {
    if options.spacings is not none and design.road.length is none { design.listed.size == 0 }
  }

  // There's no report without an image.
  claim before io.with_stdout(_) { save_image returned _ }

  layout = read_layout(options.layout)
  if options.spacings is not none or options.tilts is not none {
    return run_search(options, layout)
  }

  scale = limits.check(layout, options.scale) catch e { fail Failure.bad_input("{e}") }
  publish(options, layout, scale, preface: "")
}

fn report_error(exit_code: u8, message: Str) -> u8 {
  io.report(exit_code, "aiming: {system.unquoted_line(message)}")
}

fn main() -> u8 {
  // It runs once, with the options as they were given, and nothing else changes a file.
  claim run.calls.size <= 1
  claim before run(options) {
    any cli.read<Options>(_, _, _, _, _) returned given { given == options }
  }

  claim run called or cli.read failed _
  claim never uses files except [files.read, io.save_with]
  claim io.save_with.calls.size <= 1

  // No grid is worked out, and no map is drawn, that's over the limits.
  claim before Grid.compute(layout) {
    3 * layout.road.lane_widths.size * layout.column_count() <= 10_000_000
  }

  claim before Grid.compute(layout) { layout.luminaires_in_rows() <= 100_000 }
  claim before Search.run(search, _) { search.spacings.count() * search.tilts.size <= 10_000 }
  claim before Picture.write_ppm(picture, _) {
    picture.map.width() * picture.map.height() <= 250_000_000
  }

  // A run exits with 0 only if the class is met, and with 1 only if it's missed.
  claim if run called { (result == 0) == (run returned true) }
  claim (result == 1) == (run returned false)

  options = cli.read<Options>("aiming") catch e { return cli.report(e) }
  is_met = run(options) catch failure {
    return match failure {
      :bad_input(message) => report_error(2, message)
      :write_failed(message) => report_error(3, message)
    }
  }

  if is_met { 0 } else { 1 }
}
