// The command, which does all of the reading and writing.
import cli
import io
import system
import ./assessment { Figures }
import ./grid { Grid }
import ./heat_map { HeatMap, Scale }
import ./layout { Layout }
import ./layout_file
import ./legend { Legend }
import ./limits { AskedScale }
import ./picture { Picture }
import ./report
import ./search { Search, check_study }
import ./search_summary
import ./trials { Spacings, Tilts }

// Draws the light that a layout of luminaires puts on a road, and reports whether it meets the
// road's lighting class. Exits with 0 if it does, and with 1 if it doesn't.
data Options {
  layout: cli.File,  // a JSON file with the road, the class, the luminaires and their tables
  out: cli.File,  // where to save the PPM image
  scale: AskedScale = AskedScale { pixels: 32 },  // draw each grid point as N by N pixels
  no_legend: Bool,  // save just the map, with no legend or margin
  spacings: Spacings?,  // search these spacings of the rows, in metres, for the widest that passes
  tilts: Tilts?,  // try each of these tilts on all of the rows, as in -5,0,7.5
}

Options is cli.Cli {
  layout as "LAYOUT",
  out as "-o --out",
  scale as "-s --scale N",
  spacings as "--spacings FROM:TO:STEP",
  tilts as "--tilts LIST"
}

// Each holds the message for the user.
type Failure = bad_input(Text) | write_failed(Text)

fn read_layout(file: cli.File) -> Layout {
  claim if succeeds {
    any io.read(path, _) returned source {
      path == file.path() and any layout_file.parse(parsed) returned layout {
        parsed == source and identical(layout, result)
      }
    }
  }

  source = io.read(file.path()) catch e { fail Failure.bad_input("{e}") }
  layout_file.parse(source) catch e { fail Failure.bad_input("{file.text()}: {e}") }
}

// Whether standard output is redirected to this file. A device such as /dev/null can take both.
fn is_report_file(path: Path) -> Bool {
  some(image) = io.stat(path) else return false
  if image.kind is not :file { return false }

  // If standard output is in a folder that's closed to this user, the path doesn't lead there.
  io.is_same_file(path, "/dev/stdout") catch io.Error { reason: :denied, .. } { false }
}

fn save_image(options: Options, grid: Grid, scale: Scale) {
  // The image goes where it was asked for, but never over the layout or the report.
  claim before io.save_with(path, _, _) {
    path == options.out.path()
      and io.is_same_file(path, options.layout.path()) returned false
      and is_report_file(path) returned false
  }

  // A failure isn't hidden.
  claim if succeeds { io.save_with returned _ and Picture.write_ppm returned _ }

  picture = Picture {
    map: HeatMap { grid, scale },
    legend: if options.no_legend { none } else { Legend.new() },
  }

  path = options.out.path()
  {
    if io.is_same_file(path, options.layout.path()) {
      fail Failure.bad_input("--out would overwrite the layout")
    }

    if is_report_file(path) { fail Failure.bad_input("--out would overwrite the report") }

    io.save_with(path, add => picture.write_ppm(add))
  } catch io.Error(e) {
    fail Failure.write_failed("the image wasn't saved: {e}")
  }
}

// The next two are what the claims mean by a layout's verdict and its report, and only claims call
// them. They aren't spec functions, since a claim has to be able to suppose that they return.
fn verdict_on(layout: Layout) -> Bool { Figures.of(Grid.compute(layout)).meets(layout.class) }

fn report_on(layout: Layout) -> Text {
  report.text(layout, Grid.compute(layout), Figures.of(Grid.compute(layout)))
}

// Whether a picture is of this layout, at this scale, and has a legend unless that was declined.
spec fn shows(picture: Picture, layout: Layout, scale: Int, no_legend: Bool) -> Bool {
  identical(picture.map.grid, Grid.compute(layout))
    and picture.map.scale == scale
    and (picture.legend is none) == no_legend
}

// Saves a layout's image, and prints its report below the preface. Returns whether the class is
// met.
fn publish(options: Options, layout: Layout, scale: Scale, preface: Str) -> Bool {
  // The answer, the report and the image are all about this layout.
  claim if succeeds {
    result == verdict_on(layout) and io.printed() == preface + report_on(layout)
  }

  claim before Picture.write_ppm(picture, _) { shows(picture, layout, scale, options.no_legend) }

  // There's no report without an image.
  claim before io.with_stdout(_) { save_image returned _ }

  grid = Grid.compute(layout)
  save_image(options, grid, scale)

  figures = Figures.of(grid)
  io.with_stdout(add => add(preface + report.text(layout, grid, figures))) catch e {
    fail Failure.write_failed("the report is incomplete: {e}")
  }

  figures.meets(layout.class)
}

// Publishes the layout as it's written. Returns whether the class is met.
fn run_alone(options: Options, layout: Layout) -> Bool {
  // The answer, the image and all that's printed are about this layout.
  claim if succeeds {
    result == verdict_on(layout) and io.printed() == report_on(layout)
  }

  claim before Picture.write_ppm(picture, _) {
    shows(picture, layout, options.scale.pixels, options.no_legend)
  }

  // No light is worked out for a job that's too large.
  claim before Grid.compute(computed) {
    any limits.check(checked, asked) returned _ {
      identical(checked, computed) and asked == options.scale
    }
  }

  scale = limits.check(layout, options.scale) catch e { fail Failure.bad_input("{e}") }
  publish(options, layout, scale, preface: "")
}

// Returns the search that the options ask for, if this layout's study can settle it.
fn plan_search(options: Options, layout: Layout) -> Search {
  claim if succeeds {
    identical(some(result), Search.of(layout, options.spacings, options.tilts))
  }

  some(search) = Search.of(layout, options.spacings, options.tilts) else {
    option = if options.spacings is none { "--tilts" } else { "--spacings" }
    fail Failure.bad_input("{option} needs a layout with pole_rows")
  }

  if options.spacings is some(spacings) {
    check_study(layout, spacings) catch e { fail Failure.bad_input("{e}") }
  }

  search
}

// Publishes the design that's picked just as a layout with it written in would be. Returns whether
// the class is met.
fn run_search(options: Options, layout: Layout) -> Bool {
  // It searches this layout, with the options' spacings and tilts.
  claim before Search.run(search, searched) {
    identical(searched, layout)
      and identical(some(search), Search.of(layout, options.spacings, options.tilts))
  }

  // The class is met exactly if some design passes. The summary is followed by the pick's report.
  claim if succeeds {
    any Search.run(search, _) returned outcome {
      picked = outcome.pick.written_into(layout)
      result == (outcome.passing.size > 0)
        and io.printed() == search_summary.text(search, outcome) + report_on(picked)
    }
  }

  // The image is of the pick too.
  claim before Picture.write_ppm(picture, _) {
    any Search.run(_, _) returned outcome {
      shows(picture, outcome.pick.written_into(layout), options.scale.pixels, options.no_legend)
    }
  }

  // No light is worked out for a job that's too large.
  claim before Grid.compute(_) {
    any limits.check_search(_, _, asked) returned _ { asked == options.scale }
  }

  // A search of spacings never judges one, or chooses one, on less road than that.
  claim before Grid.compute(design) {
    if options.spacings is not none {
      design.poles is some(poles) and poles.spacing <= design.study_length()
    }
  }

  // It only lets one spacing stand for the whole road if all of the light repeats with the poles.
  claim before Grid.compute(design) {
    if options.spacings is not none and design.road.length is none { design.listed.size == 0 }
  }

  search = plan_search(options, layout)
  scale = limits.check_search(layout, search, options.scale) catch e {
    fail Failure.bad_input("{e}")
  }

  outcome = search.run(layout)
  publish(options, outcome.pick.written_into(layout), scale, search_summary.text(search, outcome))
}

// Whether this layout was read from the file that the options name.
spec fn was_read(layout: Layout, options: Options) -> Bool {
  any read_layout(file) returned found { file == options.layout and identical(found, layout) }
}

// Returns whether the class is met.
fn run(options: Options) -> Bool {
  spec is_search = options.spacings is not none or options.tilts is not none

  // The options choose one of the two jobs, which gets them and the layout that they name.
  claim before run_alone(given, layout) {
    not is_search and identical(given, options) and was_read(layout, options)
  }

  claim before run_search(given, layout) {
    is_search and identical(given, options) and was_read(layout, options)
  }

  // That job runs once, and its answer is this one's.
  claim run_alone.calls.size + run_search.calls.size <= 1
  claim if succeeds { run_alone returned result or run_search returned result }

  // Nothing else works out light, draws or prints, so the jobs' claims cover the whole run.
  claim never uses Grid.compute except [run_alone, run_search]
  claim never uses Picture.write_ppm except [publish]
  claim never uses Stdout except [publish]
  claim never uses publish except [run_alone, run_search]

  layout = read_layout(options.layout)
  if options.spacings is none and options.tilts is none {
    run_alone(options, layout)
  } else {
    run_search(options, layout)
  }
}

fn report_error(exit_code: u8, message: Str) -> u8 {
  io.report(exit_code, "aiming: {system.unquoted_line(message)}")
}

fn main() -> u8 {
  // It runs once, with the options as they were given, and nothing else changes a file.
  claim run.calls.size <= 1
  claim before run(options) {
    any cli.read<Options>(_, _, _, _, _) returned given { given == options }
  }

  claim run called or cli.read failed _
  claim never uses files except [files.read, io.save_with]
  claim io.save_with.calls.size <= 1

  // No grid is worked out, and no map is drawn, that's over the limits.
  claim before Grid.compute(layout) {
    3 * layout.road.lane_widths.size * layout.column_count() <= 10_000_000
  }

  claim before Grid.compute(layout) { layout.luminaires_in_rows() <= 100_000 }
  claim before Search.run(search, _) { search.spacings.count() * search.tilts.size <= 10_000 }
  claim before Picture.write_ppm(picture, _) {
    picture.map.width() * picture.map.height() <= 250_000_000
  }

  // A run exits with 0 only if the class is met, and with 1 only if it's missed.
  claim if run called { (result == 0) == (run returned true) }
  claim (result == 1) == (run returned false)

  options = cli.read<Options>("aiming") catch e { return cli.report(e) }
  is_met = run(options) catch failure {
    return match failure {
      :bad_input(message) => report_error(2, message)
      :write_failed(message) => report_error(3, message)
    }
  }

  if is_met { 0 } else { 1 }
}
