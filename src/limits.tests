import ./road { Metres, Road }
import ./samples { one_lamp }

// Returns a layout with points a millimetre apart.
fn layout_of(lanes: Int, columns: Int) -> Layout {
  var sample = Layout.parse(one_lamp)
  sample.road = Road {
    carriageway_width: 1_000_000,
    lane_widths: List.filled(lanes, 1),
    length: Metres.units(columns),
  }

  sample.class.max_spacing = 0.001
  sample
}

// No grid is exactly on either limit, since its rows come in threes.
test "the largest grid is allowed, at a scale of up to 5" {
  expect check(layout_of(1, 3_333_333), AskedScale { pixels: 5 }) == 5
  expect check(layout_of(1, 3_333_333), AskedScale { pixels: 6 }) fails :map(5)
  expect check(layout_of(1, 3_333_334), AskedScale { pixels: 1 }) fails :grid(10_000_002)
}

test "a grid of any size is counted exactly, and comes before the map" {
  expect check(layout_of(100_000, 1_000_000_000), AskedScale {
    pixels: each(1, 32, Size.largest()),
  }) fails :grid(300_000_000_000_000)
}

fn read_scale(text: Str) -> AskedScale? { AskedScale.read(text) }

test read_scale {
  "32"                        => AskedScale { pixels: 32 }
  "+007"                      => AskedScale { pixels: 7 }
  "9999999999999999999999999" => AskedScale { pixels: Size.largest() }
  "0"                         => none
  "-3"                        => none
  "++3"                       => none
  "1.5"                       => none
  ""                          => none
}
