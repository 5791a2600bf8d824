import ./layout { Poles }
import ./layout_file
import ./pole_row { PoleRow }
import ./road { Metres, Road }
import ./samples { high_street_rows, one_lamp, search_of }

// Returns a layout with points a millimetre apart.
fn layout_of(lanes: Int, columns: Int) -> Layout {
  var sample = layout_file.parse(one_lamp)
  sample.road = Road {
    carriageway_width: 1_000_000,
    lane_widths: List.filled(lanes, 1),
    length: Metres.units(columns),
  }

  sample.class.max_spacing = 0.001
  sample
}

// No grid is exactly on either limit, since its rows come in threes.
test "the largest grid is allowed, at a scale of up to 5" {
  expect check(layout_of(1, 3_333_333), AskedScale { pixels: 5 }) == 5
  expect check(layout_of(1, 3_333_333), AskedScale { pixels: 6 }) fails :map(5)
  expect check(layout_of(1, 3_333_334), AskedScale { pixels: 1 }) fails :grid(10_000_002)
}

test "a grid of any size is counted exactly, and comes before the map" {
  expect check(layout_of(100_000, 1_000_000_000), AskedScale {
    pixels: each(1, 32, Size.largest()),
  }) fails :grid(300_000_000_000_000)
}

// Returns a layout with two rows of poles a millimetre apart. The first has one more than the
// other, which has 20,000 beyond the ends of the study.
fn two_rows(length: Metres) -> Layout {
  var sample = layout_file.parse(one_lamp)
  row = PoleRow { type_name: "globe", y: 0.0, height: 1 }
  sample.poles = Poles { rows: [row, PoleRow { ..row, staggered: true }], spacing: 0.001 }
  sample.road.length = length
  sample
}

test "rows may have 100,000 luminaires in all, not counting those that are listed" {
  expect check(two_rows(30), AskedScale { pixels: 1 }) fails :rows(100_001)

  var sample = two_rows(30)
  sample.poles = Poles { rows: List.filled(2, sample.rows()[1]), spacing: 0.001 }
  expect sample.luminaires_in_rows() == 100_000
  expect check(sample, AskedScale { pixels: 1 }) == 1
}

test "the points and the pixels come before the luminaires" {
  var sample = two_rows(30_000)
  expect check(sample, AskedScale { pixels: 92 }) fails :map(91)

  sample.class.max_spacing = 0.001
  expect check(sample, AskedScale { pixels: 92 }) fails :grid(90_000_000)
}

// Checks a search of the street, which is one pole spacing long.
fn check_street(
  spacings: Str,
  tilts: Str,
  scale: Size = 1,
  max_spacing: road.Length = 1.5,
) -> Scale {
  var street = layout_file.parse(high_street_rows)
  street.class.max_spacing = max_spacing
  check_search(street, search_of(spacings, tilts), AskedScale { pixels: scale })
}

test "a search may have 10,000 designs, and they're counted before anything else" {
  expect check_street("20:69.99:0.01", "0,5") == 1
  expect check_street("20:120:0.01", "") fails :search(10_001)
  expect check_street("0.001:1000000:0.001", "0,5,10", 9999, 0.001) fails :search(3_000_000_000)
}

test "a search is refused for its largest count, and not its first that's too large" {
  expect check_street("0.001:4000.001:1000", "", 9999, 0.001) fails :grid(36_000_009)
  expect check_street("0.001:90.001:30", "", 9999) fails :map(674)
  expect check_street("0.001:90.001:30", "", 674) fails :rows(280_003)
  expect check_street("0.003:90.003:30", "", 674) == 674
}

test "the layout's own spacing isn't checked unless it's tried" {
  var crowded = layout_file.parse(high_street_rows)
  crowded.poles = Poles { rows: copy crowded.rows(), spacing: 0.001 }
  crowded.road.length = 72
  expect check_search(crowded, search_of("30:40:5", ""), AskedScale { pixels: 32 }) == 32
}

fn read_scale(text: Str) -> AskedScale? { AskedScale.read(text) }

test read_scale {
  "32"                        => AskedScale { pixels: 32 }
  "+007"                      => AskedScale { pixels: 7 }
  "9999999999999999999999999" => AskedScale { pixels: Size.largest() }
  "0"                         => none
  "-3"                        => none
  "++3"                       => none
  "1.5"                       => none
  ""                          => none
}
