import json

test "a short road still has ten columns" {
  expect column_count(0.001, 3) == 10
  expect column_count(30, 3) == 10
}

test "a column is added only once the spacing would be over the limit" {
  expect column_count(30.001, 3) == 11
  expect column_count(36.3, 3.3) == 11
  expect column_count(7.7, 0.7) == 11  // As floats, 7.7 / 0.7 is a little over 11.
  expect column_count(1_000_000, 0.001) == 1_000_000_000
}

test "columns start half a spacing in" {
  expect column_positions(20, 3) == [1.0, 3.0, 5.0, 7.0, 9.0, 11.0, 13.0, 15.0, 17.0, 19.0]
}

test "each lane has three rows, whatever its width" {
  road = Road { carriageway_width: 9, lane_widths: [3, 6], length: 30 }
  expect road.row_positions() == [0.5, 1.5, 2.5, 4.0, 6.0, 8.0]
}

test "lanes that don't fill the carriageway are centred on it" {
  road = Road { carriageway_width: 4.5, lane_widths: [3], length: 30 }
  expect road.edge_strip() == 0.75
  expect road.row_positions() == [1.25, 2.25, 3.25]
}

type RoadMillimetres = Int where 1 <= it <= 100_000  // a width or a length of up to 100 m
type Widths = List<RoadMillimetres> where it.size > 0

fn from_millimetres(count: Int) -> Length { Metres.units(count) }

// The positions here are worked out in whole numbers, and have to match to a nanometre.
test "on any road, each lane has a row at 1/6, 3/6 and 5/6 of its width" (
  widths: Widths,
  spare: u16,
) {
  road = Road {
    carriageway_width: from_millimetres(widths.sum() + Int(spare)),
    lane_widths: widths.map(width => from_millimetres(width)),
    length: 30,
  }

  positions = road.row_positions()
  expect positions.size == 3 * widths.size
  for lane, width in widths {
    for row, sixths in [1, 3, 5] {
      expected = F64(3 * Int(spare) + 6 * widths[..lane].sum() + sixths * width) / 6000.0
      expect (positions[3 * lane + row] - expected).abs() <= 1e-9
    }
  }
}

test "on any road, the columns are evenly spaced from end to end, within the limit" (
  length: RoadMillimetres,
  limit: RoadMillimetres,
) {
  positions = column_positions(from_millimetres(length), from_millimetres(limit))
  spacing = F64(length) / F64(1000 * positions.size)
  expect spacing <= F64(limit) / 1000.0
  expect (positions[0] - spacing / 2.0).abs() <= 1e-9
  expect every i in 1..positions.size { (positions[i] - positions[i - 1] - spacing).abs() <= 1e-9 }
}

fn read_road(width: Str, lanes: Str) -> Road {
  json.decode<Road>(
    `{"length": 30, "carriageway_width": ` + width + `, "lane_widths": ` + lanes + "}"
  )
}

test "the lanes have to fit in the carriageway" {
  expect read_road("3.3", "[1.1, 2.2]").edge_strip() == 0.0  // As floats, their sum is over 3.3.
  expect read_road("3.3", "[1.1, 2.201]") fails json.Error { .. }
  expect read_road("3.3", "[]") fails json.Error { path: "lane_widths", .. }
  expect read_road("3.3", "[0]") fails json.Error { path: "lane_widths[0]", .. }
}
