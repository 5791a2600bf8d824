// The road, and where the grid's points lie on it. x runs along the road from the start of the
// study, and y across it from the near edge of the carriageway.
import json { Json }

// Lengths are exact, so that 7.7 m at a limit of 0.7 m is 11 points and never 12.
pub type Metres = Decimal(3)
pub type Length = Metres where 0 < it <= 1_000_000, "must be above 0 and at most 1000000 metres"

pub fn metres(length: Length) -> Text { length.text().without_trailing_zeros() }

// This is odd, so that one row of points runs down the middle of each lane.
pub const rows_per_lane = 3
const min_columns = 10

pub type Lanes = List<Length> where it.size > 0, "needs at least one lane"

// With no length, the study is one pole spacing long.
pub data Road { carriageway_width: Length, lane_widths: Lanes, length: Length? = none }
  where total_millimetres(lane_widths) <= carriageway_width.units,
    "the lanes are wider than the carriageway"

pub Road is Json { null_is_none = false }

pub fn total_millimetres(widths: [Length]) -> Int { widths.sum(width => width.units) }

// Returns the number of points along the road. Their spacing is the length divided by this.
pub fn column_count(length: Length, max_spacing: Length) -> Int {
  claim result >= 10
  claim length.units <= result * max_spacing.units
  claim every fewer in 10..result { length.units > fewer * max_spacing.units }

  max(min_columns, length.units.ceil_div(max_spacing.units))
}

// Returns the width of the strip at each edge of the carriageway that's in no lane.
pub fn Road.edge_strip(self) -> F64 {
  F64(@carriageway_width.units - total_millimetres(@lane_widths)) / 2000.0
}

// Returns x for each column of the grid.
pub fn column_positions(length: Length, max_spacing: Length) -> List<F64> {
  claim result.size == column_count(length, max_spacing)

  count = column_count(length, max_spacing)
  List.filled_by(count, column => middle_of_part(length, column, count))
}

// Returns y for each row of the grid, lane by lane from the near edge.
pub fn Road.row_positions(self) -> List<F64> {
  claim result.size == 3 * @lane_widths.size

  var positions = List<F64>(), lane_start = @edge_strip()
  for width in @lane_widths {
    for row in 0..rows_per_lane {
      positions.push(lane_start + middle_of_part(width, row, rows_per_lane))
    }

    lane_start += F64(width)
  }

  positions
}

// Each point stands in the middle of an equal share of the length, as in EN 13201-3.
fn middle_of_part(length: Length, part: Int, parts: Int) -> F64 {
  F64(length) * (F64(part) + 0.5) / F64(parts)
}
