// The maintained illuminance at every point of the grid.
import ./layout { Layout }
import ./luminaire { Aimed, Lux }
import ./road { Lanes, column_positions }

// Rows run along the road. The first is nearest to y = 0, and each lane has three.
pub data Grid { lane_widths: Lanes, rows: List<List<Lux>> }
  where rows.size == 3 * lane_widths.size,
    rows[0].size > 0,
    every row in rows { row.size == rows[0].size }

pub fn Grid.column_count(self) -> Int { @rows[0].size }

// What one luminaire adds at a point, by its own type's table and less maintenance. Only the claims
// call this. It isn't a spec function, since they need to say that it returns.
fn share(layout: Layout, each: Aimed, x: F64, y: F64) -> F64 {
  intensities = layout.types.get(each.type_name) else return 0.0
  layout.maintenance_factor * each.illuminance(intensities, x, y)
}

pub fn Grid.compute(layout: Layout) -> Grid {
  claim result.lane_widths == layout.road.lane_widths
  claim result.rows.size == 3 * layout.road.lane_widths.size
  claim every row in result.rows { row.size == layout.column_count() }

  // Each point has the light of every luminaire, once, however far away it is.
  claim every row, y in layout.road.row_positions() {
    every column, x in column_positions(layout.study_length(), layout.class.max_spacing) {
      identical(
        F64(result.rows[row][column]),
        layout.aim_all().sum(each => share(layout, each, x, y)),
      )
    }
  }

  xs = column_positions(layout.study_length(), layout.class.max_spacing)
  luminaires = layout.aim_all()
  rows = layout.road.row_positions().map(y => compute_row(layout, luminaires, xs, y))
  Grid { lane_widths: layout.road.lane_widths, rows }
}

fn compute_row(layout: Layout, luminaires: [Aimed], xs: [F64], y: F64) -> List<Lux> {
  claim result.size == xs.size
  claim every x in xs {
    every each in luminaires { share(layout, each, x, y) returns _ }
  }

  claim every column, x in xs {
    identical(F64(result[column]), luminaires.sum(each => share(layout, each, x, y)))
  }

  var row = List<Lux>.filled(xs.size, 0.0)
  for index, each in luminaires {
    invariant every x in xs {
      every done in luminaires[..index] { share(layout, done, x, y) returns _ }
    }

    invariant every at, x in xs {
      identical(F64(row[at]), luminaires[..index].sum(done => share(layout, done, x, y)))
    }

    intensities = layout.types.get(each.type_name) else panic("parsing checks each type")
    spec earlier = row
    for column, x in xs {
      invariant every at in 0..column { share(layout, each, xs[at], y) returns _ }

      // The columns that are done have had this luminaire's light added once.
      invariant every at in 0..column {
        identical(F64(row[at]), earlier[at] + share(layout, each, xs[at], y))
      }

      // The columns that are still to come don't have this luminaire's light yet.
      invariant every at in column..xs.size { identical(row[at], earlier[at]) }

      row[column] += layout.maintenance_factor * each.illuminance(intensities, x, y)
    }
  }

  row
}
