// The maintained illuminance at every point of the grid.
import ./layout { Layout }
import ./luminaire { Lux }

// Rows run along the road. The first is nearest to y = 0, and each lane has three.
pub data Grid { rows: List<List<Lux>> }
  where rows.size > 0,
    rows.size % 3 == 0,
    rows[0].size > 0,
    every row in rows { row.size == rows[0].size }

pub fn Grid.column_count(self) -> Int { @rows[0].size }

pub fn Grid.compute(layout: Layout) -> Grid {
  claim result.rows.size == 3 * layout.road.lane_widths.size
  claim every row in result.rows {
    row.size == layout.road.column_count(layout.class.max_spacing)
  }

  xs = layout.road.column_positions(layout.class.max_spacing)
  Grid { rows: layout.road.row_positions().map(y => compute_row(layout, xs, y)) }
}

fn compute_row(layout: Layout, xs: [F64], y: F64) -> List<Lux> {
  claim result.size == xs.size

  var row = List<Lux>.filled(xs.size, 0.0)
  for each in layout.luminaires {
    aimed = each.aim()
    intensities = layout.types.get(each.type_name) else panic("Layout.parse checks each type")
    for column, x in xs {
      row[column] += layout.maintenance_factor * aimed.illuminance(intensities, x, y)
    }
  }

  row
}
