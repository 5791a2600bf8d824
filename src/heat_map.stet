// The grid in false colour, as seen from above: x runs to the right, and y runs up.
import ./bands { Colour, band_of, colour_of }
import ./grid { Grid }

// The upper limit only keeps a width in pixels within an Int. limits.stet has the one for users.
pub type Scale = Int where 1 <= it <= 1_000_000_000

pub data HeatMap { grid: read Grid, scale: Scale }

pub fn HeatMap.width(self) -> Int { @grid.column_count() * @scale }
pub fn HeatMap.height(self) -> Int { @grid.rows.size * @scale }

// Pixels count from the top left.
pub fn HeatMap.pixel(self, x: Int, y: Int) -> Colour {
  require 0 <= x < @width(), 0 <= y < @height()

  row = @grid.rows.size - 1 - y / @scale
  colour_of(band_of(@grid.rows[row][x / @scale]))
}

// The squares fill the map, and every pixel of one has the colour of its own grid point.
pub proof fn each_point_is_one_square(map: HeatMap, row: Int, column: Int, right: Int, down: Int) {
  require 0 <= row < map.grid.rows.size, 0 <= column < map.grid.rows[row].size
  require 0 <= right < map.scale, 0 <= down < map.scale
  require map.width() > 0, map.height() > 0  // This tells the prover that both fit in an Int.

  claim map.width() == map.grid.rows[row].size * map.scale
  claim map.height() == map.grid.rows.size * map.scale
  claim map.pixel(column * map.scale + right, (map.grid.rows.size - 1 - row) * map.scale + down)
    == colour_of(band_of(map.grid.rows[row][column]))
}
