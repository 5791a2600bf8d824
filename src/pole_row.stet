// A row of poles at an even spacing, each of which has the same luminaire.
import json { Json }
import ./luminaire { Aimed, Coordinate, Luminaire, Rotation, Tilt }
import ./road { Length }

// A row runs on for this many of its own heights beyond each end of the study.
const reach_in_heights = 10

pub data PoleRow {
  type_name: Text,
  y: Coordinate,
  height: Length,
  tilt: Tilt = 0.0,
  rotation: Rotation = 0.0,
  staggered: Bool = false,  // the poles stand halfway between the multiples of the spacing
}

pub PoleRow is Json { type_name as "type" }

// Poles are numbered along the road, and pole 0 is the first that isn't before x = 0. This returns
// a pole's x in half millimetres, which is exact even for a staggered one.
fn PoleRow.place_of(self, pole: Int, spacing: Length) -> Int {
  (2 * pole + if @staggered { 1 } else { 0 }) * spacing.units
}

// Returns the numbers of the first and last poles that light a study of this length.
fn PoleRow.end_poles(self, spacing: Length, length: Length) -> (Int, Int) {
  reach = 2 * reach_in_heights * @height.units
  start = @place_of(0, spacing)
  step = 2 * spacing.units
  (-(reach + start).floor_div(step), (2 * length.units + reach - start).floor_div(step))
}

pub fn PoleRow.luminaire_count(self, spacing: Length, length: Length) -> Int {
  (first, last) = @end_poles(spacing, length)
  last - first + 1
}

fn PoleRow.positions(self, spacing: Length, length: Length) -> List<F64> {
  (first, _) = @end_poles(spacing, length)
  count = @luminaire_count(spacing, length)
  List.filled_by(count, index => F64(@place_of(first + index, spacing)) / 2000.0)
}

// These aren't Luminaires, since a row can run on past the range of a listed luminaire's x.
pub fn PoleRow.aim_all(self, spacing: Length, length: Length) -> List<Aimed> {
  aimed = Luminaire {
    type_name: @type_name,
    x: 0.0,
    y: @y,
    height: @height,
    tilt: @tilt,
    rotation: @rotation,
  }.aim()

  @positions(spacing, length).map(x => aimed.moved_to(x))
}
