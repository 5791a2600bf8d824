// A row of poles at an even spacing, each of which has the same luminaire.
import json { Json }
import ./luminaire { Aimed, Coordinate, Luminaire, Rotation, Tilt }
import ./road { Length }

// A row runs on for this many of its own heights beyond each end of the study.
const reach_in_heights = 10

pub data PoleRow {
  type_name: Text,
  y: Coordinate,
  height: Length,
  tilt: Tilt = 0.0,
  rotation: Rotation = 0.0,
  staggered: Bool = false,  // the poles stand halfway between the multiples of the spacing
}

pub PoleRow is Json { type_name as "type" }

// Poles are numbered along the road, and pole 0 is the first that isn't before x = 0. This returns
// a pole's x in half millimetres, which is exact even for a staggered one.
fn PoleRow.place_of(self, pole: Int, spacing: Length) -> Int {
  (2 * pole + if @staggered { 1 } else { 0 }) * spacing.units
}

// Whether a pole is at most ten of the row's heights beyond an end of the study.
spec fn PoleRow.is_in_reach(self, pole: Int, spacing: Length, length: Length) -> Bool {
  -20 * @height.units <= @half_millimetres(pole, spacing) <= 2 * length.units + 20 * @height.units
}

spec fn PoleRow.half_millimetres(self, pole: Int, spacing: Length) -> Int {
  2 * pole * spacing.units + if @staggered { spacing.units } else { 0 }
}

// Returns the numbers of the first and last poles that light a study of this length.
fn PoleRow.end_poles(self, spacing: Length, length: Length) -> (Int, Int) {
  claim every pole: Int {
    (result.0 <= pole <= result.1) == @is_in_reach(pole, spacing, length)
  }

  reach = 2 * reach_in_heights * @height.units
  start = @place_of(0, spacing)
  step = 2 * spacing.units
  (-(reach + start).floor_div(step), (2 * length.units + reach - start).floor_div(step))
}

fn PoleRow.luminaire_count(self, spacing: Length, length: Length) -> Int {
  (first, last) = @end_poles(spacing, length)
  last - first + 1
}

fn PoleRow.positions(self, spacing: Length, length: Length) -> List<F64> {
  (first, _) = @end_poles(spacing, length)
  count = @luminaire_count(spacing, length)
  List.filled_by(count, index => F64(@place_of(first + index, spacing)) / 2000.0)
}

// These aren't Luminaires, since a row can run on past the range of a listed luminaire's x.
fn PoleRow.aim_all(self, spacing: Length, length: Length) -> List<Aimed> {
  // There's one for each pole in reach, which is just as it would be if it were listed.
  spec first = @end_poles(spacing, length).0
  claim result.size == @end_poles(spacing, length).1 - first + 1
  claim every index, each in result {
    if Coordinate.of(F64(@half_millimetres(first + index, spacing)) / 2000.0) is some(x) {
      identical(
        each,
        Luminaire {
          type_name: @type_name,
          x,
          y: @y,
          height: @height,
          tilt: @tilt,
          rotation: @rotation,
        }.aim(),
      )
    }
  }

  aimed = Luminaire {
    type_name: @type_name,
    x: 0.0,
    y: @y,
    height: @height,
    tilt: @tilt,
    rotation: @rotation,
  }.aim()

  @positions(spacing, length).map(x => aimed.moved_to(x))
}

pub fn total_luminaires(rows: [PoleRow], spacing: Length, length: Length) -> Int {
  rows.sum(row => row.luminaire_count(spacing, length))
}

pub fn aim_rows(rows: [PoleRow], spacing: Length, length: Length) -> List<Aimed> {
  claim result.size == total_luminaires(rows, spacing, length)
  claim identical(result, rows.flat_map(row => row.aim_all(spacing, length)))

  var aimed = List<Aimed>()
  for index, row in rows {
    invariant aimed.size == rows[..index].sum(done => done.luminaire_count(spacing, length))

    aimed.append(row.aim_all(spacing, length))
  }

  aimed
}
