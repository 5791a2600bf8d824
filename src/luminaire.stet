// One luminaire: where it is, how it's aimed, and the light that it puts on a point of the road.
import json { Json }
import vectors { Vec3, vec3 }
import extra/space { Mat3 }
import ./intensity_table { CAngle, Candela, IntensityTable }
import ./photometry
import ./road { Length }

pub type Lux = F64 where it >= 0.0
pub type Coordinate = F64 where -1e6 <= it <= 1e6, "must be from -1000000 to 1000000 metres"
pub type Tilt = F64 where -180.0 <= it <= 180.0, "must be from -180 to 180 degrees"
pub type Rotation = F64 where -360.0 <= it <= 360.0, "must be from -360 to 360 degrees"

// With no tilt or rotation, gamma 0 is straight down, C 0 is along +x and C 90 is along +y.
pub data Luminaire {
  type_name: Text,
  x: Coordinate,
  y: Coordinate,
  height: Length,
  tilt: Tilt = 0.0,          // raises the C 90 side
  rotation: Rotation = 0.0,  // about the vertical, anticlockwise as seen from above
}

pub Luminaire is Json { type_name as "type" }

// A luminaire with its rotations worked out, ready to be used for many points.
pub type Aimed { pub readonly type_name: Text, position: Vec3<F64>, road_to_own_axes: Mat3<F64> }

pub fn Luminaire.aim(self) -> Aimed {
  claim result.type_name == @type_name

  // The tilt comes first, so that it turns with the luminaire.
  own_axes_to_road = turn(vec3(0.0, 0.0, 1.0), @rotation).times(turn(vec3(1.0, 0.0, 0.0), @tilt))
  Aimed {
    type_name: @type_name,
    position: vec3(@x, @y, F64(@height)),
    road_to_own_axes: own_axes_to_road.transpose(),
  }
}

// Returns the same luminaire at another place along the road.
pub fn Aimed.moved_to(self, x: F64) -> Aimed {
  Aimed { ..self, position: vec3(x, @position.y, @position.z) }
}

// Unlike a quaternion, this is exact at each quarter turn.
fn turn(axis: Vec3<F64>, degrees: F64) -> Mat3<F64> {
  Mat3.from_axis_cos_sin(axis, space.direction_from_degrees(degrees))
    else panic("a coordinate axis has a length of 1")
}

// Rounding can put a direction that's exactly at the horizontal just below it. Within this many
// degrees, it still counts as horizontal.
const horizontal_tolerance = 1e-9

// Returns the horizontal illuminance at a point on the road, with the luminaire as new.
pub fn Aimed.illuminance(self, intensities: IntensityTable, x: F64, y: F64) -> Lux {
  claim if @direction_to(x, y).gamma >= 90.0 { result == 0.0 }

  // Anywhere else, but for a billionth of a degree, it's the table's light for that direction.
  claim if @direction_to(x, y) is Direction { c, gamma } and gamma < 90.0 - 1e-9 {
    identical(
      F64(result),
      light_on_road(
        photometry.intensity(intensities, c, gamma),
        @position.z,
        @ray_to(x, y).length(),
      ),
    )
  }

  Direction { c, gamma } = @direction_to(x, y)
  if gamma >= 90.0 - horizontal_tolerance { return 0.0 }

  light_on_road(photometry.intensity(intensities, c, gamma), @position.z, @ray_to(x, y).length())
}

// The inverse square law, times the cosine of the angle at which the light meets the road.
fn light_on_road(intensity: Candela, height: F64, distance: F64) -> F64 {
  require height > 0.0, distance > 0.0

  claim not (result < 0.0)

  intensity / (distance * distance) * (height / distance)
}

// A direction in the luminaire's own angles, in degrees.
data Direction { c: CAngle, gamma: F64 }

fn Aimed.direction_to(self, x: F64, y: F64) -> Direction {
  ray = @road_to_own_axes.apply(@ray_to(x, y))
  c = space.angle_of(ray.xy()).to_degrees()
  gamma = ray.xy().length().atan2(-ray.z).to_degrees()
  Direction { c: if c < 0.0 { c + 360.0 } else { c }, gamma }
}

fn Aimed.ray_to(self, x: F64, y: F64) -> Vec3<F64> { vec3(x, y, 0.0) - @position }
