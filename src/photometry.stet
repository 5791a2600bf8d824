// A luminaire type's intensity table, and looking up a direction in it.
import json { Json }

// The limit is far above any real lamp, and keeps every sum of illuminances finite.
pub type Candela = F64 where 0.0 <= it <= 1e12, "must be from 0 to 1e12 candela"
pub type CAngle = F64 where 0.0 <= it <= 360.0, "must be from 0 to 360 degrees"
pub type Gamma = F64 where 0.0 <= it <= 180.0, "must be from 0 to 180 degrees"
pub type DownwardGamma = F64 where 0.0 <= it <= 90.0

// `candela` has a row for each C angle, with an entry for each gamma angle. The table has to cover
// every downward direction, with its reflection if it's mirrored, so that no intensity is ever
// extrapolated.
pub data IntensityTable {
  c_angles: List<CAngle>,
  gamma_angles: List<Gamma>,
  candela: List<List<Candela>>,
  mirrored: Bool = false,  // the same on both sides of the plane through C 90 and C 270
}
  where mirrored or rises_from_zero(c_angles), "c_angles must start at 0 and rise",
    mirrored or c_angles.size == 1 or goes_right_round(c_angles),
    "c_angles must go right round in steps of at most 45, or be just [0] if all planes are alike",
    not mirrored or rises_within_half(c_angles),
    "c_angles must rise, and lie from 90 to 270, in a mirrored table",
    not mirrored or c_angles.size > 1,
    "a mirrored table needs more than one plane: if all are alike, give a whole table with just [0]",
    not mirrored or covers_half(c_angles),
    "c_angles must go from 112.5 or less to 247.5 or more in steps of at most 45, in a mirrored table",
    rises_from_zero(gamma_angles), "gamma_angles must start at 0 and rise",
    gamma_angles[gamma_angles.size - 1] >= 90.0, "gamma_angles must reach 90",
    candela.size == c_angles.size, "candela needs one row for each C angle",
    every row in candela { row.size == gamma_angles.size },
    "each row of candela needs one entry for each gamma angle",
    c_angles[c_angles.size - 1] < 360.0 or candela[candela.size - 1] == candela[0],
    "the C 360 row of candela must equal the C 0 row, since they're one plane",
    agrees_straight_down(candela),
    "the entries at gamma 0 may differ by at most a tenth of the table's largest entry"

pub IntensityTable is Json

fn rises(angles: [F64]) -> Bool {
  every i in 1..angles.size { angles[i - 1] < angles[i] }
}

fn rises_from_zero(angles: [F64]) -> Bool { angles.size > 0 and angles[0] == 0.0 and rises(angles) }

fn rises_within_half(angles: [F64]) -> Bool {
  angles.size > 0 and angles[0] >= 90.0 and angles[angles.size - 1] <= 270.0 and rises(angles)
}

// As floats, 64.4 - 19.4 is a little over 45. The allowance covers that rounding and no more, so
// the limit is exact for angles of up to 12 places.
const max_c_step = 45.0 + 1e-13

fn has_small_steps(angles: [F64]) -> Bool {
  every i in 1..angles.size { angles[i] - angles[i - 1] <= max_c_step }
}

// The last step is the one back to 360.
fn goes_right_round(angles: [F64]) -> Bool {
  angles.size > 0 and 360.0 - angles[angles.size - 1] <= max_c_step and has_small_steps(angles)
}

// The step beyond each end is the one to that plane's own reflection, twice as far as the mirror.
fn covers_half(angles: [F64]) -> Bool {
  angles.size > 0
    and 2.0 * (angles[0] - 90.0) <= max_c_step
    and 2.0 * (270.0 - angles[angles.size - 1]) <= max_c_step
    and has_small_steps(angles)
}

// Entries at gamma 0 may differ by this share of the largest entry. The allowance covers rounding
// and no more: as floats, 0.4 - 0.3 is a little over 0.1.
const max_spread_straight_down = 0.1 + 1e-15

fn agrees_straight_down(candela: [List<Candela>]) -> Bool {
  down = candela.filter_map(row => row.first())
  (some(lowest), some(highest)) = (down.min(), down.max()) else return false
  largest = candela.filter_map(row => row.max()).max() else return false
  highest - lowest <= max_spread_straight_down * largest
}

// The two neighbouring entries on either side of an angle, and how far it is from one to the other.
data Span { from: Size, to: Size, fraction: F64 }

// Whether the direction is in the cell that runs from this plane and cone to the next of each.
spec fn IntensityTable.surrounds(self, plane: Int, cone: Int, c: F64, gamma: F64) -> Bool {
  0 <= plane < @c_angles.size
    and 0 <= cone < @gamma_angles.size - 1
    and @c_angles[plane] <= c
    and (plane == @c_angles.size - 1 or c < @c_angles[plane + 1])
    and @gamma_angles[cone] <= gamma <= @gamma_angles[cone + 1]
}

spec fn IntensityTable.is_between_corners(self, plane: Int, cone: Int, value: F64) -> Bool {
  require 0 <= plane < @c_angles.size, 0 <= cone < @gamma_angles.size - 1

  next = if plane == @c_angles.size - 1 { 0 } else { plane + 1 }
  is_between(@candela[plane], @candela[next], cone, value)
}

// Whether the value is between the two rows' entries for this cone and the next.
spec fn is_between(first: [Candela], second: [Candela], cone: Int, value: F64) -> Bool {
  require 0 <= cone < first.size - 1, cone < second.size - 1

  (a, b, c, d) = (first[cone], first[cone + 1], second[cone], second[cone + 1])
  (a <= value or b <= value or c <= value or d <= value)
    and (value <= a or value <= b or value <= c or value <= d)
}

// Whether this plane and the next are at most 45 degrees apart, but for the rounding of their
// angles.
spec fn IntensityTable.is_near_next(self, plane: Int) -> Bool {
  require 0 <= plane < @c_angles.size

  next = if plane == @c_angles.size - 1 { 360.0 } else { F64(@c_angles[plane + 1]) }
  next - @c_angles[plane] <= 45.0 + 1e-13
}

// Whether these planes of a mirrored table are the ones on either side of c, and at most 45 degrees
// apart. Beyond each end of the list, they're the end plane and its own reflection.
spec fn IntensityTable.encloses_in_half(self, from: Int, to: Int, c: F64) -> Bool {
  require 0 <= from <= to < @c_angles.size

  (low, high) = (F64(@c_angles[from]), F64(@c_angles[to]))
  if from == to {
    (from == 0 and c <= low and 2.0 * (low - 90.0) <= 45.0 + 1e-13)
      or (to == @c_angles.size - 1 and high <= c and 2.0 * (270.0 - high) <= 45.0 + 1e-13)
  } else {
    to == from + 1 and low <= c <= high and high - low <= 45.0 + 1e-13
  }
}

// Interpolates linearly in both angles.
pub fn IntensityTable.intensity(self, c: CAngle, gamma: DownwardGamma) -> Candela {
  claim if not @mirrored {
    any plane in 0..@c_angles.size {
      any cone in 0..@gamma_angles.size - 1 {
        @surrounds(plane, cone, c, gamma)
          and @is_between_corners(plane, cone, result)
          and (@c_angles.size == 1 or @is_near_next(plane))
      }
    }
  }

  // This is about the half that's given, and other_half_is_reflected covers the rest.
  claim if @mirrored and 90.0 <= c <= 270.0 {
    any from in 0..@c_angles.size {
      any to in from..@c_angles.size {
        any cone in 0..@gamma_angles.size - 1 {
          @encloses_in_half(from, to, c)
            and @gamma_angles[cone] <= gamma <= @gamma_angles[cone + 1]
            and is_between(@candela[from], @candela[to], cone, result)
        }
      }
    }
  }

  // At the table's own angles, nothing is rounded.
  claim every plane, given_c in @c_angles {
    every cone, given_gamma in @gamma_angles {
      if c == given_c and gamma == given_gamma { result == @candela[plane][cone] }
    }
  }

  planes = @c_span(if @mirrored { @within_half(c) } else { c })
  cones = @gamma_span(gamma)
  first = @candela[planes.from]
  second = @candela[planes.to]
  candela = blend(
    blend(first[cones.from], first[cones.to], cones.fraction),
    blend(second[cones.from], second[cones.to], cones.fraction),
    planes.fraction,
  )

  spec is_held = c < @c_angles[0] or planes.from == @c_angles.size - 1
  spec to = if is_held { planes.from } else { planes.to }
  prove if @mirrored and 90.0 <= c <= 270.0 and is_held { planes.fraction == 0.0 }
  prove if @mirrored and 90.0 <= c <= 270.0 { @encloses_in_half(planes.from, to, c) }
  prove if @mirrored and 90.0 <= c <= 270.0 {
    is_between(@candela[planes.from], @candela[to], cones.from, candela)
  }

  candela
}

// Each direction outside the half that's given has the light of 180 minus C, taken round the
// circle. Only that subtraction is rounded.
pub proof fn other_half_is_reflected(lamp: IntensityTable, c: CAngle, gamma: DownwardGamma) {
  require lamp.mirrored

  claim if c < 90.0 { lamp.intensity(c, gamma) == lamp.intensity(180.0 - c, gamma) }
  claim if c > 270.0 { lamp.intensity(c, gamma) == lamp.intensity(540.0 - c, gamma) }

  // Both directions are looked up at the same angle.
  prove if c < 90.0 { identical(lamp.within_half(c), lamp.within_half(180.0 - c)) }
  prove if c > 270.0 { identical(lamp.within_half(c), lamp.within_half(540.0 - c)) }
}

// Returns the angle, from a mirrored table's first to its last, that has the same light as c. The
// direction is reflected, and not the table, so that the angles that were given are never rounded.
fn IntensityTable.within_half(self, c: CAngle) -> CAngle {
  require @mirrored

  claim every angle in @c_angles {
    if c == angle { result == c }
  }

  reflected = if c < 90.0 { 180.0 - c } else if c > 270.0 { 540.0 - c } else { F64(c) }

  // The first and last rows hold as far as the mirror.
  reflected.clamp(@c_angles[0], @c_angles[@c_angles.size - 1])
}

// After the last plane comes the first one again, at 360 degrees.
fn IntensityTable.c_span(self, c: CAngle) -> Span {
  claim result.from < @c_angles.size and @c_angles[result.from] <= c
  claim if result.from == @c_angles.size - 1 {
    result.to == 0
  } else {
    result.to == result.from + 1 and c < @c_angles[result.to]
  }

  claim every plane, angle in @c_angles {
    if c == angle { result.from == plane and result.fraction == 0.0 }
  }

  from = @c_angles.partition_point(angle => angle <= c) - 1
  if from + 1 < @c_angles.size {
    Span { from, to: from + 1, fraction: fraction_between(@c_angles[from], @c_angles[from + 1], c) }
  } else {
    Span { from, to: 0, fraction: fraction_between(@c_angles[from], 360.0, c) }
  }
}

fn IntensityTable.gamma_span(self, gamma: DownwardGamma) -> Span {
  claim result.to == result.from + 1 and result.to < @gamma_angles.size
  claim @gamma_angles[result.from] <= gamma <= @gamma_angles[result.to]
  claim every cone, angle in @gamma_angles {
    if gamma == angle {
      (result.from == cone and result.fraction == 0.0)
        or (result.to == cone and result.fraction == 1.0)
    }
  }

  to = max(1, @gamma_angles.partition_point(angle => angle < gamma))
  fraction = fraction_between(@gamma_angles[to - 1], @gamma_angles[to], gamma)
  Span { from: to - 1, to, fraction }
}

fn fraction_between(low: F64, high: F64, angle: F64) -> F64 {
  claim if angle == low { result == 0.0 }
  claim if 0.0 <= low < high <= 360.0 and angle == high { result == 1.0 }

  if angle == low { 0.0 } else { (angle - low) / (high - low) }
}

fn blend(from: Candela, to: Candela, fraction: F64) -> Candela {
  claim from <= result <= to or to <= result <= from
  claim if fraction == 0.0 { result == from }
  claim if fraction == 1.0 { result == to }

  // Rounding alone can take the sum just outside its two ends.
  (from * (1.0 - fraction) + to * fraction).clamp(min(from, to), max(from, to))
}
