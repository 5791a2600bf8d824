// Looking up a direction in an intensity table.
import ./intensity_table { CAngle, Candela, IntensityTable }

pub type DownwardGamma = F64 where 0.0 <= it <= 90.0

// The two neighbouring entries on either side of an angle, and how far it is from one to the other.
data Span { from: Size, to: Size, fraction: F64 }

// Whether the direction is in the cell that runs from this plane and cone to the next of each.
spec fn surrounds(lamp: IntensityTable, plane: Int, cone: Int, c: F64, gamma: F64) -> Bool {
  0 <= plane < lamp.c_angles.size
    and 0 <= cone < lamp.gamma_angles.size - 1
    and lamp.c_angles[plane] <= c
    and (plane == lamp.c_angles.size - 1 or c < lamp.c_angles[plane + 1])
    and lamp.gamma_angles[cone] <= gamma <= lamp.gamma_angles[cone + 1]
}

spec fn is_between_corners(lamp: IntensityTable, plane: Int, cone: Int, value: F64) -> Bool {
  require 0 <= plane < lamp.c_angles.size, 0 <= cone < lamp.gamma_angles.size - 1

  next = if plane == lamp.c_angles.size - 1 { 0 } else { plane + 1 }
  is_between(lamp.candela[plane], lamp.candela[next], cone, value)
}

// Whether the value is between the two rows' entries for this cone and the next.
spec fn is_between(first: [Candela], second: [Candela], cone: Int, value: F64) -> Bool {
  require 0 <= cone < first.size - 1, cone < second.size - 1

  (a, b, c, d) = (first[cone], first[cone + 1], second[cone], second[cone + 1])
  (a <= value or b <= value or c <= value or d <= value)
    and (value <= a or value <= b or value <= c or value <= d)
}

// Whether this plane and the next are at most 45 degrees apart, but for the rounding of their
// angles.
spec fn is_near_next(lamp: IntensityTable, plane: Int) -> Bool {
  require 0 <= plane < lamp.c_angles.size

  next = if plane == lamp.c_angles.size - 1 { 360.0 } else { F64(lamp.c_angles[plane + 1]) }
  next - lamp.c_angles[plane] <= 45.0 + 1e-13
}

// Whether these planes of a mirrored table are the ones on either side of c, and at most 45 degrees
// apart. Beyond each end of the list, they're the end plane and its own reflection.
spec fn encloses_in_half(lamp: IntensityTable, from: Int, to: Int, c: F64) -> Bool {
  require 0 <= from <= to < lamp.c_angles.size

  (low, high) = (F64(lamp.c_angles[from]), F64(lamp.c_angles[to]))
  if from == to {
    (from == 0 and c <= low and 2.0 * (low - 90.0) <= 45.0 + 1e-13)
      or (to == lamp.c_angles.size - 1 and high <= c and 2.0 * (270.0 - high) <= 45.0 + 1e-13)
  } else {
    to == from + 1 and low <= c <= high and high - low <= 45.0 + 1e-13
  }
}

// Interpolates linearly in both angles.
pub fn intensity(lamp: IntensityTable, c: CAngle, gamma: DownwardGamma) -> Candela {
  claim if not lamp.mirrored {
    any plane in 0..lamp.c_angles.size {
      any cone in 0..lamp.gamma_angles.size - 1 {
        surrounds(lamp, plane, cone, c, gamma)
          and is_between_corners(lamp, plane, cone, result)
          and (lamp.c_angles.size == 1 or is_near_next(lamp, plane))
      }
    }
  }

  // This is about the half that's given, and other_half_is_reflected covers the rest.
  claim if lamp.mirrored and 90.0 <= c <= 270.0 {
    any from in 0..lamp.c_angles.size {
      any to in from..lamp.c_angles.size {
        any cone in 0..lamp.gamma_angles.size - 1 {
          encloses_in_half(lamp, from, to, c)
            and lamp.gamma_angles[cone] <= gamma <= lamp.gamma_angles[cone + 1]
            and is_between(lamp.candela[from], lamp.candela[to], cone, result)
        }
      }
    }
  }

  // At the table's own angles, nothing is rounded.
  claim every plane, given_c in lamp.c_angles {
    every cone, given_gamma in lamp.gamma_angles {
      if c == given_c and gamma == given_gamma { result == lamp.candela[plane][cone] }
    }
  }

  planes = c_span(lamp, if lamp.mirrored { within_half(lamp, c) } else { c })
  cones = gamma_span(lamp, gamma)
  first = lamp.candela[planes.from]
  second = lamp.candela[planes.to]
  candela = blend(
    blend(first[cones.from], first[cones.to], cones.fraction),
    blend(second[cones.from], second[cones.to], cones.fraction),
    planes.fraction,
  )

  spec is_held = c < lamp.c_angles[0] or planes.from == lamp.c_angles.size - 1
  spec to = if is_held { planes.from } else { planes.to }
  prove if lamp.mirrored and 90.0 <= c <= 270.0 and is_held { planes.fraction == 0.0 }
  prove if lamp.mirrored and 90.0 <= c <= 270.0 { encloses_in_half(lamp, planes.from, to, c) }
  prove if lamp.mirrored and 90.0 <= c <= 270.0 {
    is_between(lamp.candela[planes.from], lamp.candela[to], cones.from, candela)
  }

  candela
}

// Each direction outside the half that's given has the light of 180 minus C, taken round the
// circle. Only that subtraction is rounded.
pub proof fn other_half_is_reflected(lamp: IntensityTable, c: CAngle, gamma: DownwardGamma) {
  require lamp.mirrored

  claim if c < 90.0 {
    intensity(lamp, c, gamma) == intensity(lamp, 180.0 - c, gamma)
  }

  claim if c > 270.0 {
    intensity(lamp, c, gamma) == intensity(lamp, 540.0 - c, gamma)
  }

  // Both directions are looked up at the same angle.
  prove if c < 90.0 {
    identical(within_half(lamp, c), within_half(lamp, 180.0 - c))
  }

  prove if c > 270.0 {
    identical(within_half(lamp, c), within_half(lamp, 540.0 - c))
  }
}

// Returns the angle, from a mirrored table's first to its last, that has the same light as c. The
// direction is reflected, and not the table, so that the angles that were given are never rounded.
fn within_half(lamp: IntensityTable, c: CAngle) -> CAngle {
  require lamp.mirrored

  claim every angle in lamp.c_angles {
    if c == angle { result == c }
  }

  reflected = if c < 90.0 { 180.0 - c } else if c > 270.0 { 540.0 - c } else { F64(c) }

  // The first and last rows hold as far as the mirror.
  reflected.clamp(lamp.c_angles[0], lamp.c_angles[lamp.c_angles.size - 1])
}

// After the last plane comes the first one again, at 360 degrees.
fn c_span(lamp: IntensityTable, c: CAngle) -> Span {
  claim result.from < lamp.c_angles.size and lamp.c_angles[result.from] <= c
  claim if result.from == lamp.c_angles.size - 1 {
    result.to == 0
  } else {
    result.to == result.from + 1 and c < lamp.c_angles[result.to]
  }

  claim every plane, angle in lamp.c_angles {
    if c == angle { result.from == plane and result.fraction == 0.0 }
  }

  from = lamp.c_angles.partition_point(angle => angle <= c) - 1
  if from + 1 < lamp.c_angles.size {
    Span {
      from,
      to: from + 1,
      fraction: fraction_between(lamp.c_angles[from], lamp.c_angles[from + 1], c),
    }
  } else {
    Span { from, to: 0, fraction: fraction_between(lamp.c_angles[from], 360.0, c) }
  }
}

fn gamma_span(lamp: IntensityTable, gamma: DownwardGamma) -> Span {
  claim result.to == result.from + 1 and result.to < lamp.gamma_angles.size
  claim lamp.gamma_angles[result.from] <= gamma <= lamp.gamma_angles[result.to]
  claim every cone, angle in lamp.gamma_angles {
    if gamma == angle {
      (result.from == cone and result.fraction == 0.0)
        or (result.to == cone and result.fraction == 1.0)
    }
  }

  to = max(1, lamp.gamma_angles.partition_point(angle => angle < gamma))
  fraction = fraction_between(lamp.gamma_angles[to - 1], lamp.gamma_angles[to], gamma)
  Span { from: to - 1, to, fraction }
}

fn fraction_between(low: F64, high: F64, angle: F64) -> F64 {
  claim if angle == low { result == 0.0 }
  claim if 0.0 <= low < high <= 360.0 and angle == high { result == 1.0 }

  if angle == low { 0.0 } else { (angle - low) / (high - low) }
}

fn blend(from: Candela, to: Candela, fraction: F64) -> Candela {
  claim from <= result <= to or to <= result <= from
  claim if fraction == 0.0 { result == from }
  claim if fraction == 1.0 { result == to }

  // Rounding alone can take the sum just outside its two ends.
  (from * (1.0 - fraction) + to * fraction).clamp(min(from, to), max(from, to))
}
