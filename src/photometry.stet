// Looking up a direction in an intensity table.
import ./intensity_table { CAngle, Candela, IntensityTable }

pub type DownwardGamma = F64 where 0.0 <= it <= 90.0

// The two neighbouring entries on either side of an angle, and how far it is from one to the other.
data Span { from: Size, to: Size, fraction: F64 }

// Whether a step in C is at most 45 degrees, but for the rounding of its two angles.
spec fn is_small_step(degrees: F64) -> Bool { degrees <= 45.0 + 1e-13 }

// Whether these planes are the ones on either side of c, and are near enough to interpolate
// between.
spec fn are_planes_around(lamp: IntensityTable, from: Int, to: Int, c: F64) -> Bool {
  require 0 <= from < lamp.c_angles.size, 0 <= to < lamp.c_angles.size

  (low, high) = (F64(lamp.c_angles[from]), F64(lamp.c_angles[to]))
  last = lamp.c_angles.size - 1
  if to == from + 1 {
    low <= c < high and is_small_step(high - low)
  } else if lamp.mirrored {
    // Beyond each end of the list, they're the end plane and its own reflection.
    (from == 0 and to == 0 and c <= low and is_small_step(2.0 * (low - 90.0)))
      or (from == last and to == last and low <= c and is_small_step(2.0 * (270.0 - low)))
  } else {
    // After the last plane comes the first again, at 360. One plane alone is the same all round.
    from == last and to == 0 and low <= c and (last == 0 or is_small_step(360.0 - low))
  }
}

// Whether the value is between the two rows' entries for this cone and the next.
spec fn is_between(first: [Candela], second: [Candela], cone: Int, value: F64) -> Bool {
  require 0 <= cone < first.size - 1, cone < second.size - 1

  (a, b, c, d) = (first[cone], first[cone + 1], second[cone], second[cone + 1])
  (a <= value or b <= value or c <= value or d <= value)
    and (value <= a or value <= b or value <= c or value <= d)
}

// Interpolates linearly in both angles.
pub fn intensity(lamp: IntensityTable, c: CAngle, gamma: DownwardGamma) -> Candela {
  // It lies between the four entries around its direction. For a mirrored table this is about the
  // half that's given, and other_half_is_reflected covers the rest.
  claim if not lamp.mirrored or 90.0 <= c <= 270.0 {
    any from in 0..lamp.c_angles.size {
      any to in 0..lamp.c_angles.size {
        any cone in 0..lamp.gamma_angles.size - 1 {
          are_planes_around(lamp, from, to, c)
            and lamp.gamma_angles[cone] <= gamma <= lamp.gamma_angles[cone + 1]
            and is_between(lamp.candela[from], lamp.candela[to], cone, result)
        }
      }
    }
  }

  // At the table's own angles, nothing is rounded.
  claim every plane, given_c in lamp.c_angles {
    every cone, given_gamma in lamp.gamma_angles {
      if c == given_c and gamma == given_gamma { result == lamp.candela[plane][cone] }
    }
  }

  // None of a mirrored table's own angles is reflected.
  prove every angle in lamp.c_angles {
    if lamp.mirrored { 90.0 <= angle <= 270.0 }
  }

  planes = c_span(lamp, if lamp.mirrored { within_half(c) } else { c })
  cones = gamma_span(lamp, gamma)
  first = lamp.candela[planes.from]
  second = lamp.candela[planes.to]
  blend(
    blend(first[cones.from], first[cones.to], cones.fraction),
    blend(second[cones.from], second[cones.to], cones.fraction),
    planes.fraction,
  )
}

// Each direction outside the half that's given has the light of 180 minus C, taken round the
// circle. Only that subtraction is rounded.
pub proof fn other_half_is_reflected(lamp: IntensityTable, c: CAngle, gamma: DownwardGamma) {
  require lamp.mirrored

  claim if c < 90.0 {
    intensity(lamp, c, gamma) == intensity(lamp, 180.0 - c, gamma)
  }

  claim if c > 270.0 {
    intensity(lamp, c, gamma) == intensity(lamp, 540.0 - c, gamma)
  }

  // Both directions are looked up at the same angle.
  prove if c < 90.0 { identical(within_half(c), within_half(180.0 - c)) }
  prove if c > 270.0 { identical(within_half(c), within_half(540.0 - c)) }
}

// Returns c or its reflection, whichever is from 90 to 270. The direction is reflected, and not the
// table, so that the angles that were given are never rounded.
fn within_half(c: CAngle) -> CAngle {
  claim 90.0 <= result <= 270.0
  claim if 90.0 <= c <= 270.0 { identical(result, c) }

  if c < 90.0 { 180.0 - c } else if c > 270.0 { 540.0 - c } else { c }
}

fn c_span(lamp: IntensityTable, c: CAngle) -> Span {
  claim result.from < lamp.c_angles.size and result.to < lamp.c_angles.size
  claim are_planes_around(lamp, result.from, result.to, c)
  claim every plane, angle in lamp.c_angles {
    if c == angle { result.from == plane and result.fraction == 0.0 }
  }

  angles = lamp.c_angles
  last = angles.size - 1
  to = angles.partition_point(angle => angle <= c)
  if 0 < to <= last {
    Span { from: to - 1, to, fraction: fraction_between(angles[to - 1], angles[to], c) }
  } else if lamp.mirrored {
    // The first and last rows hold as far as the mirror.
    end = if to == 0 { 0 } else { last }
    Span { from: end, to: end, fraction: 0.0 }
  } else {
    // After the last plane comes the first one again, at 360 degrees.
    Span { from: last, to: 0, fraction: fraction_between(angles[last], 360.0, c) }
  }
}

fn gamma_span(lamp: IntensityTable, gamma: DownwardGamma) -> Span {
  claim result.to == result.from + 1 and result.to < lamp.gamma_angles.size
  claim lamp.gamma_angles[result.from] <= gamma <= lamp.gamma_angles[result.to]
  claim every cone, angle in lamp.gamma_angles {
    if gamma == angle {
      (result.from == cone and result.fraction == 0.0)
        or (result.to == cone and result.fraction == 1.0)
    }
  }

  to = max(1, lamp.gamma_angles.partition_point(angle => angle < gamma))
  fraction = fraction_between(lamp.gamma_angles[to - 1], lamp.gamma_angles[to], gamma)
  Span { from: to - 1, to, fraction }
}

fn fraction_between(low: F64, high: F64, angle: F64) -> F64 {
  claim if angle == low { result == 0.0 }
  claim if 0.0 <= low < high <= 360.0 and angle == high { result == 1.0 }

  if angle == low { 0.0 } else { (angle - low) / (high - low) }
}

fn blend(from: Candela, to: Candela, fraction: F64) -> Candela {
  claim from <= result <= to or to <= result <= from
  claim if fraction == 0.0 { result == from }
  claim if fraction == 1.0 { result == to }

  // Rounding alone can take the sum just outside its two ends.
  (from * (1.0 - fraction) + to * fraction).clamp(min(from, to), max(from, to))
}
