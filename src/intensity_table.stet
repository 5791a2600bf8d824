// A luminaire type's intensity table, and the rules for which tables are accepted.
import json { Json }

// The limit is far above any real lamp, and keeps every sum of illuminances finite.
pub type Candela = F64 where 0.0 <= it <= 1e12, "must be from 0 to 1e12 candela"
pub type CAngle = F64 where 0.0 <= it <= 360.0, "must be from 0 to 360 degrees"
pub type Gamma = F64 where 0.0 <= it <= 180.0, "must be from 0 to 180 degrees"

// `candela` has a row for each C angle, with an entry for each gamma angle. The table has to cover
// every downward direction, with its reflection if it's mirrored, so that no intensity is ever
// extrapolated. Each rule is followed by its message, and a user sees the first that's broken.
pub data IntensityTable {
  c_angles: List<CAngle>,
  gamma_angles: List<Gamma>,
  candela: List<List<Candela>>,
  mirrored: Bool = false,  // the same on both sides of the plane through C 90 and C 270
}
  // The C angles of a whole table.
  where mirrored or rises_from_zero(c_angles), "c_angles must start at 0 and rise",
    mirrored or c_angles.size == 1 or goes_right_round(c_angles),
    "c_angles must go right round in steps of at most 45, or be just [0] if all planes are alike",
    // The C angles of a mirrored table.
    not mirrored or rises_within_half(c_angles),
    "c_angles must rise, and lie from 90 to 270, in a mirrored table",
    not mirrored or c_angles.size > 1,
    "a mirrored table needs more than one plane: if all are alike, give a whole table with just [0]",
    not mirrored or covers_half(c_angles),
    "c_angles must go from 112.5 or less to 247.5 or more in steps of at most 45, in a mirrored table",
    // The gamma angles of any table.
    rises_from_zero(gamma_angles), "gamma_angles must start at 0 and rise",
    gamma_angles[gamma_angles.size - 1] >= 90.0, "gamma_angles must reach 90",
    // There's one entry for each pair of angles.
    candela.size == c_angles.size, "candela needs one row for each C angle",
    every row in candela { row.size == gamma_angles.size },
    "each row of candela needs one entry for each gamma angle",
    // Entries that are for the same direction agree.
    c_angles[c_angles.size - 1] < 360.0 or candela[candela.size - 1] == candela[0],
    "the C 360 row of candela must equal the C 0 row, since they're one plane",
    agrees_straight_down(candela),
    "the entries at gamma 0 may differ by at most a tenth of the table's largest entry"

pub IntensityTable is Json

fn rises(angles: [F64]) -> Bool {
  every i in 1..angles.size { angles[i - 1] < angles[i] }
}

fn rises_from_zero(angles: [F64]) -> Bool { angles.size > 0 and angles[0] == 0.0 and rises(angles) }

fn rises_within_half(angles: [F64]) -> Bool {
  angles.size > 0 and angles[0] >= 90.0 and angles[angles.size - 1] <= 270.0 and rises(angles)
}

// As floats, 64.4 - 19.4 is a little over 45. The extra 1e-13 covers that rounding and no more, so
// the limit is exact for angles of up to 12 places.
const max_c_step = 45.0 + 1e-13

fn has_small_steps(angles: [F64]) -> Bool {
  every i in 1..angles.size { angles[i] - angles[i - 1] <= max_c_step }
}

// The last step is the one back to 360.
fn goes_right_round(angles: [F64]) -> Bool {
  angles.size > 0 and 360.0 - angles[angles.size - 1] <= max_c_step and has_small_steps(angles)
}

// The step beyond each end is the one to that plane's own reflection, twice as far as the mirror.
fn covers_half(angles: [F64]) -> Bool {
  angles.size > 0
    and 2.0 * (angles[0] - 90.0) <= max_c_step
    and 2.0 * (270.0 - angles[angles.size - 1]) <= max_c_step
    and has_small_steps(angles)
}

// Entries at gamma 0 may differ by this share of the largest entry. The extra 1e-15 covers rounding
// and no more: as floats, 0.4 - 0.3 is a little over 0.1.
const max_spread_straight_down = 0.1 + 1e-15

fn agrees_straight_down(candela: [List<Candela>]) -> Bool {
  down = candela.filter_map(row => row.first())
  (some(lowest), some(highest)) = (down.min(), down.max()) else return false
  largest = candela.filter_map(row => row.max()).max() else return false
  highest - lowest <= max_spread_straight_down * largest
}
