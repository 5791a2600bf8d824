import ./photometry { DownwardGamma, intensity }
import ./samples { readme }

// Returns why a table is refused, or "" if it's accepted.
fn refusal(c_angles: Str, gamma_angles: Str, candela: Str, mirrored: Bool = false) -> Text {
  fields = "\"c_angles\": {c_angles}, \"gamma_angles\": {gamma_angles}, \"candela\": {candela}"
  text = if mirrored { "\{{fields}, \"mirrored\": true}" } else { "\{{fields}}" }
  _ = json.decode<IntensityTable>(text) catch e { return "{e}" }
  ""
}

type Degrees = Decimal(12)
type FirstStep = Degrees where 0 < it < 45

fn refusal_of_planes(planes: [Degrees], mirrored: Bool = false) -> Text {
  refusal("{planes}", "[0, 90]", "{planes.map(_ => [1, 2])}", mirrored)
}

test "a table with a gap, or out of order, is refused" {
  expect refusal("[0]", "[0, 90]", "[[1, 2]]") == ""
  expect refusal("[]", "[0, 90]", "[]").contains("c_angles must start at 0 and rise")
  expect refusal("[90, 270]", "[0, 90]", "[[1, 2], [1, 2]]").contains("c_angles must start at 0")
  expect refusal("[0, 180]", "[0, 90]", "[[1, 2], [1, 2]]").contains("must go right round")
  expect refusal("[0]", "[]", "[[]]").contains("gamma_angles must start at 0 and rise")
  expect refusal("[0]", "[0, 90, 90]", "[[1, 2, 3]]").contains("must start at 0 and rise")
  expect refusal("[0]", "[0, 85]", "[[1, 2]]").contains("must reach 90")
  expect refusal("[0, 45, 90, 135, 180, 225, 270, 315]", "[0, 90]", "[[1, 2]]")
    .contains("one row for each C angle")
  expect refusal("[0]", "[0, 90]", "[[1]]").contains("one entry for each gamma angle")
  expect refusal("[0]", "[0, 90]", "[[1, -2]]").contains("must be from 0 to 1e12 candela")
  expect refusal("[0]", "[0, 181]", "[[1, 2]]").contains("must be from 0 to 180 degrees")
}

test "a table is accepted exactly when every direction is within 22.5 degrees of a plane" {
  // This is every choice of planes at multiples of 45 degrees, with or without one at 360.
  chosen = each(1..256)
  planes = [0, 45, 90, 135, 180, 225, 270, 315, 360].filter(c => {
    c == 0 or (chosen >> (c / 45 - 1)) & 1 == 1
  })

  is_whole = every c in 0..360 { planes.any(plane => not (23 <= (c - plane).abs() <= 337)) }
  reason = refusal("{planes}", "[0, 90]", "{planes.map(_ => [1, 2])}")
  if is_whole { expect reason == "" } else { expect reason.contains("must go right round") }
}

// As floats, 64.4 - 19.4 is a little over 45.
test "a step of exactly 45 is allowed wherever it starts, and a larger one isn't" (
  drawn: FirstStep,
) {
  first = each(Degrees(drawn), 19.4)
  var planes: List<Degrees> = [0]
  for step in 0..8 { planes.push(first + Degrees(45 * step)) }
  expect refusal_of_planes(planes) == ""

  planes[each(2..9)] += 0.000_000_000_001
  expect refusal_of_planes(planes).contains("must go right round")
}

test "the step from the last plane round to 360 has the same limit" {
  expect refusal_of_planes([0, 45, 90, 135, 180, 225, 270, 315]) == ""
  expect refusal_of_planes([0, 45, 90, 135, 180, 225, 270, 314.999_999_999_999])
    .contains("must go right round")
}

test "a C 360 row is accepted exactly when each entry is that of C 0" (entry: Candela) {
  var rows = List.filled(9, List.filled(3, 100.0))
  rows[each(0, 8)][each(0..3)] = each(F64(entry), 100.0, 100.000001)
  reason = refusal("[0, 45, 90, 135, 180, 225, 270, 315, 360]", "[0, 90, 180]", "{rows}")
  if rows[8] == rows[0] { expect reason == "" } else { expect reason.contains("the C 0 row") }
}

test "no table that's accepted gives C 0 and C 360 two intensities" (
  first: (Candela, Candela),
  other: (Candela, Candela),
  gamma: DownwardGamma,
) {
  count = each(8, 9)
  var rows = List.filled(count, [other.0, other.1])
  rows[0] = [first.0, first.1]
  rows[count - 1] = each(rows[0], rows[1])
  planes = List.filled_by(count, plane => 45 * plane)
  text = "\{\"c_angles\": {planes}, \"gamma_angles\": [0, 90], \"candela\": {rows}}"
  lamp = json.decode<IntensityTable>(text) catch _ { return }
  expect intensity(lamp, 360.0, gamma) == intensity(lamp, 0.0, gamma)
}

test "a mirrored table's angles must rise, and lie from 90 to 270" {
  expect refusal_of_planes([90, 135, 180, 225, 270], mirrored: true) == ""
  planes: List<Degrees> = each(
    [],
    [0],
    [89.999, 130, 170, 210, 250],
    [110, 150, 190, 230, 270.001],
    [90, 135, 180, 180, 225, 270],
    [270, 225, 180, 135, 90],
    [0, 45, 90, 135, 180, 225, 270, 315],
  )

  expect refusal_of_planes(planes, mirrored: true).contains("must rise, and lie from 90 to 270")
}

test "a mirrored table's rows and gamma angles are checked as a whole one's are" {
  half = "[110, 155, 200, 245, 270]"
  expect refusal(half, "[0, 85]", "{[[1, 2]; 5]}", mirrored: true).contains("must reach 90")
  expect refusal(half, "[0, 90]", "[]", mirrored: true).contains("one row for each C angle")
  expect refusal(half, "[0, 90]", "{[[1]; 5]}", mirrored: true).contains("one entry for each gamma")
}

test "a mirrored table may have steps of exactly 45, across the mirror too, and no larger" {
  var planes: List<Degrees> = [112.5, 157.5, 202.5, 247.5]
  expect refusal_of_planes(planes, mirrored: true) == ""

  planes[each(0..4)] += each(Degrees(0.000_000_000_001), Degrees(-0.000_000_000_001))
  expect refusal_of_planes(planes, mirrored: true).contains("from 112.5 or less to 247.5 or more")
}

test "a mirrored table is accepted exactly when it would be if it were copied out whole" {
  // This is every choice of planes at multiples of 22.5 degrees.
  chosen = each(1..512)
  planes = [0, 1, 2, 3, 4, 5, 6, 7, 8]
    .filter(step => (chosen >> step) & 1 == 1)
    .map(step => 90.0 + 22.5 * F64(step))

  whole = planes + planes.map(c => (180.0 - c).floor_mod(360.0))
  is_whole = every c in 0..360 {
    whole.any(plane => not (22.5 < (F64(c) - plane).abs() < 337.5))
  }

  reason = refusal("{planes}", "[0, 90]", "{planes.map(_ => [1, 2])}", mirrored: true)
  if is_whole {
    expect reason == ""
  } else {
    expect reason.contains(if planes.size == 1 { "more than one" } else { "steps of at most 45" })
  }
}

test "README.md's half table is accepted, and is mirrored" {
  page = readme.utf8() else panic("README.md is text")
  rest = page.split_text("```json\n").get(1) else panic("README.md shows a table")
  lantern = json.decode_strict<IntensityTable>(rest.cut_text("```").0)
  expect intensity(lantern, 45.0, 65.0) == 3310.0
}

type Entry = Decimal(3)
type Thousandths = Int where 1 <= it <= 100_000_000_000

// The entries are exact here, as they are for the user. As floats, 0.4 - 0.3 is a little over 0.1.
test "entries at gamma 0 may differ by a tenth of the largest anywhere, and no more" (
  tenth: Thousandths,
  start: Thousandths,
  mirrored: Bool,
  places: [u8; 3],
) {
  planes: List<Int> = if mirrored {
    [90, 135, 180, 225, 270]
  } else {
    [0, 45, 90, 135, 180, 225, 270, 315]
  }

  [dimmest, step, peak] = places.map(place => Int(place)) else panic("there are three")
  (low, excess) = (start % (9 * tenth), each(0, 1))

  // The other rows are halfway between the two, and the largest entry may be one that points up.
  var rows = List.filled(planes.size, [Entry.units(low + tenth / 2), Entry(0), Entry(0)])
  rows[dimmest % planes.size][0] = Entry.units(low)
  rows[(dimmest + 1 + step % (planes.size - 1)) % planes.size][0] =
    Entry.units(low + tenth + excess)
  rows[peak % planes.size][each(1, 2)] = Entry.units(10 * tenth)

  reason = refusal("{planes}", "[0, 90, 180]", "{rows}", mirrored)
  if excess == 0 { expect reason == "" } else { expect reason.contains("entries at gamma 0") }
}

test "no table that's accepted has much more light straight down at one C than at another" (
  entries: [[Candela; 2]; 8],
  c: CAngle,
  other: CAngle,
) {
  planes = List.filled_by(8, plane => 45 * plane)
  text = "\{\"c_angles\": {planes}, \"gamma_angles\": [0, 90], \"candela\": {entries}}"
  lamp = json.decode<IntensityTable>(text) catch _ { return }
  difference = intensity(lamp, c, 0.0) - intensity(lamp, other, 0.0)
  expect entries.any(row => row.any(entry => difference <= 0.100_000_000_000_01 * entry))
}
