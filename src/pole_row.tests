import ./road { Metres }

fn row_of(height: Length, staggered: Bool = false) -> PoleRow {
  PoleRow { type_name: "", y: 0.0, height, staggered }
}

test "poles stand at each multiple of the spacing, or halfway between if they're staggered" {
  expect row_of(7).positions(48, 72) == [-48.0, 0.0, 48.0, 96.0]
  expect row_of(7, staggered: true).positions(48, 72) == [-24.0, 24.0, 72.0, 120.0]
}

test "a pole that's exactly ten heights beyond an end counts, and one a little further doesn't" {
  expect row_of(0.03).positions(0.1, 0.1) == [-0.3, -0.2, -0.1, 0.0, 0.1, 0.2, 0.3, 0.4]
  expect row_of(7).positions(70, 70) == [-70.0, 0.0, 70.0, 140.0]
  expect row_of(7).positions(70.001, 70.001) == [0.0, 70.001]
  expect row_of(7, staggered: true).positions(140, 140) == [-70.0, 70.0, 210.0]
  expect row_of(7, staggered: true).positions(140.001, 140.001) == [70.0005]
}

test "a staggered row may have no pole in reach" {
  expect row_of(7, staggered: true).positions(1000, 10).is_empty()
}

test "the longest row is counted exactly" {
  expect row_of(1_000_000).luminaire_count(0.001, 1_000_000) == 21_000_000_001
}

type FewMillimetres = Int where 1 <= it <= 300  // small, so that the walk below is short

// The model walks along the road half a millimetre at a time.
test "any row has the poles that a walk along the road finds" (
  height: FewMillimetres,
  spacing: FewMillimetres,
  length: FewMillimetres,
  staggered: Bool,
) {
  var expected = List<F64>()
  for halves in -20 * height..=2 * length + 20 * height {
    past_multiple = halves.floor_mod(2 * spacing)
    if past_multiple == if staggered { spacing } else { 0 } { expected.push(F64(halves) / 2000.0) }
  }

  row = row_of(Metres.units(height), staggered)
  expect row.positions(Metres.units(spacing), Metres.units(length)) == expected
}
