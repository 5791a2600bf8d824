fn two_lanes() -> Grid {
  Grid { rows: [[2.0, 30.0], [8.0, 10.0], [5.0, 5.0], [4.0, 20.0], [12.0, 6.0], [9.0, 9.0]] }
}

fn exactly_met() -> LightingClass {
  LightingClass {
    name: "",
    max_spacing: 3,
    average: 10.0,
    minimum: 2.0,
    overall_uniformity: 0.2,
    lengthwise_uniformity: 0.5,
  }
}

test "the figures of a small grid, worked by hand" {
  expect Figures.of(two_lanes())
    == Figures { average: 10.0, minimum: 2.0, overall_uniformity: 0.2, lengthwise_uniformity: 0.5 }
}

test "lengthwise uniformity is that of the worst lane, whichever it is" {
  var grid = two_lanes()
  grid.rows[each(1, 4)] = [16.0, 4.0]
  expect Figures.of(grid).lengthwise_uniformity == 0.25
}

test "an unlit road has no uniformity" {
  expect Figures.of(Grid { rows: [[0.0], [0.0], [0.0]] })
    == Figures { average: 0.0, minimum: 0.0, overall_uniformity: 0.0, lengthwise_uniformity: 0.0 }
}

test "an unlit lane isn't hidden by a lit one" {
  var grid = two_lanes()
  grid.rows[1] = [0.0, 0.0]
  expect Figures.of(grid).lengthwise_uniformity == 0.0
}

test "a figure that equals its target meets it" {
  expect Figures.of(two_lanes()).meets(exactly_met())
}

test "one target that's just missed fails the class" (missed: Measure) {
  var class = exactly_met()
  match missed {
    :average => class.average = 10.000001
    :minimum => class.minimum = 2.000001
    :overall_uniformity => class.overall_uniformity = 0.200001
    :lengthwise_uniformity => class.lengthwise_uniformity = 0.500001
  }

  figures = Figures.of(two_lanes())
  expect not figures.meets(class)
  for comparison in figures.compare(class) {
    expect comparison.is_met() == (comparison.measure != missed)
  }
}
