import ./samples { legend_steps }

test "the bar has every band's colour, in order" {
  legend = Legend.new()
  var seen = List.filled_by(width, x => legend.pixel(x, 0))
  seen.dedup()
  expect seen == [background] + List.filled_by(steps.size, band => colour_of(band)) + [background]
}

test "no band can be mistaken for the background" {
  expect colour_of(each(0..steps.size)) != background
}

// The labels as they should look. They're drawn here by hand, so that a slip in the font shows.
const low_labels = """
  ### | ###   ### |  #  | ### | ### | ### | ###   ### |  #  ### |  #  ###
  # # | # #   #   | ##  |   # |   # | #   |   #   #   | ##  # # | ##  #
  # # | # #   ### |  #  | ### | ### | ### |  #    ### |  #  # # |  #  ###
  # # | # #     # |  #  | #   |   # |   # |  #      # |  #  # # |  #    #
  ### | ### # ### | ### | ### | ### | ### |  #  # ### | ### ### | ### ###
  """

const high_labels = """
  ### ### | ### ### | ### ### | # # ### | ### ### | ### ### |  #  ### ### | #
    # # # |   # #   |   # # # | # # # # | #   # # |   # #   | ##  # # # # | #
  ### # # | ### ### | ### # # | ### # # | ### # # |  #  ### |  #  # # # # | # # #
  #   # # | #     # |   # # # |   # # # |   # # # |  #    # |  #  # # # # | #  #
  ### ### | ### ### | ### ### |   # ### | ### ### |  #  ### | ### ### ### | # # #
  """

fn drawn_labels(row: Int) -> List<Text> {
  [low_labels, high_labels].flat_map(block => {
    lines = block.lines()
    lines[row].pad_end(lines[font.height - 1].size).split_text(" | ").map(dots => Text(dots))
  })
}

// Returns x where the colour for each label's lux starts, and last where the bar ends.
fn Legend.band_edges(self) -> List<Int> {
  bar = List.filled_by(width, x => @pixel(x, 0))
  starts = legend_steps.map(lux => {
    Int(bar.find(colour_of(bands.band_of(lux))) else panic("it's in the bar"))
  })

  starts + [(bar.find_last_where(colour => colour != background) else panic("there's a bar")) + 1]
}

test "every label reads as the lux at which its band starts, with no stray dots" {
  legend = Legend.new()
  edges = legend.band_edges()
  y = each(label_top..height)
  labels = drawn_labels((y - label_top) / dot_size)
  expect labels.size == edges.size

  var expected = List.filled(width, background)
  for index, dots in labels {
    across = dots.size * dot_size
    for x in 0..across {
      if dots[x / dot_size] == '#' { expected[edges[index] - across / 2 + x] = ink }
    }
  }

  expect List.filled_by(width, x => legend.pixel(x, y)) == expected
}

test "the swatches are solid, and a tick marks where each starts" {
  legend = Legend.new()
  starts = legend.band_edges()[..steps.size]
  for x in 0..width {
    for y in 0..bar_height { expect legend.pixel(x, y) == legend.pixel(x, 0) }
    expect legend.pixel(x, bar_height) == if starts.has(x) { ink } else { background }
  }
}

test "the labels stand out from the background" {
  expect [0, 1, 2].all(channel => Int(ink[channel]) - Int(background[channel]) >= 128)
}
