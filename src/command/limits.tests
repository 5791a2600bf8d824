// The limits on a job's size, as the real main applies them.
import json
import server/scenarios
import ../layout_file
import ../luminaire { Luminaire }
import ../main { with_tool }
import ../road { Length, Road }
import ../samples { high_street, high_street_half, high_street_rows }
import ./helpers { refusal }

fn thousand_kilometres(max_spacing: Length) -> Text {
  var street = layout_file.decode(high_street)
  street.road = Road { carriageway_width: 3.5, lane_widths: [3.5], length: 1_000_000 }
  street.class.max_spacing = max_spacing
  json.encode(street)
}

test "a search that's too large is refused" with scenarios {
  with_tool(() => {
    expect refusal(high_street_rows, "--spacings 20:70:0.01 --tilts 0,5")
      == "aiming: the search would have 10002 designs, and the limit is 10000\n"
    expect refusal(high_street_rows, "--spacings 30:90:30 --scale 700")
      == "aiming: the map would have over 250000000 pixels: the largest --scale that fits is 680\n"
  })
}

test "a grid that's too large is refused with its number of points, at any scale" with scenarios {
  option = each("--scale 1", "", "--scale 99999999999999999999999")
  with_tool(() => {
    expect refusal(thousand_kilometres(max_spacing: 0.3), option)
      == "aiming: the grid would have 10000002 points, and the limit is 10000000\n"
  })
}

test "a map that's too large is refused, with the largest scale that fits" with scenarios {
  scale = each("761", "3200", "1000000001", "9223372036854775808", "9".repeat(5000))
  with_tool(() => {
    expect refusal(high_street, "--scale {scale} {each("", "--no-legend")}")
      == "aiming: the map would have over 250000000 pixels: the largest --scale that fits is 760\n"
  })
}

test "the default scale is refused too, and never lowered" with scenarios {
  with_tool(() => {
    expect refusal(thousand_kilometres(max_spacing: 12)).ends_with("--scale that fits is 31\n")
  })
}

test "rows with too many luminaires are refused with their number" with scenarios {
  (source, spacing, count) =
    each((high_street_rows, Length(0.001), 424_001), (high_street_half, Length(0.004), 106_001))
  var street = layout_file.decode(source)
  street.road.length = 72
  street.pole_spacing = spacing
  with_tool(() => {
    expect refusal(json.encode(street))
      == "aiming: the rows would have {count} luminaires, and the limit is 100000\n"
  })
}

test "a short study is refused before the limits on size" with scenarios {
  var street = layout_file.decode(high_street_rows)
  street.road.length = 72
  options = each("0.001:1000000:0.001", "1000000:1000000:1 --scale 9999")
  with_tool(() => {
    expect refusal(json.encode(street), "--spacings {options}")
      .contains("road.length of at least 1000000 m,")
  })
}

test "one listed luminaire is enough, and is refused before the limits on size" with scenarios {
  var street = layout_file.decode(high_street_half)
  street.luminaires = [Luminaire { type_name: "street", x: 14.0, y: 5.25, height: 7 }]
  options = each("48:48:1", "0.001:1000000:0.001", "30:60:1 --scale 9999")
  with_tool(() => {
    expect refusal(json.encode(street), "--spacings {options}").contains("don't repeat")
  })
}
