#!/bin/sh
# Runs the most designs, and then the most luminaires in rows, through the built program.
set -eu

# Writes a layout with one staggered row, given its spacing and its tilt. It studies $length metres.
write_layout() {
  cat > lane.json <<JSON
{
  "road": {"carriageway_width": 3.5, "lane_widths": [3.5], "length": $length},
  "class": {
    "name": "Lane", "max_spacing": 3, "average": 0, "minimum": 5,
    "overall_uniformity": 0, "lengthwise_uniformity": 0
  },
  "maintenance_factor": 0.8,
  "pole_spacing": $1,
  "pole_rows": [{"type": "globe", "y": 0, "height": 3.5, "tilt": $2, "staggered": true}],
  "types": {"globe": {"c_angles": [0], "gamma_angles": [0, 90], "candela": [[1000, 1000]]}}
}
JSON
}

# Searches, and expects the same report and image from the chosen design when it's run alone.
expect_same_alone() {
  write_layout 20 1
  "$PROGRAM" lane.json -o searched.ppm "$@" > searched
  choice=$(sed -n 's/^Chosen: spacing \(.*\) m, tilt \(.*\)$/\1 \2/p' searched)
  write_layout $choice
  "$PROGRAM" lane.json -o alone.ppm > alone
  sed '1,/^$/d' searched | cmp - alone
  cmp searched.ppm alone.ppm
}

length=60
expect_same_alone --spacings 10:59.99:0.01 --tilts 5,-5
grep -q '^Tilt 5: met at 10 to ' searched

length=30
expect_same_alone --spacings 10:10:1 --tilts "$(seq -s , -4999 5000 | sed 's/[0-9][0-9]*/&e-3/g')"
test "$(grep -c '^Tilt .*: met at 10 m$' searched)" = 10000
grep -qx 'Chosen: spacing 10 m, tilt 0e-3' searched

expect_same_alone --spacings 0.001:0.001:1 --tilts 0,5
grep -qx 'Luminaires in rows: 100000, spaced 0.001 m' alone
