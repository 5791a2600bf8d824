#!/bin/sh
# Runs the most designs, and then the most luminaires in rows, through the built program.
set -eu
. "$(dirname "$0")/lane.sh"

# Writes a lane with one staggered row, given the length to study, the row's spacing and its tilt.
write_lane_with_row() {
  row=$(printf '{"type": "globe", "y": 0, "height": 3.5, "tilt": %s, "staggered": true}' "$3")
  write_lane width=3.5 length="$1" minimum=5 lights="\"pole_spacing\": $2, \"pole_rows\": [$row]"
}

# Searches a study of this length with the options that follow it, and expects the same report and
# image from the chosen design when it's run alone.
expect_same_alone() {
  study=$1
  shift
  write_lane_with_row "$study" 20 1
  "$PROGRAM" lane.json -o searched.ppm "$@" > searched
  choice=$(sed -n 's/^Chosen: spacing \(.*\) m, tilt \(.*\)$/\1 \2/p' searched)
  write_lane_with_row "$study" $choice
  "$PROGRAM" lane.json -o alone.ppm > alone
  sed '1,/^$/d' searched | cmp - alone
  cmp searched.ppm alone.ppm
}

expect_same_alone 60 --spacings 10:59.99:0.01 --tilts 5,-5
grep -q '^Tilt 5: met at 10 to ' searched

tilts=$(seq -s , -4999 5000 | sed 's/[0-9][0-9]*/&e-3/g')
expect_same_alone 30 --spacings 10:10:1 --tilts "$tilts"
test "$(grep -c '^Tilt .*: met at 10 m$' searched)" = 10000
grep -qx 'Chosen: spacing 10 m, tilt 0e-3' searched

expect_same_alone 30 --spacings 0.001:0.001:1 --tilts 0,5
grep -qx 'Luminaires in rows: 100000, spaced 0.001 m' alone
