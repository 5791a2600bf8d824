#!/bin/sh
# Runs jobs through the built program that are over the limits, and then the largest that isn't.
set -eu
. "$(dirname "$0")/lane.sh"

# If a job isn't refused, this stops it from filling the disk.
ulimit -f 2000

# Runs it at a scale, and expects a refusal that has this number.
expect_refusal() {
  echo "--scale $1 should be refused with $2"
  echo older > lane.ppm
  code=0
  timeout 20 "$PROGRAM" lane.json -o lane.ppm --scale "$1" > report 2> err || code=$?
  cat err
  test "$code" = 2
  grep -qw "$2" err
  test ! -s report
  test "$(cat lane.ppm)" = older
}

write_lane width=3.5 length=216 max_spacing=1.5
expect_refusal 3200 760

write_lane width=3.5 length=1000000 max_spacing=0.3
expect_refusal 1 10000002

write_lane width=3.5 length=1000000 max_spacing=0.001
expect_refusal 1 3000000000

# This has 9,999,999 points and 249,999,975 pixels, so the legend and the margin take it over the
# limit for a map. They don't count.
write_lane width=3.5 length=999999.9 max_spacing=0.3
expect_refusal 6 5
"$PROGRAM" lane.json -o /dev/null --scale 5 > report
grep -qx 'Grid: 3333333 points along the road, 0.300 m apart, by 3 across' report
