#!/bin/sh
# Saves a map at a scale of 1,001, and compares the corners of each square with the map at scale 1.
set -eu
. "$(dirname "$0")/lane.sh"

write_lane width=6 length=20 candela=2500 \
  lights='"luminaires": [{"type": "globe", "x": 0, "y": 0, "height": 4}]'

"$PROGRAM" lane.json --out small.ppm --scale 1 --no-legend > report
"$PROGRAM" lane.json --out large.ppm --scale 1001 --no-legend > report

printf 'P6\n10 3\n255\n' > small_header
printf 'P6\n10010 3003\n255\n' > large_header
head -n 3 small.ppm | cmp - small_header
head -n 3 large.ppm | cmp - large_header
small_start=$(wc -c < small_header)
large_start=$(wc -c < large_header)
test "$(wc -c < large.ppm)" -eq $((large_start + 10010 * 3003 * 3))

# Prints the three bytes at a position in a file.
colour_at() {
  od -A n -t u1 -j "$2" -N 3 "$1"
}

for y in 0 1000 1001 2001 2002 3002; do
  for column in $(seq 0 9); do
    expected=$(colour_at small.ppm $((small_start + (y / 1001 * 10 + column) * 3)))
    for x in $((column * 1001)) $((column * 1001 + 1000)); do
      actual=$(colour_at large.ppm $((large_start + (y * 10010 + x) * 3)))
      test "$actual" = "$expected" || { echo "at $x, $y: expected $expected, got $actual"; exit 1; }
    done
  done
done
