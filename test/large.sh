#!/bin/sh
# Runs a long motorway through the built program: 10 km of six lanes, with 500 luminaires.
set -eu

luminaires=$(
  for x in $(seq 0 40 9960); do
    printf '{"type": "globe", "x": %s, "y": 0, "height": 12, "tilt": 10},' "$x"
    printf '{"type": "globe", "x": %s, "y": 21, "height": 12, "tilt": 10, "rotation": 180},' "$x"
  done
)

cat > motorway.json <<JSON
{
  "road": {"carriageway_width": 21, "lane_widths": [3.5, 3.5, 3.5, 3.5, 3.5, 3.5], "length": 10000},
  "class": {
    "name": "Motorway", "max_spacing": 3, "average": 20, "minimum": 0,
    "overall_uniformity": 0.4, "lengthwise_uniformity": 0
  },
  "maintenance_factor": 0.8,
  "luminaires": [${luminaires%,}],
  "types": {"globe": {"c_angles": [0], "gamma_angles": [0, 90], "candela": [[9000, 9000]]}}
}
JSON

# The last 40 m has no luminaire at its end, so the class is missed.
code=0
"$PROGRAM" motorway.json --out motorway.ppm --scale 8 --no-legend > report || code=$?
test "$code" = 1
grep -qx 'Grid: 3334 points along the road, 2.999 m apart, by 18 across' report
grep -q '^Average illuminance .* lx  met$' report
grep -q '^Overall uniformity .* NOT MET$' report

printf 'P6\n26672 144\n255\n' > header
head -n 3 motorway.ppm | cmp - header
test "$(wc -c < motorway.ppm)" -eq $(($(wc -c < header) + 26672 * 144 * 3))
