# A helper for the scripts in this folder, which read it with `.`. It isn't a test itself.

# Writes lane.json, a layout with one lane and one type of lamp. Each argument replaces one of the
# defaults below, as in `write_lane length=216 max_spacing=1.5`.
write_lane() (
  width=3 length=10 max_spacing=3 average=0 minimum=0 uniformity=0 candela=1000
  lights='"luminaires": [{"type": "globe", "x": 0.5, "y": 1.5, "height": 10}]'
  for setting in "$@"; do export "$setting"; done

  cat > lane.json <<JSON
{
  "road": {"carriageway_width": $width, "lane_widths": [$width], "length": $length},
  "class": {
    "name": "Lane", "max_spacing": $max_spacing, "average": $average, "minimum": $minimum,
    "overall_uniformity": $uniformity, "lengthwise_uniformity": $uniformity
  },
  "maintenance_factor": 0.8,
  $lights,
  "types": {
    "globe": {"c_angles": [0], "gamma_angles": [0, 90], "candela": [[$candela, $candela]]}
  }
}
JSON
)
