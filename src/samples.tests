// Samples that the tests of several modules share.
import ./luminaire { Lux }

// One lamp of 1,000 candela in every direction, 10 m above the first point in the middle of a lane.
pub const one_lamp = """
  \{
    "road": \{"carriageway_width": 3, "lane_widths": [3], "length": 10},
    "class": \{
      "name": "Lane", "max_spacing": 3, "average": 5, "minimum": 3,
      "overall_uniformity": 0.4, "lengthwise_uniformity": 0.4
    },
    "maintenance_factor": 0.8,
    "luminaires": [\{"type": "globe", "x": 0.5, "y": 1.5, "height": 10, "tilt": 0}],
    "types": \{"globe": \{"c_angles": [0], "gamma_angles": [0, 90], "candela": [[1000, 1000]]}}
  }
  """

// The lux that a reader sees under the legend's swatches.
pub const legend_steps: [Lux] = [
  0.0, 0.5, 1.0, 2.0, 3.0, 5.0, 7.5, 10.0, 15.0, 20.0, 25.0, 30.0, 40.0, 50.0, 75.0, 100.0,
]
