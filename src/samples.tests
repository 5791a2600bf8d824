// Samples that the tests of several modules share.

// One lamp of 1,000 candela in every direction, 10 m above the first point in the middle of a lane.
pub const one_lamp = """
  \{
    "road": \{"carriageway_width": 3, "lane_widths": [3], "length": 10},
    "class": \{
      "name": "Lane", "max_spacing": 3, "average": 5, "minimum": 3,
      "overall_uniformity": 0.4, "lengthwise_uniformity": 0.4
    },
    "maintenance_factor": 0.8,
    "luminaires": [\{"type": "globe", "x": 0.5, "y": 1.5, "height": 10, "tilt": 0}],
    "types": \{"globe": \{"c_angles": [0], "gamma_angles": [0, 90], "candela": [[1000, 1000]]}}
  }
  """
