{
  "road": {"carriageway_width": 10.5, "lane_widths": [3.5, 3.5, 3.5]},
  "class": {
    "name": "High street",
    "max_spacing": 1.5,
    "average": 10,
    "minimum": 3,
    "overall_uniformity": 0.4,
    "lengthwise_uniformity": 0.3
  },
  "maintenance_factor": 0.8,
  "pole_spacing": 48,
  "pole_rows": [
    {"type": "street", "y": -0.5, "height": 7, "tilt": 5},
    {"type": "street", "y": 11, "height": 7, "tilt": 5, "rotation": 180, "staggered": true}
  ],
  "types": {
    "street": {
      "mirrored": true,
      "c_angles": [90, 120, 150, 180, 210, 240, 270],
      "gamma_angles": [0, 15, 30, 45, 55, 65, 72, 80, 90],
      "candela": [
        [1900, 2150, 2400, 2420, 1980, 1510, 1050, 270, 0],
        [1900, 2110, 2360, 2510, 2330, 2160, 1650, 420, 0],
        [1900, 1980, 2230, 2830, 3600, 4460, 3800, 970, 0],
        [1900, 2010, 2260, 2750, 3280, 3880, 3260, 830, 0],
        [1900, 1600, 1230, 920, 800, 760, 590, 150, 0],
        [1900, 1550, 1110, 680, 420, 230, 130, 30, 0],
        [1900, 1550, 1100, 660, 390, 200, 100, 20, 0]
      ]
    }
  }
}
