// Samples that the tests of several modules share.
import ./layout_file
import ./luminaire { Lux }
import ./search { Search }
import ./trials { Spacings, Tilts }

// One lamp of 1,000 candela in every direction, 10 m above the first point in the middle of a lane.
pub const one_lamp = """
  \{
    "road": \{"carriageway_width": 3, "lane_widths": [3], "length": 10},
    "class": \{
      "name": "Lane", "max_spacing": 3, "average": 5, "minimum": 3,
      "overall_uniformity": 0.4, "lengthwise_uniformity": 0.4
    },
    "maintenance_factor": 0.8,
    "luminaires": [\{"type": "globe", "x": 0.5, "y": 1.5, "height": 10, "tilt": 0}],
    "types": \{"globe": \{"c_angles": [0], "gamma_angles": [0, 90], "candela": [[1000, 1000]]}}
  }
  """

// The darkest point is 12 m from the luminaire, and has 0.6 * 1800 * 8 / 12^3 = 5 lx exactly.
pub const exact_tie = """
  \{
    "road": \{"carriageway_width": 3, "lane_widths": [3], "length": 10},
    "class": \{
      "name": "Check", "max_spacing": 1, "average": 0, "minimum": 5,
      "overall_uniformity": 0, "lengthwise_uniformity": 0
    },
    "maintenance_factor": 0.6,
    "luminaires": [\{"type": "even", "x": 1.5, "y": -1.5, "height": 8}],
    "types": \{"even": \{"c_angles": [0], "gamma_angles": [0, 90], "candela": [[1800, 1800]]}}
  }
  """

// One street, with its luminaires listed, in two rows, and in rows with half a table. The last two
// have no length, and so study one pole spacing.
pub const high_street: [u8] = embed "../examples/high-street.json"
pub const high_street_rows: [u8] = embed "../examples/high-street-rows.json"
pub const high_street_half: [u8] = embed "../examples/high-street-half.json"

// Returns a search of the street in rows. An option that's "" is left out.
pub fn search_of(spacings: Str, tilts: Str) -> Search {
  street = layout_file.parse(high_street_rows)
  Search.of(street, Spacings.read(spacings), Tilts.read(tilts)) else panic("it has rows")
}

// The lux that a reader sees under the legend's swatches.
pub const legend_steps: [Lux] = [
  0.0, 0.5, 1.0, 2.0, 3.0, 5.0, 7.5, 10.0, 15.0, 20.0, 25.0, 30.0, 40.0, 50.0, 75.0, 100.0,
]

pub const readme: [u8] = embed "../README.md"
