// The steps of the legend, and the colour of each band of illuminance.
import shading { Rgb, srgb }
import ./allowance { reaches }
import ./luminaire { Lux }

// The illuminance at which each band starts. These are the same for every road, so that two images
// can be compared.
pub const steps: [F64] = [
  0.0, 0.5, 1.0, 2.0, 3.0, 5.0, 7.5, 10.0, 15.0, 20.0, 25.0, 30.0, 40.0, 50.0, 75.0, 100.0,
]

pub type Band = Int where 0 <= it < steps.size

pub fn band_of(lux: Lux) -> Band {
  claim reaches(lux, steps[result])
  claim result == steps.size - 1 or not reaches(lux, steps[result + 1])

  steps.partition_point(step => reaches(lux, step)) - 1
}

pub proof fn more_light_never_gets_a_lower_band(dimmer: Lux, brighter: Lux) {
  require dimmer <= brighter

  claim band_of(dimmer) <= band_of(brighter)
}

// Red, green and blue, as sRGB bytes.
pub type Colour = [u8; 3]

pub fn to_colour(light: Rgb) -> Colour {
  [red, green, blue, _] = light.opaque().to_packed().le_bytes()
  [red, green, blue]
}

// Each is lighter than the last, so the order survives a grey print and colour blindness.
const ramp_stops: [Rgb] = [
  srgb(0x000004),
  srgb(0x1c1c86),
  srgb(0x7a22a8),
  srgb(0xdc3c50),
  srgb(0xfa9620),
  srgb(0xfae63c),
  srgb(0xffffff),
]

fn ramp(band: Band) -> Rgb {
  // The band is `part / parts` of the way from one stop to the next.
  parts = steps.size - 1
  position = band * (ramp_stops.size - 1)
  (stop, part) = (position / parts, position % parts)
  if part == 0 { return ramp_stops[stop] }
  ramp_stops[stop].mix(ramp_stops[stop + 1], F32(part) / F32(parts))
}

const colours: List<Colour> = List.filled_by(steps.size, band => to_colour(ramp(band)))

pub fn colour_of(band: Band) -> Colour { colours[band] }
