// The legend: a bar with a swatch for each band, and under it the lux at which each one starts.
import shading { srgb }
import ./bands { Colour, colour_of, steps, to_colour }
import ./font

// No band has this colour, so the map's edge always shows.
pub const background = to_colour(srgb(0x3a4048))
const ink = to_colour(srgb(0xe8eaed))

// These are in pixels.
const dot_size = 2
const swatch_width = 36
const bar_left = 4  // This leaves room for the first label, which is centred on the bar's end.
const bar_height = 18
const tick_height = 4
const label_top = bar_height + tick_height + 2
const bar_right = bar_left + steps.size * swatch_width
pub const width = bar_right + 6
pub const height = label_top + font.height * dot_size

pub type Legend { pixels: List<Colour> }

pub fn Legend.new() -> Legend {
  var legend = Legend { pixels: List.filled(width * height, background) }
  for band, step in steps {
    left = bar_left + band * swatch_width
    legend.fill(left, 0, swatch_width, bar_height, colour_of(band))
    legend.fill(left, bar_height, 1, tick_height, ink)
    legend.write_label("{step}", centre: left)
  }

  legend.write_label("lx", centre: bar_right)
  legend
}

pub fn Legend.pixel(self, x: Int, y: Int) -> Colour {
  require 0 <= x < width, 0 <= y < height

  @pixels[y * width + x]
}

fn Legend.fill(edit self, left: Int, top: Int, across: Int, down: Int, colour: Colour) {
  require 0 <= left, left + across <= width

  for y in top..top + down {
    for x in left..left + across { @pixels[y * width + x] = colour }
  }
}

fn Legend.write_label(edit self, label: Str, centre: Int) {
  for row in 0..font.height {
    dots = font.dots(label, row)
    left = centre - dots.size * dot_size / 2
    for column, dot in dots.bytes {
      if dot != '#' { continue }
      @fill(left + column * dot_size, label_top + row * dot_size, dot_size, dot_size, ink)
    }
  }
}
