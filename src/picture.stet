// The whole image: the map with the legend below it, as a binary PPM.
import io
import ./bands { Colour }
import ./heat_map { HeatMap }
import ./legend { Legend }

// The space around the map and the legend, in pixels.
const margin = 16

// With no legend, the picture is the map and nothing else.
pub data Picture { map: HeatMap, legend: Legend? }

fn Picture.width(self) -> Int {
  if @legend is none { @map.width() } else { max(@map.width(), legend.width) + 2 * margin }
}

fn Picture.height(self) -> Int {
  if @legend is none { @map.height() } else { @map.height() + legend.height + 3 * margin }
}

fn Picture.pixel(self, x: Int, y: Int) -> Colour {
  some(key) = @legend else return @map.pixel(x, y)
  (right, down) = (x - margin, y - margin)
  if 0 <= right < @map.width() and 0 <= down < @map.height() { return @map.pixel(right, down) }

  legend_down = down - @map.height() - margin
  if 0 <= right < legend.width and 0 <= legend_down < legend.height {
    return key.pixel(right, legend_down)
  }

  legend.background
}

pub proof fn without_a_legend_it_is_the_map(picture: Picture, x: Int, y: Int) {
  require picture.legend is none
  require 0 <= x < picture.map.width(), 0 <= y < picture.map.height()

  claim picture.width() == picture.map.width() and picture.height() == picture.map.height()
  claim picture.pixel(x, y) == picture.map.pixel(x, y)
}

// No pixel of the map is cut off, or covered by the legend.
pub proof fn with_a_legend_the_map_is_whole(picture: Picture, x: Int, y: Int) {
  require picture.legend is not none
  require 0 <= x - margin < picture.map.width(), 0 <= y - margin < picture.map.height()

  claim x < picture.width() and y < picture.height()
  claim picture.pixel(x, y) == picture.map.pixel(x - margin, y - margin)
}

// Each pixel is passed on as it's worked out, so a large scale takes no more memory.
pub fn Picture.write_ppm(self, add: fn([u8]) fails io.Error) {
  add("P6\n{@width()} {@height()}\n255\n")
  for y in 0..@height() {
    for x in 0..@width() { add(@pixel(x, y)) }
  }
}
