// The whole image, as a binary PPM.
import io
import ./heat_map { HeatMap }

// Each pixel is passed on as it's worked out, so a large scale takes no more memory.
pub fn write_ppm(map: HeatMap, add: fn([u8]) fails io.Error) {
  add("P6\n{map.width()} {map.height()}\n255\n")
  for y in 0..map.height() {
    for x in 0..map.width() { add(map.pixel(x, y)) }
  }
}
