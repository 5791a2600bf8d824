// The limits on a job's size, which stop a slip from using up the memory or the disk.
import ./heat_map { Scale }
import ./layout { Layout }
import ./search { Search }

const max_designs = 10_000
const max_points = 10_000_000
const max_map_pixels = 250_000_000
const max_luminaires_in_rows = 100_000

// A scale as it's typed, which may have any number of digits. One that's too large for a Size is
// read as the largest Size, so that it gets the same refusal as any other that doesn't fit.
pub data AskedScale { pixels: Size } where pixels >= 1

pub AskedScale is Shown {
  fn text(self) -> Text { "{@pixels}" }
}

pub AskedScale is FromText {
  misfit = "has to be an integer of 1 or more"

  fn read(text: Str) -> AskedScale? {
    pixels = try text.trim_prefix("+").bytes.parse_size_clamped()
    if pixels >= 1 { AskedScale { pixels } } else { none }
  }
}

pub type TooLarge =
  | search(designs: Int)
  | grid(points: Int)
  | map(largest_scale: Int)
  | rows(luminaires: Int)

pub TooLarge is Shown {
  fn text(self) -> LogLine {
    match self {
      :search(designs) => "the search would have {designs} designs, and the limit is {max_designs}"
      :grid(points) => "the grid would have {points} points, and the limit is {max_points}"
      :map(scale) =>
        "the map would have over {max_map_pixels} pixels: the largest --scale that fits is {scale}"
      :rows(count) =>
        "the rows would have {count} luminaires, and the limit is {max_luminaires_in_rows}"
    }
  }
}

spec fn has_room(points: Int, scale: Int) -> Bool {
  points <= 10_000_000 and points * scale * scale <= 250_000_000
}

// Returns the scale that was asked for, if the job is within the limits.
pub fn check(layout: Layout, asked: AskedScale) -> Scale {
  spec wanted = 3 * layout.road.lane_widths.size * layout.column_count()
  claim succeeds == (has_room(wanted, asked.pixels) and layout.luminaires_in_rows() <= 100_000)
  claim if succeeds { result == asked.pixels }

  // A refusal is for the first limit that's passed, and gives the count or the largest scale that
  // fits.
  claim (fails :grid(_)) == (wanted > 10_000_000)
  claim if fails :grid(count) { count == wanted }
  claim if fails :map(largest) {
    1 <= largest < asked.pixels
      and wanted * largest * largest <= 250_000_000 < wanted * (largest + 1) * (largest + 1)
  }

  claim if fails :rows(count) {
    has_room(wanted, asked.pixels) and count == layout.luminaires_in_rows()
  }

  check_counts(layout.point_count(), layout.luminaires_in_rows(), asked)
}

// The same for every design of a search. The design with the most points needn't be the one with
// the most luminaires.
pub fn check_search(layout: Layout, search: Search, asked: AskedScale) -> Scale {
  spec wanted = search.spacings.count() * search.tilts.size
  claim (fails :search(_)) == (wanted > 10_000)
  claim if fails :search(count) { count == wanted }
  claim if succeeds { result == asked.pixels }
  claim if succeeds or fails :rows(_) {
    every design in search.designs() {
      has_room(design.written_into(layout).point_count(), asked.pixels)
    }
  }

  claim if succeeds {
    every design in search.designs() { design.written_into(layout).luminaires_in_rows() <= 100_000 }
  }

  // A refusal gives the largest count, or the largest scale that fits every design.
  claim if fails :grid(count) {
    count > 10_000_000
      and (every design in search.designs() { design.written_into(layout).point_count() <= count })
      and any design in search.designs() { design.written_into(layout).point_count() == count }
  }

  claim if fails :map(largest) {
    1 <= largest < asked.pixels
      and (every design in search.designs() {
        has_room(design.written_into(layout).point_count(), largest)
      })
      and any design in search.designs() {
        not has_room(design.written_into(layout).point_count(), largest + 1)
      }
  }

  claim if fails :rows(count) {
    count > 100_000
      and (every design in search.designs() {
        design.written_into(layout).luminaires_in_rows() <= count
      })
      and any design in search.designs() {
        design.written_into(layout).luminaires_in_rows() == count
      }
  }

  if search.design_count() > max_designs { fail TooLarge.search(search.design_count()) }

  designs = search.designs()
  points = greatest(designs.map(design => design.written_into(layout).point_count()))
  luminaires = greatest(designs.map(design => design.written_into(layout).luminaires_in_rows()))
  check_counts(points, luminaires, asked)
}

fn greatest(counts: [Int]) -> Int { counts.max() else panic("a search has at least one design") }

fn check_counts(points: Int, luminaires: Int, asked: AskedScale) -> Scale {
  require points > 0

  claim succeeds == (has_room(points, asked.pixels) and luminaires <= 100_000)
  claim if fails :map(largest) {
    1 <= largest < asked.pixels and has_room(points, largest) and not has_room(points, largest + 1)
  }

  claim if fails :rows(_) { has_room(points, asked.pixels) }

  if points > max_points { fail TooLarge.grid(points) }

  largest_scale = (max_map_pixels / points).isqrt()
  if asked.pixels > largest_scale { fail TooLarge.map(largest_scale) }
  if luminaires > max_luminaires_in_rows { fail TooLarge.rows(luminaires) }

  asked.pixels
}
