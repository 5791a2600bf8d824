// The search for the widest spacing of the poles that meets the class.
import ./assessment { Figures }
import ./grid { Grid }
import ./layout { Layout }
import ./pole_row { PoleRow }
import ./road { Length }
import ./trials { Spacings, Tilts, TypedTilt }

// With no tilt, each row keeps its own.
pub data Design { spacing: Length, tilt: TypedTilt? }

pub fn Design.written_into(self, layout: Layout) -> Layout {
  var written = Layout { ..layout, pole_spacing: @spacing }
  if @tilt is some(tilt) and layout.pole_rows is some(rows) {
    written.pole_rows = rows.map(row => PoleRow { ..row, tilt: tilt.degrees })
  }

  written
}

fn Design.meets_class(self, layout: Layout) -> Bool {
  Figures.of(Grid.compute(@written_into(layout))).meets(layout.class)
}

// Among equal spacings, the tilt that's nearest to 0 comes first, and then the lower.
fn Design.tilt_rank(self) -> (F64, F64) {
  tilt = @tilt else return (0.0, 0.0)
  (tilt.degrees.abs(), tilt.degrees)
}

pub data Search { spacings: Spacings, tilts: List<TypedTilt?> } where tilts.size > 0

// Takes from the layout what the options leave out. Returns none if the layout has no rows.
pub fn Search.of(layout: Layout, spacings: Spacings?, tilts: Tilts?) -> Search? {
  own = try layout.pole_spacing
  Search {
    spacings: spacings else Spacings { from: own, to: own, step: own },
    tilts: if tilts is some(given) { given.list.map(tilt => some(tilt)) } else { [none] },
  }
}

pub fn Search.design_count(self) -> Int { @spacings.count() * @tilts.size }

pub fn Search.designs(self) -> List<Design> {
  spacings = @spacings.list()
  @tilts.flat_map(tilt => spacings.map(spacing => Design { spacing, tilt }))
}

// `pick` is the design that's chosen, or the one to show if none is passing.
pub data Outcome { passing: List<Design>, pick: Design }

// Every design is tried, since a wider spacing can pass where a narrower one fails.
pub fn Search.run(self, layout: Layout) -> Outcome {
  claim any design in @designs() { identical(design, result.pick) }

  designs = @designs()
  passing = designs.filter(design => design.meets_class(layout))
  Outcome { pick: pick_from(designs, passing), passing }
}

fn pick_from(designs: [Design], passing: [Design]) -> Design {
  passing.min_by(design => (-design.spacing.units, design.tilt_rank()))
    else designs.min_by(design => (design.spacing.units, design.tilt_rank()))
    else panic("a search has at least one design")
}
