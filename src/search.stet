// The search for the widest spacing of the poles that meets the class.
import ./assessment { Figures }
import ./grid { Grid }
import ./layout { Layout, Poles }
import ./pole_row { PoleRow }
import ./road { Length, metres }
import ./trials { Spacings, Tilts, TypedTilt }

// With no tilt, each row keeps its own.
pub data Design { spacing: Length, tilt: TypedTilt? }

pub fn Design.written_into(self, layout: Layout) -> Layout {
  // Only the spacing and the rows' tilts change, so listed luminaires never move or tilt.
  claim identical(result, Layout { ..layout, poles: result.poles })
  claim if layout.poles is not none { result.poles?.spacing == @spacing }
  claim result.rows().size == layout.rows().size
  claim every index, row in layout.rows() {
    identical(result.rows()[index], PoleRow { ..row, tilt: @tilt?.degrees else row.tilt })
  }

  poles = layout.poles else return layout
  rows = poles.rows.map(row => PoleRow {
    ..row,
    tilt: if @tilt is some(tilt) { tilt.degrees } else { row.tilt },
  })

  Layout { ..layout, poles: Poles { rows, spacing: @spacing } }
}

pub fn Design.meets_class(self, layout: Layout) -> Bool {
  Figures.of(Grid.compute(@written_into(layout))).meets(layout.class)
}

// Among equal spacings, the tilt that's nearest to 0 comes first, and then the lower.
fn Design.tilt_rank(self) -> (F64, F64) {
  tilt = @tilt else return (0.0, 0.0)
  (tilt.degrees.abs(), tilt.degrees)
}

pub data Search { spacings: Spacings, tilts: List<TypedTilt?> } where tilts.size > 0

// Takes from the layout what the options leave out. Returns none if the layout has no rows.
pub fn Search.of(layout: Layout, spacings: Spacings?, tilts: Tilts?) -> Search? {
  claim (result is none) == (layout.poles is none)
  claim if result is some(search) {
    match spacings {
      some(given) => search.spacings == given
      none =>
        search.spacings.from == search.spacings.to and layout.poles?.spacing == search.spacings.from
    }
  }

  claim if result is some(search) {
    match tilts {
      some(given) => search.tilts.size == given.list.size
        and every index, tilt in given.list { identical(search.tilts[index], some(tilt)) }
      none => search.tilts == [none]
    }
  }

  own = try layout.poles?.spacing
  Search {
    spacings: spacings else Spacings { from: own, to: own, step: own },
    tilts: if tilts is some(given) { given.list.map(tilt => some(tilt)) } else { [none] },
  }
}

// Why a layout's study can't show that a spacing suits the whole road.
pub type UnfitStudy = too_short(widest: Length) | does_not_repeat

pub UnfitStudy is Shown {
  fn text(self) -> Text {
    match self {
      :too_short(widest) =>
        "--spacings needs a road.length of at least {metres(widest)} m, its widest spacing"
      :does_not_repeat => "--spacings needs a road.length, since listed luminaires don't repeat"
    }
  }
}

pub fn check_study(layout: Layout, spacings: Spacings) {
  match layout.road.length {
    some(length) => if length < spacings.widest() { fail UnfitStudy.too_short(spacings.widest()) }
    none => if not layout.listed.is_empty() { fail UnfitStudy.does_not_repeat }
  }
}

// A study that covers every spacing to be tried is never refused.
pub proof fn a_fit_study_is_accepted(layout: Layout, spacings: Spacings) {
  require match layout.road.length {
    some(length) => every spacing in spacings.list() { spacing <= length }
    none => layout.listed.size == 0
  }

  claim check_study(layout, spacings) returns _
}

pub fn Search.design_count(self) -> Int { @spacings.count() * @tilts.size }

pub fn Search.designs(self) -> List<Design> {
  // Each spacing is tried with each tilt, and nothing else is.
  claim every tilt in @tilts {
    every spacing in @spacings.list() {
      any design in result { identical(design, Design { spacing, tilt }) }
    }
  }

  claim every design in result {
    @spacings.list().has(design.spacing) and any tilt in @tilts { identical(tilt, design.tilt) }
  }

  spacings = @spacings.list()
  @tilts.flat_map(tilt => spacings.map(spacing => Design { spacing, tilt }))
}

// `pick` is the design that's chosen, or the one to show if none is passing.
pub data Outcome { passing: List<Design>, pick: Design }

// Whether the first tilt is nearer to 0 than the second, or as near and no higher.
spec fn is_preferred(first: TypedTilt?, second: TypedTilt?) -> Bool {
  (a, b) = (F64(first?.degrees else 0.0), F64(second?.degrees else 0.0))
  a.abs() < b.abs() or (a.abs() == b.abs() and a <= b)
}

// Every design is tried, since a wider spacing can pass where a narrower one fails.
pub fn Search.run(self, layout: Layout) -> Outcome {
  claim any design in @designs() { identical(design, result.pick) }
  claim identical(result.passing, @designs().filter(design => design.meets_class(layout)))

  // A design that's chosen meets the class, and none with a wider spacing does.
  claim result.pick.meets_class(layout) == (result.passing.size > 0)
  claim every design in @designs() {
    if design.meets_class(layout) {
      result.passing.size > 0
        and design.spacing <= result.pick.spacing
        and (design.spacing < result.pick.spacing or is_preferred(result.pick.tilt, design.tilt))
    }
  }

  // If none passes, the narrowest is shown.
  claim if result.passing.size == 0 {
    every design in @designs() {
      result.pick.spacing <= design.spacing
        and (result.pick.spacing < design.spacing or is_preferred(result.pick.tilt, design.tilt))
    }
  }

  designs = @designs()
  passing = designs.filter(design => design.meets_class(layout))
  Outcome { pick: pick_from(designs, passing), passing }
}

fn pick_from(designs: [Design], passing: [Design]) -> Design {
  claim any design in if passing.size > 0 { passing } else { designs } { identical(design, result) }
  claim every design in passing {
    design.spacing < result.spacing
      or (design.spacing == result.spacing and is_preferred(result.tilt, design.tilt))
  }

  claim if passing.size == 0 {
    every design in designs {
      result.spacing < design.spacing
        or (design.spacing == result.spacing and is_preferred(result.tilt, design.tilt))
    }
  }

  passing.min_by(design => (-design.spacing.units, design.tilt_rank()))
    else designs.min_by(design => (design.spacing.units, design.tilt_rank()))
    else panic("a search has at least one design")
}
