// The spacings and the tilts that a search tries, as they're typed on the command line.
import ./luminaire { Tilt }
import ./road { Length, Metres }

pub data Spacings { from: Length, to: Length, step: Length } where from <= to

// There can be a billion, so check this before asking for the list.
pub fn Spacings.count(self) -> Int { (@to.units - @from.units) / @step.units + 1 }

// The widest that's tried, which is less than `to` if the steps don't land on that.
pub fn Spacings.widest(self) -> Length { Metres.units(@from.units + (@count() - 1) * @step.units) }

pub fn Spacings.list(self) -> List<Length> {
  claim result.size == @count()
  claim every index, spacing in result {
    spacing.units == @from.units + index * @step.units and @from <= spacing <= @to
  }

  claim result[result.size - 1] == @widest()

  // The next one would be past the end.
  claim @from.units + result.size * @step.units > @to.units

  List.filled_by(@count(), index => Length(Metres.units(@from.units + index * @step.units)))
}

pub Spacings is Shown {
  fn text(self) -> Text { "{@from}:{@to}:{@step}" }
}

pub Spacings is FromText {
  misfit =
    "has to be FROM:TO:STEP in metres, each 0.001 to 1000000 to 3 places, and FROM at most TO"

  fn read(text: Str) -> Spacings? {
    [first, second, third] = text.split(':').list() else return none
    (from, to, step) = (try read_length(first), try read_length(second), try read_length(third))
    if from <= to { Spacings { from, to, step } } else { none }
  }
}

fn read_length(text: Str) -> Length? { Length.of(try Metres.read(text)) }

// The text is kept, since a tilt is printed as it was typed.
pub data TypedTilt { degrees: Tilt, text: Text }

pub data Tilts { list: List<TypedTilt> } where list.size > 0

pub Tilts is Shown {
  fn text(self) -> Text { @list.map(tilt => tilt.text).join(",") }
}

pub Tilts is FromText {
  misfit = "has to be tilts from -180 to 180 degrees, with commas between and no two equal"

  fn read(text: Str) -> Tilts? {
    var list = List<TypedTilt>()
    for part in text.split(',') {
      list.push(TypedTilt { degrees: try Tilt.of(try part.to_float()), text: part })
    }

    rising = list.map(tilt => tilt.degrees).sorted()
    if every i in 1..rising.size { rising[i - 1] != rising[i] } { Tilts { list } } else { none }
  }
}
