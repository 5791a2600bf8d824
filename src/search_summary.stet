// What a search prints above its design's report.
import ./road { Length, metres }
import ./search { Outcome, Search }
import ./trials { TypedTilt }

pub fn text(search: Search, outcome: Outcome) -> Text {
  claim result.ends_with(pick_line(outcome) + "\n\n")

  lines = search.tilts.map(tilt => {
    met_at = outcome.passing.filter(design => design.tilt == tilt).map(design => design.spacing)
    finding = if met_at.is_empty() {
      "not met"
    } else {
      "met at {ranges(met_at, search.spacings.step)} m"
    }

    "Tilt {tilt_name(tilt)}: {finding}\n"
  })

  lines.join("") + pick_line(outcome) + "\n\n"
}

fn pick_line(outcome: Outcome) -> Text {
  claim result.starts_with(if outcome.passing.size > 0 { "Chosen: " } else { "Shown: " })

  label = if outcome.passing.is_empty() { "Shown" } else { "Chosen" }
  "{label}: spacing {metres(outcome.pick.spacing)} m, tilt {tilt_name(outcome.pick.tilt)}"
}

// Spacings that are one step apart are joined, as in "44 to 50, 54".
fn ranges(rising: [Length], step: Length) -> Text {
  var parts = List<Text>(), first = 0
  for index, spacing in rising {
    if rising.get(index + 1) is some(next) and next - spacing == step { continue }

    start = if first == index { "" } else { "{metres(rising[first])} to " }
    parts.push(start + metres(spacing))
    first = index + 1
  }

  parts.join(", ")
}

fn tilt_name(tilt: TypedTilt?) -> Text { tilt?.text else "as given" }
