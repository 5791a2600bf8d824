import random
import ./layout_file
import ./luminaire { Luminaire }
import ./road { Metres }
import ./samples { high_street_rows, one_lamp, search_of }

fn design(spacing: Length, degrees: luminaire.Tilt) -> Design {
  Design { spacing, tilt: TypedTilt { degrees, text: "{degrees}" } }
}

test "a design sets the spacing and tilts every row, and leaves listed luminaires alone" {
  var street = layout_file.parse(high_street_rows)
  street.road.length = 72
  street.listed = [Luminaire { type_name: "street", x: 10.0, y: -6.0, height: 9, tilt: 20.0 }]
  [near, far] = street.rows() else panic("it has two rows")
  expect Design { spacing: 30, tilt: none }.written_into(street)
    == Layout { ..street, poles: Poles { rows: [near, far], spacing: 30 } }
  expect design(30, -2.5).written_into(street) == Layout {
    ..street,
    poles: Poles {
      rows: [PoleRow { ..near, tilt: -2.5 }, PoleRow { ..far, tilt: -2.5 }],
      spacing: 30,
    },
  }
}

test "a search needs rows, and takes from the layout what it isn't given" {
  expect Search.of(layout_file.parse(one_lamp), Spacings.read("1:2:1"), Tilts.read("0")) is none
  expect search_of("", "5,0").designs() == [design(48, 5.0), design(48, 0.0)]
  expect search_of("20:35:10", "").designs()
    == [Design { spacing: 20, tilt: none }, Design { spacing: 30, tilt: none }]
}

test "a spacing is found beyond one that fails" {
  var street = layout_file.parse(high_street_rows)
  street.class.overall_uniformity = 0.475
  street.class.lengthwise_uniformity = 0.0
  expect search_of("48:56:2", "0,-5").run(street) == Outcome {
    passing: [design(48, 0.0), design(50, 0.0), design(54, 0.0)],
    pick: design(54, 0.0),
  }
}

// The model goes through the designs in the order of preference, written out by hand.
test "whichever designs pass, in whatever order, the pick follows the rule" (seed: u64, odds: u8) {
  var rng = random.new(seed)
  var tilts: List<luminaire.Tilt> = [0.0, -2.5, 2.5, 5.0, -7.0, -180.0, 180.0]
  tilts = tilts[rng.below(tilts.size)..]
  preferred = [30, 20, 10].flat_map(spacing => tilts.map(tilt => design(Metres(spacing), tilt)))
  var designs = copy preferred
  rng.shuffle(edit designs)
  passing = designs.filter(_ => rng.below(256) < odds)
  expected = preferred.first_where(each => passing.has(each)) else design(10, tilts[0])
  expect pick_from(designs, passing) == expected
}
