// Makes designs for the tests, and gets their answers with no page.
import csv
import ../geometry/drawn { Dice }
import ../model/body { Body, Face, Spot }
import ../model/conflicts { Conflict, find_conflicts }
import ../model/design { Design }
import ../model/item { Aim, Item, Kind }
import ../model/survey { Survey }
import ../model/sweep { Sweep }
import ../model/wings { Wings }
import ./items { kept_out }

pub fn design_of(items: [Item]) -> Design {
  var design = Design()
  for item in items { design.add(item) }
  design
}

pub fn conflicts_of(satellite: Design) -> List<Conflict> {
  swept = Sweep(satellite.body, satellite.wings)
  cached = Survey(satellite, swept, []).scans()
  find_conflicts(Survey(satellite, swept, cached))
}

// A CSV file's rows, each with bars between its cells.
pub fn lines_of(text: Str) -> List<Text> {
  csv.rows(text, ',').map(row => row.map(cell => csv.unescape_formula(cell)).join("|"))
}

// The items are large for the body, so that many overhang their faces and get in each other's way.
pub fn random_design(edit dice: Dice) -> Design {
  var made = Design()
  for angle in [0, 45, 90] { made.remove_angle(angle) }
  angle = dice.whole(0, 179, 30)
  if angle != 135 {
    made.add_angle(angle)
    made.remove_angle(135)
  }

  made.resize(Body {
    x: dice.whole(200, 1200, 200),
    y: dice.whole(200, 1200, 200),
    z: dice.whole(200, 1200, 200),
  })

  made.set_wings(Wings {
    panels: 1 + dice.below(6),
    panel_width: dice.whole(200, 1200, 200),
    panel_length: dice.whole(200, 1200, 200),
    boom: dice.whole(100, 600, 100),
  })

  for id in 0..3 {
    made.add(Item {
      id: u32(id),
      name: "Item {id}",
      kind: Kind.all[dice.below(6)],
      spot: Spot {
        face: Face.all[dice.below(6)],
        right: dice.whole(-300, 300, 100),
        up: dice.whole(-300, 300, 100),
      },
      aim: Aim { tilt: dice.below(2) * dice.whole(0, 90, 45), azimuth: dice.whole(0, 359, 90) },
      width: dice.whole(100, 600, 100),
      length: dice.whole(100, 600, 100),
      height: dice.whole(100, 600, 100),
      half_angle: dice.whole(5, 85, 20),
      reach: dice.whole(100, 1000, 100),
      operates: made.poses().filter(_ => dice.below(4) > 0),
    })
  }

  made
}

// Two of its three items operate through the whole turn. All have these keep-outs, From and To.
pub fn random_turning_design(edit dice: Dice) -> (Design, List<(Int, Int)>) {
  var made = random_design(edit dice), spans = List<(Int, Int)>()
  for _ in 0..dice.below(4) {
    from = dice.whole(0, 179, 30)
    spans.push((from, (from + dice.below(50)) % 180))
  }

  for i, it in copy made.items {
    made.update(Item {
      ..it,
      way: if i < 2 { :whole_turn } else { :ticked },
      keep_outs: kept_out(spans),
    })
  }

  (made, spans)
}
