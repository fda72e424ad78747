import json
import ../helpers/designs { conflicts_of, lines_of }
import ./report { conflicts_csv }

test "the sample has a conflict across faces, one at a single angle and one while folded" {
  expect conflicts_of(sample_design()).map(it => (it.sentence(), it.cases.size)) == [
    ("Star camera A view blocked by Downlink dish", 4),
    ("Trim thruster exhaust hits +Y wing", 1),
    ("Launch beacon view blocked by −Y wing", 1),
  ]
}

// The release before keep-outs wrote this file, and the conflicts below.
const older_sample: Str = embed "sample_before_keep_outs.json"

test "a design that was saved before there were keep-outs gives the answers that it did" {
  older = json.decode<Design>(older_sample)
  expect older == sample_design() and older.items.all(it => it.way == :ticked)
  expect lines_of(conflicts_csv(conflicts_of(older)))[1..] == [
    "Star camera A|view blocked by|Downlink dish|Deployed 0°|12.395",
    "Star camera A|view blocked by|Downlink dish|Deployed 45°|12.395",
    "Star camera A|view blocked by|Downlink dish|Deployed 90°|12.395",
    "Star camera A|view blocked by|Downlink dish|Deployed 135°|12.395",
    "Trim thruster|exhaust hits|+Y wing|Deployed 90°|6.088",
    "Launch beacon|view blocked by|−Y wing|Folded|17.380",
  ]
}
