import ./findings { findings_of }

test "the sample has a conflict across faces, one at a single angle and one while folded" {
  expect findings_of(sample_design()).map(it => (it.sentence(), it.cases.size)) == [
    ("Star camera A view blocked by Downlink dish", 4),
    ("Trim thruster exhaust hits +Y wing", 1),
    ("Launch beacon view blocked by −Y wing", 1),
  ]
}
