test "a run may be a single degree, even the first or the last" {
  marked = List.filled_by(180, angle => angle is 0 | 67 | 69 | 70 | 179)
  expect runs_of(marked).map(run => wings.Phase.turning(run).label())
    == ["Turning 0°", "Turning 67°", "Turning 69° to 70°", "Turning 179°"]
}
