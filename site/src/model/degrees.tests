test "a run may be a single degree, even the first or the last" {
  marked = Degrees(angle => angle is 0 | 67 | 69 | 70 | 179)
  expect marked.runs().map(run => wings.Phase.turning(run).label())
    == ["Turning 0°", "Turning 67°", "Turning 69° to 70°", "Turning 179°"]
}
