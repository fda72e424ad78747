test "an item is kept on its face, or centered on one that's too small" {
  radiator = Item(1, "A", :radiator)
  wanted = Spot { face: :plus_x, right: 900, up: -900 }
  expect radiator.fitted_spot(Body { x: 100, y: 800, z: 1200 }, wanted)
    == Spot { face: :plus_x, right: 150, up: -420 }
  expect radiator.fitted_spot(Body { x: 900, y: 100, z: 100 }, wanted) == Spot { face: :plus_x }
}
