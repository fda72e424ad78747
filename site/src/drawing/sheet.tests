const bus = Body { x: 1000, y: 800, z: 1200 }

test "edges that meet on the sheet also meet on the body" {
  (one, other) = each(
    (Spot { face: :minus_y, right: 500, up: 70 }, Spot { face: :plus_x, right: -400, up: 70 }),
    (Spot { face: :plus_x, right: 400, up: 70 }, Spot { face: :plus_y, right: -500, up: 70 }),
    (Spot { face: :plus_y, right: 500, up: 70 }, Spot { face: :minus_x, right: -400, up: 70 }),
    (Spot { face: :plus_x, right: 70, up: 600 }, Spot { face: :plus_z, right: 70, up: -500 }),
    (Spot { face: :plus_x, right: 70, up: -600 }, Spot { face: :minus_z, right: 70, up: 500 }),
  )
  expect (Sheet(bus).point_of(one) - Sheet(bus).point_of(other)).length() < 1e-9
  expect bus.point_at(one) == bus.point_at(other)
}

test "every face of any body is on the sheet" (any_body: Body, face: Face) {
  (center, size) = (Sheet(any_body).center_of(face), Sheet(any_body).size_of(face))
  expect size.x / 2.0 < center.x < sheet_width - size.x / 2.0
  expect size.y / 2.0 < center.y < sheet_height - size.y / 2.0
}

test "a spot is found again where it's drawn" (face: Face) {
  spot = Spot { face, right: -390, up: 120 }
  expect Sheet(bus).spot_near(Sheet(bus).point_of(spot)) == spot
}

// At 45° the wing's upper edge is toward −X, which is to the right on +Y and to the left on −Y.
test "a wing's outline leans as it would to someone who faces it" {
  (wing, face, right) = each((Wing.plus_y, Face.plus_y, 310), (Wing.minus_y, Face.minus_y, -310))
  layout = Sheet(Design().body)
  highest = layout.wing_outline(Design(), wing, :deployed(45)).min_by(point => point.y)
  expect highest.map(point => layout.spot_near(point)) == Spot { face, right, up: 330 }
}
