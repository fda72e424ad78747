const body = Body { x: 1000, y: 800, z: 1200 }

test "no face is mirrored" (face: Face) {
  frame = body.frame(face)
  expect frame.right.cross(frame.up) == frame.out
}

test "the same spot on each face has its own body coordinates" {
  points = Face.all.map(face => body.point_at(Spot { face, right: 10, up: 20 }))
  expect points == [
    vec3(500.0, 10.0, 20.0),
    vec3(-500.0, -10.0, 20.0),
    vec3(-10.0, 400.0, 20.0),
    vec3(10.0, -400.0, 20.0),
    vec3(-20.0, 10.0, 600.0),
    vec3(20.0, 10.0, -600.0),
  ]
}

test "a step past the edge of the largest face goes as far as that edge" {
  spot = Spot { face: :plus_x, right: 1991, up: -1991 }
  expect spot.shifted(10, -10) == Spot { face: :plus_x, right: 2000, up: -2000 }
}
