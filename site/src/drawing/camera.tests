test "from +X, Y runs to the right and Z runs up" {
  expect Camera { yaw: 0.0, pitch: 0.0, zoom: 2.0 }.lens(0.5).project(vec3(9.0, 3.0, 4.0))
    == vec2(3.0, -4.0)
}

test "a wide roof is painted over a box beneath its near edge" {
  roof = Solid.box(Frame {}, 1000.0, 1000.0, 50.0, 60.0)
  box = Solid.box(Frame { origin: vec3(400.0, 0.0, 0.0) }, 40.0, 40.0, 0.0, 40.0)
  expect Camera { yaw: 0.0, pitch: 45.0 }.lens(1.0).painting_order([roof, box]) == [1, 0]
  expect Camera { yaw: 0.0, pitch: -45.0 }.lens(1.0).painting_order([box, roof]) == [1, 0]
}
