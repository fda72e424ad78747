import random
import vectors { vec3 }
import ./drawn { Dice }
import ./plain { cone_sliver, is_right, plain_cone, shared_radius }

fn upward(half_angle: F64, radius: F64 = 0.0, reach: F64? = none) -> Cone {
  Cone { frame: Frame {}, radius, half_angle, reach }
}

// A box from x = left to x = right, which runs a long way in y.
fn bar(left: F64, right: F64, bottom: F64, top: F64) -> Solid {
  Solid.box(
    Frame { origin: vec3((left + right) / 2.0, 700.0, 0.0) },
    right - left,
    9000.0,
    bottom,
    top,
  )
}

fn angle_of(found: Approach?) -> Text { found.map(it => it.angle.to_fixed(2)) else "clear" }

test "an edge is found though both of its ends are far outside the cone" {
  wire = bar(100.0, 101.0, 99.0, 100.0)
  expect angle_of(upward(46.0).intrusion(wire)) == "45.00"
  expect angle_of(upward(each(44.0, 45.0)).intrusion(wire)) == "clear"
}

test "a wall is found though all of its edges are outside the cone" {
  expect angle_of(upward(1.0).intrusion(bar(-900.0, 800.0, 100.0, 110.0))) == "0.00"
}

test "a wide aperture sees what a point would miss" {
  post = bar(100.0, 110.0, 0.0, 100.0)
  expect angle_of(upward(30.0).intrusion(post)) == "clear"
  expect angle_of(upward(30.0, radius: 50.0).intrusion(post)) == "26.57"
  expect angle_of(upward(1.0, radius: 105.0).intrusion(post)) == "0.00"
}

test "nothing behind the cone or beyond its reach counts" {
  expect upward(85.0, radius: 50.0).intrusion(bar(-900.0, 900.0, -20.0, -1.0)) is none
  expect upward(30.0, reach: 99.0).intrusion(bar(-900.0, 900.0, 100.0, 110.0)) is none
  expect angle_of(upward(60.0, reach: 100.0).intrusion(bar(100.0, 110.0, 0.0, 900.0))) == "45.00"
}

test "a cone that's wholly inside a solid is obstructed" {
  expect angle_of(upward(5.0, reach: 10.0).intrusion(bar(-99.0, 99.0, -99.0, 99.0))) == "0.00"
}

// The least angle among many points of the solid's surface, by the plain definition of a cone.
fn sampled_angle(cone: Cone, solid: Solid) -> F64 {
  var least = 90.0
  for facet in solid.facets {
    [a, b, c, d] = facet.corners else panic("a box's sides have four corners")
    for i in 0..=60 {
      for j in 0..=60 {
        (s, t) = (F64(i) / 60.0, F64(j) / 60.0)
        least = min(least, plain_angle(cone, a.mix(b, s).mix(d.mix(c, s), t)))
      }
    }
  }

  least
}

fn plain_angle(cone: Cone, point: Vector) -> F64 {
  offset = point - cone.frame.origin
  along = offset.dot(cone.frame.out)
  if along < -1e-6 or along > (cone.reach else 1e9) + 1e-6 { return 90.0 }
  aside = offset.dot(cone.frame.right).hypot(offset.dot(cone.frame.up)) - cone.radius
  if aside <= 1e-6 { 0.0 } else { (aside / max(along, 1e-12)).atan().to_degrees() }
}

test "each intrusion is a real point, and no sampled point is deeper" (seed: u32) {
  var rng = random.new(seed)
  for _ in 0..10 {
    n = List.filled_by(15, _ => rng.float())
    cone = Cone {
      frame: Frame { origin: vec3(30.0, -20.0, 10.0) }.leaned(n[0] * 60.0, n[1] * 360.0),
      radius: max(n[2] * 150.0 - 50.0, 0.0),
      half_angle: 1.0 + n[3] * 84.0,
      reach: if n[4] < 0.5 { none } else { n[5] * 600.0 },
    }

    origin = vec3(n[6] - 0.5, n[7] - 0.5, n[8] - 0.3) * 900.0
    frame = Frame { origin }.leaned(n[9] * 180.0, n[10] * 360.0)
    box = Solid.box(frame, 1.0 + n[11] * 900.0, 1.0 + n[12] * 300.0, 0.0, 1.0 + n[13] * 100.0)

    found = cone.intrusion(box)
    expect sampled_angle(cone, box) > (found?.angle else cone.half_angle) - 0.0001
    if found is some(approach) {
      expect box.facets.all(facet => facet.plane.height_of(approach.point) < 0.0001)
      expect plain_angle(cone, approach.point).is_near(approach.angle, 0.0001)
      expect approach.angle < cone.half_angle
    }
  }
}

test "a cone meets a box, a drum or a horn just when the plain geometry says so" (
  seed: u32,
  is_round: Bool,
) {
  is_disc = each(true, false)
  var dice = Dice(seed, is_round)
  for _ in 0..40 {
    bench = dice.bench()
    (beam, (obstacle, shape)) = (dice.cone_on(bench, is_disc), dice.solid_on(bench))
    found = beam.intrusion(obstacle)
    expect is_right(found is not none, shared_radius(plain_cone(beam), shape), cone_sliver)

    // The angle is right too: a slightly wider cone meets the solid, and a narrower one doesn't.
    angle = found?.angle else continue
    (wider, narrower) =
      (Cone { ..beam, half_angle: angle + 0.01 }, Cone { ..beam, half_angle: angle - 0.01 })
    expect shared_radius(plain_cone(wider), shape) > plain.rounding
    expect angle < 0.01 or shared_radius(plain_cone(narrower), shape) <= plain.rounding
  }
}

// Each lean rounds differently, so a solid that touches a cone is a hair in or a hair out.
fn leaning(tilt: Int) -> Cone {
  frame = Frame { origin: vec3(500.0, 250.0, 600.0) }.leaned(F64(tilt), 30.0)
  Cone { frame, radius: 50.0, half_angle: 20.0, reach: 100.0 }
}

test "a solid that only touches the end of a cone's reach isn't in it" {
  beam = leaning(each(0..20))
  place = Frame { ..beam.frame, origin: beam.frame.point(each(0.0, 260.0), 0.0, 0.0) }
  expect beam.intrusion(Solid.box(place, 400.0, 400.0, 100.0, 200.0)) is none
  expect beam.intrusion(Solid.box(place, 400.0, 400.0, 99.99, 200.0)) is not none
}

test "a solid that only touches the back of a cone's disc isn't in it" {
  beam = leaning(each(0..20))
  expect beam.intrusion(Solid.box(beam.frame, 400.0, 400.0, -50.0, 0.0)) is none
  expect beam.intrusion(Solid.box(beam.frame, 400.0, 400.0, -50.0, 0.01)) is not none
}

test "a solid that's flush with a cone's disc and holds the whole cone obstructs it" {
  beam = leaning(each(0..20))
  expect angle_of(beam.intrusion(Solid.box(beam.frame, 400.0, 400.0, 0.0, 200.0))) == "0.00"
}

test "a cone from a rectangle is drawn out to its corners, and no farther" {
  frame = leaning(each(0..20)).frame
  shape = Cone { frame, half_width: 500.0, half_length: 50.0, half_angle: 1.0, reach: none }.solid(
    100_000.0
  )

  // By 1000 mm it has widened by 17.5.
  expect shape.contains(frame.point(-512.0, 62.0, 1000.0))
  expect not shape.contains(frame.point(-513.0, 63.0, 1000.0))
  expect not shape.contains(frame.point(0.0, 68.0, 1000.0))
}
