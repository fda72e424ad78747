import ./drawn { Dice }
import ./plain { collision_sliver, is_right, shared_radius }

fn cube(x: F64, y: F64, z: F64, side: F64) -> Solid {
  Solid.box(Frame { origin: vec3(x, y, z) }, side, side, -side / 2.0, side / 2.0)
}

test "a box holds just the points between its sides" {
  box = Solid.box(Frame {}, 20.0, 40.0, 5.0, 15.0)
  expect box.contains(vec3(9.9, 19.9, 5.1)) and box.contains(vec3(-9.9, -19.9, 14.9))
  expect not box.contains(vec3(10.1, 0.0, 10.0))
  expect not box.contains(vec3(0.0, 20.1, 10.0))
  expect not box.contains(vec3(0.0, 0.0, each(4.9, 15.1)))
}

test "a round part holds the whole of its circle" {
  section = Section { at: 0.0, width: 100.0, length: 100.0 }
  drum = Solid(Frame {}, section, Section { ..section, at: 10.0 }, sides: 16)
  angle = F64(each(0..90)).to_radians()
  expect drum.contains(vec3(49.9 * angle.cos(), 49.9 * angle.sin(), 5.0))
  expect not drum.contains(vec3(51.0 * angle.cos(), 51.0 * angle.sin(), 5.0))
}

type Shift = Int where -6 <= it <= 6
type Side = Int where 1 <= it <= 12

test "cubes overlap just when they do along every axis" (
  x: Shift,
  y: Shift,
  z: Shift,
  a: Side,
  b: Side,
) {
  (first, second) = (cube(0.0, 0.0, 0.0, F64(a)), cube(F64(x), F64(y), F64(z), F64(b)))
  expected = [x, y, z].all(shift => 2 * shift.abs() < a + b)
  expect first.overlaps(second) == expected and second.overlaps(first) == expected
}

test "crossed bars overlap, though neither holds a corner or the middle of the other" {
  along_x = Solid.box(Frame { origin: vec3(30.0, 0.0, 0.0) }, 100.0, 2.0, 0.0, 2.0)
  along_y = Solid.box(Frame { origin: vec3(0.0, 30.0, 0.0) }, 2.0, 100.0, 0.0, 2.0)
  expect along_x.overlaps(along_y)
}

test "boxes, drums and horns at any angle overlap just when the plain geometry says so" (
  seed: u32,
  is_round: Bool,
) {
  var dice = Dice(seed, is_round)
  for _ in 0..40 {
    bench = dice.bench()
    ((one, one_shape), (other, other_shape)) = (dice.solid_on(bench), dice.solid_on(bench))
    shared = shared_radius(one_shape, other_shape)
    expect is_right(one.overlaps(other), shared, collision_sliver)
    expect is_right(other.overlaps(one), shared, collision_sliver)
  }
}
