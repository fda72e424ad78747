import ../geometry/drawn { Dice }
import ../geometry/plain { distance_outside }
import ../helpers/designs { conflicts_of, design_of, random_design }
import ../helpers/items { pillar, star_camera, thruster }
import ../model/body { Body }
import ../model/plain_satellite { PlainItem }
import ../model/sample { sample_design }
import ./camera { Camera }

fn scene_of(items: [Item], pose: Pose) -> Scene {
  Scene(design_of(items), pose, conflicts_of(design_of(items)))
}

test "a cone is drawn only where it operates, from its aperture to what it meets" {
  // From −Y, X runs to the right.
  side = Camera { yaw: -90.0, pitch: 0.0 }.lens(1.0)
  expect scene_of([star_camera, pillar], :deployed(0)).glows(side).is_empty()
  [glow] = scene_of([star_camera, pillar], :folded).glows(side) else panic("one cone")
  expect path_of([glow.start] + glow.hits) == "M580 -670L1100 -500Z"
}

test "only the part that's hit is scorched" {
  (pose, expected) = each((Pose.deployed(90), "+Y wing"), (Pose.deployed(0), ""))
  scorched = scene_of([thruster], pose).tiles(Camera {}.lens(1.0)).filter(tile => tile.scorch != "")
  expect scorched.all(tile => tile.owner.label() == expected)
  expect scorched.is_empty() == expected.is_empty()
}

test "any satellite can be checked and drawn" (
  bus: Body,
  sizes: wings.Wings,
  one: Item,
  other: Item,
) {
  var satellite = design_of([
    Item { ..one, id: 1, name: "One", operates: [:folded, :deployed(45)] },
    Item { ..other, id: 2, name: "Other" },
  ])
  satellite.resize(bus)
  satellite.set_wings(sizes)
  found = conflicts_of(satellite)
  expect found.all(it => it.cases.all(case => 0.0 < (case.depth else 1.0) <= 85.0))

  (shown, lens) = (Scene(satellite, :deployed(45), found), Camera {}.lens(1.0))
  expect shown.tiles(lens).all(tile => not (tile.outline + tile.scorch).contains("{F64.nan()}"))
  expect shown.glows(lens).all(glow => glow.spread.is_finite())
}

// At this scale, a path's rounding is far less than a millimeter.
const close_up = 1000.0

// A side that's drawn, with its red patches put back where they'd be on the satellite.
data Painted { owner: Part, side: Facet, patches: List<List<Vector>> }

fn painted_sides(satellite: Design, pose: Pose, lens: Lens) -> List<Painted> {
  shown = Scene(satellite, pose, conflicts_of(satellite))
  sides = Map.of(shown.solids.flat_map(it => it.facets), it => (outline(it.corners, lens), it))
  shown.tiles(lens).filter_map(tile => {
    side = sides.get(tile.outline) else panic("a tile is a side of a solid")
    if side.plane.normal.dot(lens.frame.out) < 0.05 { return none }  // It's seen edge on.
    paths = tile.scorch.replace("Z", "").split('M').list()[1..]
    patches = paths.map(path => path.split('L').list().map(corner => point_on(side, corner, lens)))
    Painted { owner: tile.owner, side, patches }
  })
}

// The point of the side that's drawn at a path's corner, such as "12.5 -3".
fn point_on(side: Facet, corner: Str, lens: Lens) -> Vector {
  numbers = corner.words().list().map(word => (word.to_float() else panic("a number")) / lens.scale)
  flat = lens.frame.point(numbers[0], -numbers[1], 0.0)
  flat - lens.frame.out * (side.plane.height_of(flat) / side.plane.normal.dot(lens.frame.out))
}

fn is_inside(patch: [Vector], side: Facet, point: Vector) -> Bool {
  for i, corner in patch {
    (edge, offset) = (patch[(i + 1) % patch.size] - corner, point - corner)
    rounding = 0.01 * (edge.length() + offset.length())
    if edge.cross(offset).dot(side.plane.normal) < -rounding { return false }
  }

  true
}

test "the trim thruster's patch ends at its reach, short of the wing's tip" {
  sample = sample_design()
  start = PlainItem(sample.body, sample.items[6]).aperture
  red = painted_sides(sample, :deployed(90), Camera {}.lens(close_up))
    .filter(it => it.owner == :wing(:plus_y))
    .flat_map(it => it.patches.flat_map(patch => patch))
  farthest = red.map(point => (point - start.origin).dot(start.out)).max() else panic("it's hit")
  expect farthest.is_near(1400.0, 0.1) and red.all(point => point.y < 2200.0)
}

test "a side is red just where a plain cone falls on it" (seed: u32, is_round: Bool) {
  set_time_limit(120s)
  var dice = Dice(seed, is_round)
  satellite = random_design(edit dice)
  pose = satellite.poses()[dice.below(2)]
  lens = Camera { yaw: dice.number(7, 367, 30), pitch: dice.number(-70, 80, 30) }.lens(close_up)
  lit = satellite.items.filter(it => it.kind != :box and it.operates.has(pose))
  for it in painted_sides(satellite, pose, lens) {
    sources =
      lit.filter(item => it.owner != :equipment(item)).map(item => PlainItem(satellite.body, item))

    // A cone is drawn with 40 flat sides, whose corners stand 0.31% outside it.
    for patch in it.patches {
      expect sources.any(source => patch.all(point => {
        slack = 0.01 + 0.0032 * (point - source.aperture.origin).length()
        distance_outside(source.beam, point) < slack
      }))
    }

    for corner in it.side.corners {
      point = solid.middle_of(it.side.corners).mix(corner, dice.number(10, 90, 20) / 100.0)
      if sources.any(source => distance_outside(source.beam, point) < -0.1) {
        expect it.patches.any(patch => is_inside(patch, it.side, point))
      }
    }
  }
}
