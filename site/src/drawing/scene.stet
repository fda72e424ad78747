// Turns the satellite into flat shapes to paint, from the same solids and cones that are tested.
import ../geometry/cone { Cone }
import ../geometry/solid { Facet, Solid, Vector }
import ../model/conflicts { Conflict }
import ../model/design { Design }
import ../model/item { Item }
import ../model/mount { cone_of }
import ../model/obstructions { Obstruction }
import ../model/parts { Part, assemble }
import ../model/wings { Pose }
import ./camera { Lens }
import ./sheet { Point, path_of }

// This is farther than any part can be from any other.
const endless = 100_000.0

const cells_across = 6

// A cone that's operating, with each part that's in it and that part's deepest point.
data LitCone { item: Item, cone: Cone, hits: List<(Part, Vector)> }

// All that's to be drawn for one wing position. `owners` has the part that each solid belongs to.
pub type Scene { solids: List<Solid>, owners: List<Part>, cones: List<LitCone>, body_radius: F64 }

pub fn Scene.new(design: Design, pose: Pose, conflicts: [Conflict]) -> Scene {
  placed = assemble(design, pose)
  operating = design.items.filter(item => item.operates_in(pose))
  Scene {
    solids: placed.flat_map(it => it.solids),
    owners: placed.flat_map(it => List.filled(it.solids.size, it.part)),
    cones: operating.map(item => LitCone(design, item, pose, conflicts)),
    body_radius: design.body.solid().radius,
  }
}

fn LitCone.new(design: Design, item: Item, pose: Pose, conflicts: [Conflict]) -> LitCone {
  hits = conflicts.filter(it => it.blocks(item, pose)).map(it => {
    (
      it.obstacle,
      Obstruction { source: copy item, obstacle: it.obstacle, pose }.approach(design).point,
    )
  })

  LitCone { item, cone: cone_of(design.body, item), hits }
}

// How far from the body's center the picture should reach, to show the wings and some of each cone.
pub fn Scene.radius(self) -> F64 {
  farthest = @solids.flat_map(solid => solid.corners.map(corner => corner.length())).max()
  max(farthest else panic("there's a body"), @body_radius * 2.2)
}

// One side of a solid that faces the viewer. Its light is from 0 to 1, and its scorch is the
// outline of where cones fall on it, if they do. A wing's panel also has the lines between its
// cells.
pub data Tile { owner: Part, outline: Text, light: F64, scorch: Text, cells: Text }

// The tiles go from back to front.
pub fn Scene.tiles(self, lens: Lens) -> List<Tile> {
  sun = lens.frame.point(-0.36, 0.72, 0.59)
  var tiles = List<Tile>()
  for index in lens.painting_order(@solids) {
    owner = @owners[index]
    beams = @cones
      .filter(lit => lit.hits.any(hit => hit.0 == owner))
      .map(lit => lit.cone.solid(lit.cone.reach else endless))
    for facet in visible_facets(@solids[index], lens) {
      tiles.push(Tile {
        owner,
        outline: outline(facet.corners, lens),
        light: (facet.plane.normal.dot(sun) + 1.0) / 2.0,
        cells: if owner is :wing(_) { cell_lines(facet, lens) } else { "" },
        scorch: beams.map(beam => outline(beam.clip(facet.corners), lens)).join(""),
      })
    }
  }

  tiles
}

// Lines that divide a panel into cells. A side that's as narrow as a panel's edge has none.
fn cell_lines(facet: Facet, lens: Lens) -> Text {
  [a, b, c, d] = facet.corners else panic("a wing is made of boxes")
  if min((b - a).length(), (d - a).length()) < 2.0 * wings.boom_width { return "" }
  var lines = ""
  for i in 1..cells_across {
    t = F64(i) / F64(cells_across)
    lines += outline([a.mix(b, t), d.mix(c, t)], lens) + outline([a.mix(d, t), b.mix(c, t)], lens)
  }

  lines
}

// A cone as it's drawn. It fades out over the distance `spread` from its start.
pub data Glow {
  item: Item,
  start: Point,
  spread: F64,
  outline: Text,
  rim: Text,
  hits: List<Point>,
  is_far: Bool,
}

pub fn Scene.glows(self, lens: Lens) -> List<Glow> {
  @cones.map(lit => {
    shape = lit.cone.solid(lit.drawn_length(@body_radius))
    start = lens.project(lit.cone.frame.origin)
    spread = shape.corners.map(corner => (lens.project(corner) - start).length()).max()
    Glow {
      item: lit.item,
      start,
      spread: spread else panic("a solid has corners"),
      outline: visible_facets(shape, lens).map(facet => outline(facet.corners, lens)).join(""),
      rim: outline(shape.front(), lens),
      hits: lit.hits.map(hit => lens.project(hit.1)),
      is_far: not lens.sees(lit.item.spot.face.normal()),
    }
  })
}

// Exhaust is drawn to its reach. A view has no end, so it's drawn to just past whatever it meets.
fn LitCone.drawn_length(self, usual_slant: F64) -> F64 {
  if @cone.reach is some(reach) { return reach }
  var length = usual_slant * @cone.half_angle.to_radians().cos()
  for hit in @hits {
    length = max(length, 1.1 * (hit.1 - @cone.frame.origin).dot(@cone.frame.out))
  }

  length
}

fn visible_facets(solid: Solid, lens: Lens) -> List<Facet> {
  solid.facets.filter(facet => lens.sees(facet.plane.normal))
}

fn outline(corners: [Vector], lens: Lens) -> Text {
  path_of(corners.map(corner => lens.project(corner)))
}
