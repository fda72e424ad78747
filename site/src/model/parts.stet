// Puts the whole satellite together, with its wings in one position.
import ../geometry/solid { Solid }
import ./design { Design }
import ./item { Item }
import ./mount { Mount }
import ./wings { Pose, Wing }

// Anything that can get in the way.
pub type Part = equipment(Item) | wing(Wing) | body

pub fn Part.label(self) -> Text {
  match self {
    :equipment(item) => item.name
    :wing(wing) => "{wing.face.label} wing"
    :body => "Body"
  }
}

pub fn Part.is_item(self, id: u32) -> Bool { self is :equipment(item) and item.id == id }

pub fn Part.solids(self, design: Design, pose: Pose) -> List<Solid> {
  match self {
    :equipment(item) => Mount(design.body, item).solids()
    :wing(wing) => design.wings.solids(design.body, wing, pose)
    :body => [design.body.solid()]
  }
}

pub spec fn is_part_of(design: Design, part: Part) -> Bool {
  match part {
    :equipment(item) => design.items.has(item)
    :wing(_) | :body => true
  }
}

// A name in a table stands for just one part.
pub proof fn labels_differ(design: Design) {
  claim every a: Part {
    every b: Part {
      if is_part_of(design, a) and is_part_of(design, b) { a == b or a.label() != b.label() }
    }
  }
}

pub fn parts_of(design: Design) -> List<Part> {
  claim every part: Part { result.has(part) == is_part_of(design, part) }
  claim result.all_distinct(part => part)

  design.items.map(item => Part.equipment(item)) + Wing.all.map(wing => Part.wing(wing)) + [:body]
}

pub data Placed { part: Part, solids: List<Solid> }

// Whether these are just the design's parts, each once, with the solids that it has in this pose.
// The equipment comes first, in the design's order.
pub spec fn is_assembly(placed: [Placed], design: Design, pose: Pose) -> Bool {
  has_each_part = every part: Part {
    is_part_of(design, part) == any it in placed { it.part == part }
  }

  is_in_order = every i, item in design.items {
    i < placed.size and placed[i].part == :equipment(item)
  }

  has_each_part
    and is_in_order
    and placed.all_distinct(it => it.part)
    and every it in placed { identical(it.solids, it.part.solids(design, pose)) }
}

pub fn assemble(design: Design, pose: Pose) -> List<Placed> {
  claim is_assembly(result, design, pose)

  parts_of(design).map(part => Placed { part, solids: part.solids(design, pose) })
}
