// Gathers conflicts and clashes into what a person reads: one finding for each pair of parts.
import ./clashes { find_clashes }
import ./conflicts { find_conflicts }
import ./design { Design }
import ./item { Item }
import ./parts { Part }
import ./wings { Pose }

// The phrase goes between the names of the two parts.
pub table Problem | phrase: Str {
  view            | "view blocked by"
  exhaust         | "exhaust hits"
  collision       | "collides with"
}

// One wing position in which a problem arises. The depth is in degrees, and a collision has none.
pub data Case { pose: Pose, depth: F64? }

pub data Finding { source: Item, problem: Problem, obstacle: Part, cases: List<Case> }

pub fn Finding.sentence(self) -> Text { "{@source.name} {@problem.phrase} {@obstacle.label()}" }

pub fn Finding.arises_in(self, pose: Pose) -> Bool { @cases.any(it => it.pose == pose) }

// Whether this says that something is in the item's cone, in that wing position.
pub fn Finding.blocks(self, item: Item, pose: Pose) -> Bool {
  @source.id == item.id and @problem != :collision and @arises_in(pose)
}

pub fn find_all(design: Design) -> List<Finding> {
  var found = Map<(u32, Problem, Text), Finding>()
  for it in find_conflicts(design) {
    problem: Problem = if it.source.kind.beam == :exhaust { :exhaust } else { :view }
    record(edit found, it.source, problem, it.obstacle, Case {
      pose: it.pose,
      depth: it.depth(design),
    })
  }

  for it in find_clashes(design) {
    record(edit found, it.item, :collision, it.other, Case { pose: it.pose, depth: none })
  }

  found.values().sorted_by(finding => finding.source.id)
}

fn record(
  edit found: Map<(u32, Problem, Text), Finding>,
  source: Item,
  problem: Problem,
  obstacle: Part,
  case: Case,
) {
  first = Finding { source, problem, obstacle, cases: [] }
  found.get_or_insert((source.id, problem, obstacle.label()), first).cases.push(case)
}

// How one item's cone fares in one wing position.
pub type Status = off | clear | blocked

pub fn status_of(findings: [Finding], item: Item, pose: Pose) -> Status {
  // A cone that wasn't checked is never called clear.
  claim (result == :off) == not item.operates_in(pose)

  if not item.operates_in(pose) { return :off }
  if findings.any(it => it.blocks(item, pose)) { :blocked } else { :clear }
}

// A depth that would round to nothing is still shown as something.
pub fn depth_text(depth: F64) -> Text {
  if depth < 0.05 { "<0.1°" } else { "{depth.to_fixed(1)}°" }
}
