// Gathers faults into what the page counts and lists: one conflict for each problem between two
// parts, with a case for each wing position or run in which it arises.
import ./collision_runs { CollisionRun, collides_with_wing }
import ./degrees { Degrees }
import ./design { Design }
import ./faults { Fault, Problem, find_faults, is_fault }
import ./item { Item }
import ./obstruction_runs { ObstructionRun }
import ./obstructions { Obstruction, is_in_cone }
import ./parts { Part, is_part_of }
import ./survey { Survey }
import ./wings { Phase, Pose, Run, Wing, WingAngle }

part proofs/conflicts

// A wing position or a run in which a problem arises. The depth is in degrees, and a collision has
// none.
pub data Case { phase: Phase, depth: F64? }

pub data Conflict { source: Item, problem: Problem, obstacle: Part, cases: List<Case> }

pub fn Conflict.sentence(self) -> Text { "{@source.name} {@problem.phrase} {@obstacle.label()}" }

// Whether this has a case for just that wing position. A run through it doesn't count.
pub fn Conflict.arises_in(self, pose: Pose) -> Bool { @cases.any(it => it.phase == :at(pose)) }

// Whether the problem is there to see with the wings in that position, listed or not.
pub fn Conflict.covers(self, pose: Pose) -> Bool { @cases.any(it => it.phase.covers(pose)) }

// Whether this says that something is in the item's cone, in that wing position, listed or not.
pub fn Conflict.blocks(self, item: Item, pose: Pose) -> Bool {
  @source.id == item.id and @problem != :collision and @covers(pose)
}

// Where to put the wings to see one of its cases. In a run, that's where the obstacle is deepest in
// the cone, or where a collision begins.
pub fn Conflict.pose_to_show(self, phase: Phase, survey: Survey) -> Pose {
  match phase {
    :at(pose) => pose
    :turning(run) if @problem == :collision => :deployed(run.first)
    :turning(run) =>
      :deployed(ObstructionRun { source: @source, obstacle: @obstacle, run }.deepest_angle(survey))
  }
}

// No two conflicts of one design have the same key. They can have the same sentence, since a name
// may have a problem's phrase in it.
pub type Key = (u32, Problem, Text)

pub fn Conflict.key(self) -> Key { (@source.id, @problem, @obstacle.label()) }

pub spec fn Conflict.fault(self, phase: Phase) -> Fault {
  Fault { source: @source, problem: @problem, obstacle: @obstacle, phase }
}

pub spec fn Conflict.reports(self, fault: Fault) -> Bool {
  any case in @cases { @fault(case.phase) == fault }
}

// Whether no conflict is empty or repeats another's key, and none has a phase twice.
pub spec fn has_no_repeats(conflicts: [Conflict]) -> Bool {
  conflicts.all_distinct(it => it.key()) and every it in conflicts { it.has_distinct_cases() }
}

spec fn Conflict.has_distinct_cases(self) -> Bool {
  not @cases.is_empty() and @cases.all_distinct(case => case.phase)
}

// Whether each fault is reported once, under its own parts and phase, and nothing else is.
pub spec fn is_report(conflicts: [Conflict], design: Design) -> Bool {
  has_no_repeats(conflicts) and every fault: Fault {
    is_fault(design, fault) == any it in conflicts { it.reports(fault) }
  }
}

pub fn find_conflicts(survey: Survey) -> List<Conflict> {
  claim is_report(result, survey.design)
  claim every it in result {
    every case in it.cases { identical(case.depth, it.fault(case.phase).depth(survey)) }
  }

  claim every pose: Pose {
    count_in(result, pose) == find_faults(survey).count(it => it.phase == :at(pose))
  }

  all = find_faults(survey)
  proof keys_tell(all, survey.design)
  gather(all, all.map(it => it.depth(survey))).sorted_by(conflict => conflict.source.id)
}

// Groups the faults by key. `depths` has the depth of each.
fn gather(all: [Fault], depths: [F64?]) -> List<Conflict> {
  proved require all.all_distinct(it => it) and has_telling_keys(all) and depths.size == all.size
  claim every fault: Fault {
    all.has(fault) == any it in result { it.reports(fault) }
  }

  claim has_no_repeats(result)
  claim every it in result { it.has_depths_from(all, depths) }
  claim every pose: Pose {
    count_in(result, pose) == all.count(it => it.phase == :at(pose))
  }

  var found = Map<Key, Conflict>()
  for done, fault in all {
    invariant every _, it in found { it.has_depths_from(all, depths) }
    invariant every pose: Pose {
      count_in(found.values(), pose) == all[..done].count(it => it.phase == :at(pose))
    }

    invariant every key, it in found { it.key() == key and it.has_distinct_cases() }
    invariant every _, it in found {
      every case in it.cases { all[..done].has(it.fault(case.phase)) }
    }

    invariant every earlier in all[..done] {
      found.get(key_of(earlier)) is some(it) and it.reports(earlier)
    }

    first = Conflict {
      source: fault.source,
      problem: fault.problem,
      obstacle: fault.obstacle,
      cases: [],
    }

    // A conflict that's already there is about the same parts, and lacks this phase.
    prove if found.get(key_of(fault)) is some(it) {
      all[..done].has(it.fault(it.cases[0].phase)) and it.fault(fault.phase) == fault
    }

    prove not all[..done].has(fault)
    edit conflict = found.get_or_insert(first.key(), first)
    prove conflict.fault(fault.phase) == fault
    prove every case in conflict.cases { case.phase != fault.phase }
    conflict.cases.push(Case { phase: fault.phase, depth: depths[done] })
    prove conflict.reports(fault) and conflict.has_distinct_cases()
    prove conflict.has_depths_from(all, depths)
  }

  found.values()
}

// How many faults there are in one wing position.
pub fn count_in(conflicts: [Conflict], pose: Pose) -> Int {
  conflicts.count(it => it.arises_in(pose))
}

// How one item's cone fares in one wing position.
pub type Status = off | clear | blocked

pub fn status_of(conflicts: [Conflict], item: Item, pose: Pose) -> Status {
  // A cone that wasn't checked is never called clear.
  claim (result == :off) == not item.operates_in(pose)
  claim (result == :blocked)
    == (item.operates_in(pose) and any it in conflicts { it.blocks(item, pose) })

  if not item.operates_in(pose) { return :off }
  if conflicts.any(it => it.blocks(item, pose)) { :blocked } else { :clear }
}

// How one item's cone fares through the whole turn.
pub fn turning_status_of(conflicts: [Conflict], item: Item) -> Status {
  claim (result == :off) == not item.has_turning_cone()

  if not item.has_turning_cone() { return :off }
  if conflicts.any(it => it.has_run_blocking(item)) { :blocked } else { :clear }
}

fn Conflict.has_run_blocking(self, item: Item) -> Bool {
  @source.id == item.id and @problem != :collision and @cases.any(it => it.phase is :turning(_))
}

// The runs of degrees at which one item's cone has this status.
pub fn degrees_with(conflicts: [Conflict], item: Item, status: Status) -> List<Run> {
  claim every angle: WingAngle {
    (status_of(conflicts, item, :deployed(angle)) == status) == any run in result { run.has(angle) }
  }

  own = conflicts.filter(it => it.source.id == item.id)
  Degrees(angle => status_of(own, item, :deployed(angle)) == status).runs()
}

// The faults that the conflicts report, in the order that they're read.
pub spec fn faults_in(conflicts: [Conflict]) -> [Fault] {
  conflicts.flat_map(it => it.cases.map(case => it.fault(case.phase)))
}

// A depth that would round to nothing is still shown as something.
pub fn depth_text(depth: F64) -> Text {
  if depth < 0.05 { "<0.1°" } else { "{depth.to_fixed(1)}°" }
}
