// What follows from conflicts being a true report, and the lemmas that show they are one.
part of conflicts

// A cone is called clear only if every other part is out of it, and blocked only if one is in it.
// That goes for every whole degree, listed or not.
pub proof fn status_is_true(conflicts: [Conflict], design: Design, item: Item, pose: Pose) {
  require is_report(conflicts, design) and design.items.has(item) and design.poses() returns _

  claim if status_of(conflicts, item, pose) == :clear {
    every part: Part { not is_in_the_way(design, item, part, pose) }
  }

  claim if status_of(conflicts, item, pose) == :blocked {
    any part: Part { is_in_the_way(design, item, part, pose) }
  }

  prove every part: Part {
    (item.operates_in(pose) and is_in_the_way(design, item, part, pose))
      == any it in conflicts { it.blocks(item, pose) and it.obstacle == part }
  } by {
    blocks_are_true(conflicts, design, item, part, pose)
  }
}

// Wherever an item operates, nothing that's in its cone goes unreported, and nothing is reported
// where it's off.
pub proof fn blocks_are_true(
  conflicts: [Conflict],
  design: Design,
  item: Item,
  part: Part,
  pose: Pose,
) {
  require is_report(conflicts, design) and design.items.has(item) and design.poses() returns _

  claim (item.operates_in(pose) and is_in_the_way(design, item, part, pose))
    == any it in conflicts { it.blocks(item, pose) and it.obstacle == part }

  prove every it in conflicts {
    every case in it.cases { is_fault(design, it.fault(case.phase)) }
  }

  if pose is :deployed(angle) {
    obstruction_runs_are_true(conflicts, design, item, part, angle)
  }

  // That covers a degree that isn't a wing position. One that is has a fault of its own.
  if design.poses().has(pose)
      and item.operates_in(pose)
      and is_in_the_way(design, item, part, pose) {
    problem: Problem = if item.kind == :thruster { :exhaust } else { :view }
    fault = Fault { source: item, problem, obstacle: part, phase: :at(pose) }
    prove is_fault(design, fault)
  }
}

// A cone's runs name just the degrees at which it's on and the part is in it. One that operates at
// its ticked angles, as all did before there were keep-outs, has no runs.
pub proof fn obstruction_runs_are_true(
  conflicts: [Conflict],
  design: Design,
  item: Item,
  part: Part,
  angle: WingAngle,
) {
  require is_report(conflicts, design) and design.items.has(item)

  spec is_blocked = item.has_turning_cone()
    and not item.keep_outs.has(angle)
    and is_in_the_way(design, item, part, :deployed(angle))
  claim is_blocked == any it in conflicts {
    it.source == item
      and it.problem != :collision
      and it.obstacle == part
      and any case in it.cases {
        case.phase is :turning(run) and run.first <= angle <= run.last
      }
  }

  if is_blocked {
    obstructed = Degrees.passing(other => {
      obstructions.obstructs(design, Obstruction {
        source: item,
        obstacle: part,
        pose: :deployed(other),
      })
    })

    run = obstructed.whole_run(Run { first: angle, last: angle })
    problem: Problem = if item.kind == :thruster { :exhaust } else { :view }
    prove is_fault(design, Fault { source: item, problem, obstacle: part, phase: :turning(run) })
  }

  prove every it in conflicts {
    every case in it.cases { is_fault(design, it.fault(case.phase)) }
  }
}

// The "Turning" column calls a cone blocked just when it's blocked at some degree of the turn.
pub proof fn turning_status_is_true(conflicts: [Conflict], design: Design, item: Item) {
  require is_report(conflicts, design) and design.items.has(item) and item.has_turning_cone()
  require design.poses() returns _

  claim (turning_status_of(conflicts, item) == :blocked)
    == any angle: WingAngle { status_of(conflicts, item, :deployed(angle)) == :blocked }

  prove every it in conflicts {
    every case in it.cases { is_fault(design, it.fault(case.phase)) }
  }

  prove every it in conflicts {
    every case in it.cases {
      if it.has_run_blocking(item) and case.phase is :turning(run) {
        status_of(conflicts, item, :deployed(run.first)) == :blocked
      }
    }
  }

  prove every angle: WingAngle {
    every it in conflicts {
      if it.blocks(item, :deployed(angle)) { turning_status_of(conflicts, item) == :blocked }
    }
  } by {
    obstruction_runs_are_true(conflicts, design, item, it.obstacle, angle)
  }
}

spec fn is_in_the_way(design: Design, item: Item, part: Part, pose: Pose) -> Bool {
  is_part_of(design, part)
    and part != :equipment(item)
    and is_in_cone(design, Obstruction { source: item, obstacle: part, pose })
}

// The page says "No conflicts" just when the design has no fault.
pub proof fn verdict_is_true(conflicts: [Conflict], design: Design) {
  require is_report(conflicts, design)

  claim conflicts.is_empty() == every fault: Fault { not is_fault(design, fault) }

  prove if conflicts.first() is some(it) { is_fault(design, it.fault(it.cases[0].phase)) }
}

// A wing never hits an item unannounced, and nobody is sent to mend an angle at which it turns
// freely.
pub proof fn collision_runs_are_true(
  conflicts: [Conflict],
  design: Design,
  item: Item,
  wing: Wing,
  angle: WingAngle,
) {
  require is_report(conflicts, design) and design.items.has(item)

  claim if collides_with_wing(design, item, wing, angle) { not conflicts.is_empty() }
  claim collides_with_wing(design, item, wing, angle) == any it in conflicts {
    it.source == item
      and it.problem == :collision
      and it.obstacle == :wing(wing)
      and any case in it.cases {
        case.phase is :turning(run) and run.first <= angle <= run.last
      }
  }

  if collides_with_wing(design, item, wing, angle) {
    colliding = Degrees.passing(other => collides_with_wing(design, item, wing, other))
    run = colliding.whole_run(Run { first: angle, last: angle })
    prove collision_runs.is_collision_run(design, CollisionRun { item, wing, run })
    prove is_fault(design, Fault {
      source: item,
      problem: :collision,
      obstacle: :wing(wing),
      phase: :turning(run),
    })
  }

  prove every it in conflicts {
    every case in it.cases { is_fault(design, it.fault(case.phase)) }
  }
}

// Whoever goes through every case of every conflict meets each fault once, and nothing else.
pub proof fn lists_each_fault_once(conflicts: [Conflict], design: Design) {
  require is_report(conflicts, design)

  claim every fault: Fault { faults_in(conflicts).has(fault) == is_fault(design, fault) }
  claim faults_in(conflicts).all_distinct(it => it)

  lists_what_is_reported(conflicts)
}

proof fn lists_what_is_reported(conflicts: [Conflict]) {
  require has_no_repeats(conflicts)

  claim every fault: Fault {
    faults_in(conflicts).has(fault) == any it in conflicts { it.reports(fault) }
  }

  claim faults_in(conflicts).all_distinct(it => it)

  if conflicts.last() is some(last) {
    rest = conflicts[..conflicts.size - 1]
    lists_what_is_reported(rest)
    added = last.cases.map(case => last.fault(case.phase))
    prove every fault in added { not faults_in(rest).has(fault) }
  }
}

// Whether faults that share a key differ only in their phases.
spec fn has_telling_keys(all: [Fault]) -> Bool {
  every a in all {
    every b in all { key_of(a) != key_of(b) or b == Fault { ..a, phase: b.phase } }
  }
}

proof fn keys_tell(all: [Fault], design: Design) {
  require every it in all {
    design.items.has(it.source) and is_part_of(design, it.obstacle)
  }

  claim has_telling_keys(all)

  // A key has only the obstacle's label, and this is why that's enough.
  parts.labels_differ(design)
}

spec fn Conflict.has_depths_from(self, all: [Fault], depths: [F64?]) -> Bool {
  every case in @cases {
    any i, fault in all {
      fault == @fault(case.phase) and i < depths.size and identical(case.depth, depths[i])
    }
  }
}

spec fn key_of(fault: Fault) -> Key { (fault.source.id, fault.problem, fault.obstacle.label()) }
