// What follows from findings being a true report, and the lemmas that show they are one.
part of findings

// A cone is called clear only if every other part is out of it, and blocked only if one is in it.
pub proof fn status_is_true(findings: [Finding], design: Design, item: Item, pose: Pose) {
  require is_report(findings, design) and design.items.has(item) and design.poses().has(pose)

  claim if status_of(findings, item, pose) == :clear {
    every part: Part { not is_in_the_way(design, item, part, pose) }
  }

  claim if status_of(findings, item, pose) == :blocked {
    any part: Part { is_in_the_way(design, item, part, pose) }
  }

  problem: Problem = if item.kind == :thruster { :exhaust } else { :view }
  prove every obstacle: Part {
    if item.operates_in(pose) and is_in_the_way(design, item, obstacle, pose) {
      is_fault(design, Fault { source: item, problem, obstacle, phase: :at(pose) })
    }
  }

  prove every it in findings {
    if it.blocks(item, pose) {
      is_fault(design, it.fault(:at(pose))) and is_in_the_way(design, item, it.obstacle, pose)
    }
  }
}

spec fn is_in_the_way(design: Design, item: Item, part: Part, pose: Pose) -> Bool {
  is_part_of(design, part)
    and part != :equipment(item)
    and is_in_cone(design, Conflict { source: item, obstacle: part, pose })
}

// The page says "No conflicts" just when the design has no fault.
pub proof fn verdict_is_true(findings: [Finding], design: Design) {
  require is_report(findings, design)

  claim findings.is_empty() == every fault: Fault { not is_fault(design, fault) }

  prove if findings.first() is some(it) { is_fault(design, it.fault(it.cases[0].phase)) }
}

// A wing never jams unannounced, and nobody is sent to mend an angle at which it turns freely.
pub proof fn runs_are_true(
  findings: [Finding],
  design: Design,
  item: Item,
  face: Face,
  angle: WingAngle,
) {
  require is_report(findings, design) and design.items.has(item) and is_part_of(design, :wing(face))

  claim if is_struck(design, item, face, angle) { not findings.is_empty() }
  claim is_struck(design, item, face, angle) == any it in findings {
    it.source == item
      and it.problem == :collision
      and it.obstacle == :wing(face)
      and any case in it.cases {
        case.phase is :turning(run) and run.first <= angle <= run.last
      }
  }

  if is_struck(design, item, face, angle) {
    run = widened(design, Strike { item, face, run: Run { first: angle, last: angle } }).run
    prove is_fault(design, Fault {
      source: item,
      problem: :collision,
      obstacle: :wing(face),
      phase: :turning(run),
    })
  }

  prove every it in findings {
    every case in it.cases { is_fault(design, it.fault(case.phase)) }
  }
}

// Whoever goes through every case of every finding meets each fault once, and nothing else.
pub proof fn lists_each_fault_once(findings: [Finding], design: Design) {
  require is_report(findings, design)

  claim every fault: Fault { faults_in(findings).has(fault) == is_fault(design, fault) }
  claim faults_in(findings).all_distinct(it => it)

  lists_what_is_reported(findings)
}

proof fn lists_what_is_reported(findings: [Finding]) {
  require has_no_repeats(findings)

  claim every fault: Fault {
    faults_in(findings).has(fault) == any it in findings { it.reports(fault) }
  }

  claim faults_in(findings).all_distinct(it => it)

  if findings.last() is some(last) {
    rest = findings[..findings.size - 1]
    lists_what_is_reported(rest)
    added = last.cases.map(case => last.fault(case.phase))
    prove every fault in added { not faults_in(rest).has(fault) }
  }
}

// Whether faults that share a key differ only in their phases.
spec fn has_telling_keys(all: [Fault]) -> Bool {
  every a in all {
    every b in all { key_of(a) != key_of(b) or b == Fault { ..a, phase: b.phase } }
  }
}

proof fn keys_tell(all: [Fault], design: Design) {
  require every it in all {
    design.items.has(it.source) and is_part_of(design, it.obstacle)
  }

  claim has_telling_keys(all)

  // A key has only the obstacle's label, and this is why that's enough.
  parts.labels_differ(design)
}

spec fn Finding.has_depths_from(self, all: [Fault], depths: [F64?]) -> Bool {
  every case in @cases {
    any i, fault in all {
      fault == @fault(case.phase) and i < depths.size and identical(case.depth, depths[i])
    }
  }
}

spec fn key_of(fault: Fault) -> Key { (fault.source.id, fault.problem, fault.obstacle.label()) }
