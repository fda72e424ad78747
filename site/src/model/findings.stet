// Gathers faults into what a person reads: one finding for each problem between two parts.
import ./conflicts { Conflict, is_in_cone }
import ./design { Design }
import ./faults { Fault, Problem, find_faults, is_fault }
import ./item { Item }
import ./parts { Part, is_part_of }
import ./wings { Pose }

// One wing position in which a problem arises. The depth is in degrees, and a collision has none.
pub data Case { pose: Pose, depth: F64? }

pub data Finding { source: Item, problem: Problem, obstacle: Part, cases: List<Case> }

pub fn Finding.sentence(self) -> Text { "{@source.name} {@problem.phrase} {@obstacle.label()}" }

pub fn Finding.arises_in(self, pose: Pose) -> Bool { @cases.any(it => it.pose == pose) }

// Whether this says that something is in the item's cone, in that wing position.
pub fn Finding.blocks(self, item: Item, pose: Pose) -> Bool {
  @source.id == item.id and @problem != :collision and @arises_in(pose)
}

// No two findings of one design have the same key. They can have the same sentence, since a name
// may have a problem's phrase in it.
pub type Key = (u32, Problem, Text)

pub fn Finding.key(self) -> Key { (@source.id, @problem, @obstacle.label()) }

pub spec fn Finding.fault(self, pose: Pose) -> Fault {
  Fault { source: @source, problem: @problem, obstacle: @obstacle, pose }
}

pub spec fn Finding.reports(self, fault: Fault) -> Bool {
  any case in @cases { @fault(case.pose) == fault }
}

// Whether no finding is empty or repeats another's key, and none has a wing position twice.
pub spec fn has_no_repeats(findings: [Finding]) -> Bool {
  findings.all_distinct(it => it.key()) and every it in findings { it.has_distinct_cases() }
}

spec fn Finding.has_distinct_cases(self) -> Bool {
  not @cases.is_empty() and @cases.all_distinct(case => case.pose)
}

// Whether each fault is reported once, under its own parts and wing position, and nothing else is.
pub spec fn is_report(findings: [Finding], design: Design) -> Bool {
  has_no_repeats(findings) and every fault: Fault {
    is_fault(design, fault) == any it in findings { it.reports(fault) }
  }
}

pub fn find_all(design: Design) -> List<Finding> {
  claim is_report(result, design)
  claim every it in result {
    every case in it.cases { identical(case.depth, it.fault(case.pose).depth(design)) }
  }

  claim every pose: Pose {
    count_in(result, pose) == find_faults(design).count(it => it.pose == pose)
  }

  all = find_faults(design)
  proof keys_tell(all, design)
  gather(all, all.map(it => it.depth(design))).sorted_by(finding => finding.source.id)
}

// Whether faults that share a key differ only in their wing positions.
spec fn has_telling_keys(all: [Fault]) -> Bool {
  every a in all {
    every b in all { key_of(a) != key_of(b) or b == Fault { ..a, pose: b.pose } }
  }
}

proof fn keys_tell(all: [Fault], design: Design) {
  require every it in all {
    design.items.has(it.source) and is_part_of(design, it.obstacle)
  }

  claim has_telling_keys(all)

  parts.labels_differ(design)
}

fn gather(all: [Fault], depths: [F64?]) -> List<Finding> {
  proved require all.all_distinct(it => it) and has_telling_keys(all) and depths.size == all.size
  claim every fault: Fault {
    all.has(fault) == any it in result { it.reports(fault) }
  }

  claim has_no_repeats(result)
  claim every it in result { it.has_depths_from(all, depths) }
  claim every pose: Pose { count_in(result, pose) == all.count(it => it.pose == pose) }

  var found = Map<Key, Finding>()
  for done, fault in all {
    invariant every _, it in found { it.has_depths_from(all, depths) }
    invariant every pose: Pose {
      count_in(found.values(), pose) == all[..done].count(it => it.pose == pose)
    }

    invariant every key, it in found { it.key() == key and it.has_distinct_cases() }
    invariant every _, it in found {
      every case in it.cases { all[..done].has(it.fault(case.pose)) }
    }

    invariant every earlier in all[..done] {
      found.get(key_of(earlier)) is some(it) and it.reports(earlier)
    }

    first = Finding {
      source: fault.source,
      problem: fault.problem,
      obstacle: fault.obstacle,
      cases: [],
    }

    prove if found.get(key_of(fault)) is some(it) {
      all[..done].has(it.fault(it.cases[0].pose)) and it.fault(fault.pose) == fault
    }

    prove not all[..done].has(fault)
    edit finding = found.get_or_insert(first.key(), first)
    prove finding.fault(fault.pose) == fault
    prove every case in finding.cases { case.pose != fault.pose }
    finding.cases.push(Case { pose: fault.pose, depth: depths[done] })
    prove finding.reports(fault) and finding.has_distinct_cases()
    prove finding.has_depths_from(all, depths)
  }

  found.values()
}

spec fn Finding.has_depths_from(self, all: [Fault], depths: [F64?]) -> Bool {
  every case in @cases {
    any i, fault in all {
      fault == @fault(case.pose) and i < depths.size and identical(case.depth, depths[i])
    }
  }
}

spec fn key_of(fault: Fault) -> Key { (fault.source.id, fault.problem, fault.obstacle.label()) }

pub fn count_in(findings: [Finding], pose: Pose) -> Int { findings.count(it => it.arises_in(pose)) }

// How one item's cone fares in one wing position.
pub type Status = off | clear | blocked

pub fn status_of(findings: [Finding], item: Item, pose: Pose) -> Status {
  // A cone that wasn't checked is never called clear.
  claim (result == :off) == not item.operates_in(pose)
  claim (result == :blocked)
    == (item.operates_in(pose) and any it in findings { it.blocks(item, pose) })

  if not item.operates_in(pose) { return :off }
  if findings.any(it => it.blocks(item, pose)) { :blocked } else { :clear }
}

// A cone is called clear only if every other part is out of it, and blocked only if one is in it.
pub proof fn status_is_true(findings: [Finding], design: Design, item: Item, pose: Pose) {
  require is_report(findings, design) and design.items.has(item) and design.poses().has(pose)

  claim if status_of(findings, item, pose) == :clear {
    every part: Part { not is_in_the_way(design, item, part, pose) }
  }

  claim if status_of(findings, item, pose) == :blocked {
    any part: Part { is_in_the_way(design, item, part, pose) }
  }

  problem: Problem = if item.kind == :thruster { :exhaust } else { :view }
  prove every obstacle: Part {
    if item.operates_in(pose) and is_in_the_way(design, item, obstacle, pose) {
      is_fault(design, Fault { source: item, problem, obstacle, pose })
    }
  }

  prove every it in findings {
    if it.blocks(item, pose) {
      is_fault(design, it.fault(pose)) and is_in_the_way(design, item, it.obstacle, pose)
    }
  }
}

spec fn is_in_the_way(design: Design, item: Item, part: Part, pose: Pose) -> Bool {
  is_part_of(design, part)
    and part != :equipment(item)
    and is_in_cone(design, Conflict { source: item, obstacle: part, pose })
}

// The page says "No conflicts" just when the design has no fault.
pub proof fn verdict_is_true(findings: [Finding], design: Design) {
  require is_report(findings, design)

  claim findings.is_empty() == every fault: Fault { not is_fault(design, fault) }

  prove if findings.first() is some(it) { is_fault(design, it.fault(it.cases[0].pose)) }
}

// The faults that the findings report, in the order that they're read.
pub spec fn faults_in(findings: [Finding]) -> [Fault] {
  findings.flat_map(it => it.cases.map(case => it.fault(case.pose)))
}

// Whoever goes through every case of every finding meets each fault once, and nothing else.
pub proof fn lists_each_fault_once(findings: [Finding], design: Design) {
  require is_report(findings, design)

  claim every fault: Fault { faults_in(findings).has(fault) == is_fault(design, fault) }
  claim faults_in(findings).all_distinct(it => it)

  lists_what_is_reported(findings)
}

proof fn lists_what_is_reported(findings: [Finding]) {
  require has_no_repeats(findings)

  claim every fault: Fault {
    faults_in(findings).has(fault) == any it in findings { it.reports(fault) }
  }

  claim faults_in(findings).all_distinct(it => it)

  if findings.last() is some(last) {
    rest = findings[..findings.size - 1]
    lists_what_is_reported(rest)
    added = last.cases.map(case => last.fault(case.pose))
    prove faults_in(findings) == faults_in(rest) + added
    prove every fault: Fault { added.has(fault) == last.reports(fault) }
    prove every fault in added { not faults_in(rest).has(fault) }
  }
}

// A depth that would round to nothing is still shown as something.
pub fn depth_text(depth: F64) -> Text {
  if depth < 0.05 { "<0.1°" } else { "{depth.to_fixed(1)}°" }
}
