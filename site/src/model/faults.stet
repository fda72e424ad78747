// Lists conflicts, blockages, clashes and strikes together, as all that's wrong with a design.
import ./blockages { Blockage, find_blockages, is_blockage }
import ./clashes { Clash, find_clashes, is_clash }
import ./conflicts { Conflict, find_conflicts, is_conflict }
import ./design { Design }
import ./item { Item }
import ./parts { Part }
import ./scans { Scan }
import ./strikes { Strike, find_strikes, is_strike }
import ./sweep { Sweep }
import ./wings { Phase }

// The phrase goes between the names of the two parts.
pub table Problem | phrase: Str {
  view            | "view blocked by"
  exhaust         | "exhaust hits"
  collision       | "collides with"
}

// One problem between two parts, in one wing position or through one run.
pub data Fault { source: Item, problem: Problem, obstacle: Part, phase: Phase }

pub spec fn is_fault(design: Design, it: Fault) -> Bool {
  claim if result {
    design.items.has(it.source) and parts.is_part_of(design, it.obstacle)
  }

  match it.phase {
    :at(pose) => {
      conflict = Conflict { source: it.source, obstacle: it.obstacle, pose }
      match it.problem {
        :view => it.source.kind != :thruster and is_conflict(design, conflict)
        :exhaust => it.source.kind == :thruster and is_conflict(design, conflict)
        :collision => is_clash(design, Clash { item: it.source, other: it.obstacle, pose })
      }
    }
    :turning(run) => {
      blockage = Blockage { source: it.source, obstacle: it.obstacle, run }
      match it.problem {
        :view => it.source.kind != :thruster and is_blockage(design, blockage)
        :exhaust => it.source.kind == :thruster and is_blockage(design, blockage)
        :collision =>
          it.obstacle is :wing(face) and is_strike(design, Strike { item: it.source, face, run })
      }
    }
  }
}

fn cone_problem(source: Item) -> Problem {
  if source.kind.beam == :exhaust { :exhaust } else { :view }
}

// Any scans that are known only save time.
pub fn find_faults(design: Design, sweep: Sweep, known: [Scan]) -> List<Fault> {
  proved require sweep.is_for(design)
  claim every it: Fault { result.has(it) == is_fault(design, it) }
  claim result.all_distinct(it => it)

  obstructions = find_conflicts(design).map(it => {
    Fault {
      source: it.source,
      problem: cone_problem(it.source),
      obstacle: it.obstacle,
      phase: :at(it.pose),
    }
  })

  shadows = find_blockages(design, sweep, known).map(it => {
    Fault {
      source: it.source,
      problem: cone_problem(it.source),
      obstacle: it.obstacle,
      phase: :turning(it.run),
    }
  })

  collisions = find_clashes(design).map(it => {
    Fault { source: it.item, problem: :collision, obstacle: it.other, phase: :at(it.pose) }
  })

  jams = find_strikes(design, sweep).map(it => {
    Fault {
      source: it.item,
      problem: :collision,
      obstacle: :wing(it.face),
      phase: :turning(it.run),
    }
  })

  prove every it: Fault {
    obstructions.has(it)
      == (it.phase is :at(_) and it.problem != :collision and is_fault(design, it))
  }

  prove every it: Fault {
    collisions.has(it) == (it.phase is :at(_) and it.problem == :collision and is_fault(design, it))
  }

  prove every it: Fault {
    shadows.has(it)
      == (it.phase is :turning(_) and it.problem != :collision and is_fault(design, it))
  }

  prove every it: Fault {
    jams.has(it) == (it.phase is :turning(_) and it.problem == :collision and is_fault(design, it))
  }

  obstructions + shadows + collisions + jams
}

// How many degrees the obstacle comes into the cone, at most. A collision has no depth.
pub fn Fault.depth(self, design: Design, sweep: Sweep, known: [Scan]) -> F64? {
  if @problem == :collision { return none }
  match @phase {
    :at(pose) => Conflict { source: @source, obstacle: @obstacle, pose }.depth(design)
    :turning(run) =>
      Blockage { source: @source, obstacle: @obstacle, run }.depth(design, sweep, known)
  }
}
