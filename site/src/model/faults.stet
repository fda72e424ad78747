// Lists all that's wrong with a design. There are two problems, and each is found in two ways:
//
//                              In one wing position    Through a run of degrees
//     A part is in a cone      Obstruction             ObstructionRun
//     Two parts overlap        Collision               CollisionRun
import ./collision_runs { CollisionRun, find_collision_runs, is_collision_run }
import ./collisions { Collision, find_collisions, is_collision }
import ./design { Design }
import ./item { Item }
import ./obstruction_runs { ObstructionRun, find_obstruction_runs, is_obstruction_run }
import ./obstructions { Obstruction, find_obstructions, is_obstruction }
import ./parts { Part }
import ./survey { Survey }
import ./wings { Phase }

// The phrase goes between the names of the two parts.
pub table Problem | phrase: Str {
  view            | "view blocked by"
  exhaust         | "exhaust hits"
  collision       | "collides with"
}

// Any one of the four: a problem between two parts, in one wing position or through one run.
pub data Fault { source: Item, problem: Problem, obstacle: Part, phase: Phase }

pub spec fn is_fault(design: Design, it: Fault) -> Bool {
  claim if result {
    design.items.has(it.source) and parts.is_part_of(design, it.obstacle)
  }

  match it.phase {
    :at(pose) => {
      obstruction = Obstruction { source: it.source, obstacle: it.obstacle, pose }
      match it.problem {
        :view => it.source.kind != :thruster and is_obstruction(design, obstruction)
        :exhaust => it.source.kind == :thruster and is_obstruction(design, obstruction)
        :collision => is_collision(design, Collision { item: it.source, other: it.obstacle, pose })
      }
    }
    :turning(run) => {
      obstruction_run = ObstructionRun { source: it.source, obstacle: it.obstacle, run }
      match it.problem {
        :view => it.source.kind != :thruster and is_obstruction_run(design, obstruction_run)
        :exhaust => it.source.kind == :thruster and is_obstruction_run(design, obstruction_run)
        :collision => it.obstacle is :wing(wing)
          and is_collision_run(design, CollisionRun { item: it.source, wing, run })
      }
    }
  }
}

fn cone_problem(source: Item) -> Problem {
  if source.kind.beam == :exhaust { :exhaust } else { :view }
}

pub fn find_faults(survey: Survey) -> List<Fault> {
  claim every it: Fault { result.has(it) == is_fault(survey.design, it) }
  claim result.all_distinct(it => it)

  obstructions = find_obstructions(survey.design).map(it => {
    Fault {
      source: it.source,
      problem: cone_problem(it.source),
      obstacle: it.obstacle,
      phase: :at(it.pose),
    }
  })

  obstruction_runs = find_obstruction_runs(survey).map(it => {
    Fault {
      source: it.source,
      problem: cone_problem(it.source),
      obstacle: it.obstacle,
      phase: :turning(it.run),
    }
  })

  collisions = find_collisions(survey.design).map(it => {
    Fault { source: it.item, problem: :collision, obstacle: it.other, phase: :at(it.pose) }
  })

  collision_runs = find_collision_runs(survey).map(it => {
    Fault {
      source: it.item,
      problem: :collision,
      obstacle: :wing(it.wing),
      phase: :turning(it.run),
    }
  })

  prove every it: Fault {
    obstructions.has(it)
      == (it.phase is :at(_) and it.problem != :collision and is_fault(survey.design, it))
  }

  prove every it: Fault {
    collisions.has(it)
      == (it.phase is :at(_) and it.problem == :collision and is_fault(survey.design, it))
  }

  prove every it: Fault {
    obstruction_runs.has(it)
      == (it.phase is :turning(_) and it.problem != :collision and is_fault(survey.design, it))
  }

  prove every it: Fault {
    collision_runs.has(it)
      == (it.phase is :turning(_) and it.problem == :collision and is_fault(survey.design, it))
  }

  obstructions + obstruction_runs + collisions + collision_runs
}

// How many degrees the obstacle comes into the cone, at most. A collision has no depth.
pub fn Fault.depth(self, survey: Survey) -> F64? {
  if @problem == :collision { return none }
  match @phase {
    :at(pose) => Obstruction { source: @source, obstacle: @obstacle, pose }.depth(survey.design)
    :turning(run) => ObstructionRun { source: @source, obstacle: @obstacle, run }.depth(survey)
  }
}
