// Finds what's in the cones that operate through the whole turn, at every whole degree.
import ../geometry/cone { Cone }
import ./degrees { Degrees }
import ./design { Design }
import ./item { Item }
import ./mount { cone_of }
import ./obstructions { Obstruction, depth_in_cone, obstructs }
import ./parts { Part, Placed, assemble }
import ./scans { Scan }
import ./survey { Survey }
import ./wings { Run, WingAngle }

// The obstacle is in the source's cone all through the run.
pub data ObstructionRun { source: Item, obstacle: Part, run: Run }

pub fn ObstructionRun.at(self, angle: WingAngle) -> Obstruction {
  Obstruction { source: @source, obstacle: @obstacle, pose: :deployed(angle) }
}

// Whether the cone is on and blocked at each degree of the run, and at neither of those next to it.
pub spec fn is_obstruction_run(design: Design, it: ObstructionRun) -> Bool {
  (first, last) = (it.run.first, it.run.last)
  design.items.has(it.source)
    and it.source.way == :whole_turn
    and parts.is_part_of(design, it.obstacle)
    and first <= last
    and every angle: WingAngle {
      if first - 1 <= angle <= last + 1 {
        obstructs(design, it.at(angle)) == (first <= angle <= last)
      }
    }
}

pub fn find_obstruction_runs(survey: Survey) -> List<ObstructionRun> {
  claim every it: ObstructionRun { result.has(it) == is_obstruction_run(survey.design, it) }
  claim result.all_distinct(it => it)

  placed = assemble(survey.design, :folded)
  var found = List<ObstructionRun>()
  for done, source in survey.design.items {
    invariant every it: ObstructionRun {
      found.has(it)
        == (survey.design.items[..done].has(it.source) and is_obstruction_run(survey.design, it))
    }

    invariant found.all_distinct(it => it)

    found += obstruction_runs_of(survey, source, placed)
  }

  found
}

fn obstruction_runs_of(survey: Survey, source: Item, placed: [Placed]) -> List<ObstructionRun> {
  proved require survey.design.items.has(source)
  proved require parts.is_assembly(placed, survey.design, :folded)
  claim every it: ObstructionRun {
    result.has(it) == (it.source == source and is_obstruction_run(survey.design, it))
  }

  claim result.all_distinct(it => it)

  var found = List<ObstructionRun>()
  if not source.has_turning_cone() { return found }
  (beam, scan) = (cone_of(survey.design.body, source), survey.scan_of(source))
  operating = Degrees(angle => source.operates_in(:deployed(angle)))
  for done, other in placed {
    invariant every it: ObstructionRun {
      found.has(it)
        == (it.source == source
          and is_obstruction_run(survey.design, it)
          and any earlier in placed[..done] { earlier.part == it.obstacle })
    }

    invariant found.all_distinct(it => it)

    runs = runs_obstructed_by(survey.design, source, other, beam, scan, operating)
    found += runs.map(run => ObstructionRun { source: copy source, obstacle: other.part, run })
  }

  found
}

fn runs_obstructed_by(
  design: Design,
  source: Item,
  other: Placed,
  beam: Cone,
  scan: Scan,
  operating: Degrees,
) -> List<Run> {
  proved require design.items.has(source) and source.way == :whole_turn
  proved require parts.is_part_of(design, other.part)
  proved require identical(other.solids, other.part.solids(design, :folded))
  proved require identical(beam, cone_of(design.body, source)) and scan.is_for(design, source)
  proved require every angle: WingAngle {
    operating.has(angle) == source.operates_in(:deployed(angle))
  }

  claim every run: Run {
    result.has(run)
      == is_obstruction_run(design, ObstructionRun { source, obstacle: other.part, run })
  }

  claim result.all_distinct(it => it)

  if other.part is :wing(wing) {
    depths = scan.depths(wing)
    obstructed = Degrees(angle => depths[angle] is not none)
    prove every angle: WingAngle {
      obstructed.has(angle)
        == obstructs(design, Obstruction { source, obstacle: other.part, pose: :deployed(angle) })
    }

    return obstructed.runs()
  }

  // Only the wings move, so any other part is in the cone either all the way round or not at all.
  if other.part.is_item(source.id) or beam.deepest(other.solids) is none { return [] }
  operating.runs()
}

// The most degrees that the obstacle comes in from the cone's edge, anywhere in the run.
pub fn ObstructionRun.depth(self, survey: Survey) -> F64 {
  claim if @run.first <= @run.last and every angle in @run.first..=@run.last {
    depth_in_cone(survey.design, @at(angle)) returns _
  } {
    any angle in @run.first..=@run.last {
      identical(depth_in_cone(survey.design, @at(angle)), some(result))
    }
  }

  claim every angle in @run.first..=@run.last {
    if depth_in_cone(survey.design, @at(angle)) returns found {
      found is some(depth) and not (depth > result)
    }
  }

  :wing(wing) = @obstacle else return @at(@run.first).depth(survey.design)
  scan = survey.scan_of(@source)
  greatest_in(scan.depths(wing), @run)
}

fn greatest_in(depths: [F64?], run: Run) -> F64 {
  proved require depths.size == 180
  claim run.last < run.first
    or any angle in run.first..=run.last { identical(depths[angle], some(result)) }
  claim every angle in run.first..=run.last {
    depths[angle] is some(depth) and not (depth > result)
  }

  var greatest = depth_at(depths, run.first)
  for angle in run.first..=run.last {
    depth = depth_at(depths, angle)
    if depth > greatest { greatest = depth }
  }

  greatest
}

// The lowest degree of the run whose depth is the greatest, to the three decimals of the CSV.
pub fn ObstructionRun.deepest_angle(self, survey: Survey) -> WingAngle {
  :wing(wing) = @obstacle else return @run.first
  scan = survey.scan_of(@source)
  greatest = @depth(survey).to_fixed(3)
  for angle in @run.first..=@run.last {
    if depth_at(scan.depths(wing), angle).to_fixed(3) == greatest { return angle }
  }

  panic("the greatest depth is at some degree of the run")
}

fn depth_at(depths: [F64?], angle: WingAngle) -> F64 {
  depths[angle] else panic("a wing is in the cone all through its run")
}
