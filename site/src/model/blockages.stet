// Finds what's in the cones that operate through the whole turn, at every whole degree.
import ./conflicts { Conflict, is_real }
import ./design { Design }
import ./item { Item }
import ./mount { cone_of }
import ./parts { Part, Placed, assemble }
import ./runs { runs_of }
import ./scans { Scan, scan_of }
import ./sweep { Sweep }
import ./wings { Run, WingAngle }

// The obstacle is in the source's cone all through the run.
pub data Blockage { source: Item, obstacle: Part, run: Run }

pub fn Blockage.at(self, angle: WingAngle) -> Conflict {
  Conflict { source: @source, obstacle: @obstacle, pose: :deployed(angle) }
}

// Whether the cone is on and blocked at each degree of the run, and at neither of those next to it.
pub spec fn is_blockage(design: Design, it: Blockage) -> Bool {
  (first, last) = (it.run.first, it.run.last)
  design.items.has(it.source)
    and it.source.way == :whole_turn
    and first <= last
    and is_real(design, it.at(first))
    and every angle: WingAngle {
      if first - 1 <= angle <= last + 1 {
        is_real(design, it.at(angle)) == (first <= angle <= last)
      }
    }
}

pub fn find_blockages(design: Design, sweep: Sweep, known: [Scan]) -> List<Blockage> {
  proved require sweep.is_for(design)
  claim every it: Blockage { result.has(it) == is_blockage(design, it) }
  claim result.all_distinct(it => it)

  placed = assemble(design, :folded)
  var found = List<Blockage>()
  for source in design.items { found += blockages_of(design, sweep, known, source, placed) }
  found
}

fn blockages_of(
  design: Design,
  sweep: Sweep,
  known: [Scan],
  source: Item,
  placed: [Placed],
) -> List<Blockage> {
  proved require sweep.is_for(design) and design.items.has(source)
  proved require parts.is_assembly(placed, design, :folded)
  claim every it: Blockage {
    result.has(it) == (it.source == source and is_blockage(design, it))
  }

  claim result.all_distinct(it => it)

  var found = List<Blockage>()
  if not source.has_turning_cone() { return found }
  (beam, scan) = (cone_of(design.body, source), scan_of(design, sweep, source, known))
  operating = runs_of(List.filled_by(180, angle => source.operates_in(:deployed(angle))))
  for other in placed {
    runs = if other.part is :wing(face) {
      runs_of(scan.depths(face).map(depth => depth is not none))
    } else if not other.part.is_item(source.id) and beam.deepest(other.solids) is not none {
      copy operating  // Only the wings move, so any other part is in the cone all the way round.
    } else {
      continue
    }

    found += runs.map(run => Blockage { source: copy source, obstacle: other.part, run })
  }

  found
}

// The most degrees that the obstacle comes in from the cone's edge, anywhere in the run.
pub fn Blockage.depth(self, design: Design, sweep: Sweep, known: [Scan]) -> F64 {
  :wing(face) = @obstacle else return @at(@run.first).depth(design)
  scan = scan_of(design, sweep, @source, known)
  var greatest = depth_at(scan.depths(face), @run.first)
  for angle in @run.first..=@run.last {
    depth = depth_at(scan.depths(face), angle)
    if depth > greatest { greatest = depth }
  }

  greatest
}

// The lowest degree of the run whose depth is the greatest, to the three decimals of the CSV.
pub fn Blockage.deepest_angle(self, design: Design, sweep: Sweep, known: [Scan]) -> WingAngle {
  :wing(face) = @obstacle else return @run.first
  scan = scan_of(design, sweep, @source, known)
  greatest = @depth(design, sweep, known).to_fixed(3)
  for angle in @run.first..=@run.last {
    if depth_at(scan.depths(face), angle).to_fixed(3) == greatest { return angle }
  }

  panic("the greatest depth is at some degree of the run")
}

fn depth_at(depths: [F64?], angle: WingAngle) -> F64 {
  depths[angle] else panic("a wing is in the cone all through its run")
}
