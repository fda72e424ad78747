// The whole degrees at which an item is off, though it operates through the rest of the turn.
import json { Json }
import ./degrees { Degrees }
import ./wings { Run, WingAngle }

pub type KeepOuts { pub readonly runs: List<Run> }
  claim every run in @runs { run.first <= run.last }
  // They're in rising order, and none overlaps or adjoins another.
  // allow(slow-guard): There are at most 90.
  claim every j in 0..@runs.size {
    every i in 0..j { @runs[i].last + 1 < @runs[j].first }
  }
  // The item is left some degree at which to operate.
  claim any angle in 0..180 {
    every run in @runs { angle < run.first or run.last < angle }
  }

pub KeepOuts is Json

pub fn KeepOuts.new() -> KeepOuts {
  claim result.runs.is_empty()

  KeepOuts { runs: [] }
}

pub fn KeepOuts.has(self, angle: WingAngle) -> Bool {
  claim result == any run in @runs { run.first <= angle <= run.last }

  @runs.any(run => run.has(angle))
}

pub fn KeepOuts.has_all(self, degrees: Degrees) -> Bool {
  claim result == every angle: WingAngle { @has(angle) or not degrees.has(angle) }

  for angle in 0..180 {
    if degrees.has(angle) and not @has(angle) { return false }
  }

  true
}

// These and the added degrees together, or none if that would be all 180.
pub fn KeepOuts.plus(self, added: Degrees) -> KeepOuts? {
  claim (result is none) == every angle: WingAngle { @has(angle) or added.has(angle) }
  claim if result is some(more) {
    every angle: WingAngle { more.has(angle) == (@has(angle) or added.has(angle)) }
  }

  all = Degrees(angle => @has(angle) or added.has(angle))
  if all.is_whole_turn() { none } else { KeepOuts { runs: all.runs() } }
}

pub fn KeepOuts.minus(self, removed: Run) -> KeepOuts {
  claim every angle: WingAngle {
    result.has(angle) == (@has(angle) and not (@runs.has(removed) and removed.has(angle)))
  }

  var runs = copy @runs
  if runs.find(removed) is some(index) { _ = runs.remove(index) }
  KeepOuts { runs }
}
