// The whole degrees at which an item is off, though it operates through the rest of the turn.
import json { Json }
import ./runs { runs_of }
import ./wings { Run, WingAngle }

pub type KeepOuts { pub readonly runs: List<Run> }
  claim every run in @runs { run.first <= run.last }
  // They're in rising order, and none overlaps or adjoins another.
  // allow(slow-guard): There are at most 90.
  claim every j in 0..@runs.size {
    every i in 0..j { @runs[i].last + 1 < @runs[j].first }
  }
  // The item is left some degree at which to operate.
  claim any angle in 0..180 {
    every run in @runs { angle < run.first or run.last < angle }
  }

pub KeepOuts is Json

pub fn KeepOuts.new() -> KeepOuts {
  claim result.runs.is_empty()

  KeepOuts { runs: [] }
}

pub fn KeepOuts.has(self, angle: WingAngle) -> Bool {
  claim result == any run in @runs { run.first <= angle <= run.last }

  @runs.any(run => run.has(angle))
}

pub fn KeepOuts.has_all(self, marked: [Bool]) -> Bool {
  require marked.size == 180
  claim result == every angle: WingAngle { @has(angle) or not marked[angle] }

  for angle in 0..180 {
    if marked[angle] and not @has(angle) { return false }
  }

  true
}

// These and the marked degrees together, or none if that would be all 180.
pub fn KeepOuts.plus(self, marked: [Bool]) -> KeepOuts? {
  require marked.size == 180
  claim (result is none) == every angle: WingAngle { @has(angle) or marked[angle] }
  claim if result is some(more) {
    every angle: WingAngle { more.has(angle) == (@has(angle) or marked[angle]) }
  }

  all = List.filled_by(180, angle => @has(angle) or marked[angle])
  if all.has(false) { KeepOuts { runs: runs_of(all) } } else { none }
}

pub fn KeepOuts.minus(self, removed: Run) -> KeepOuts {
  claim every angle: WingAngle {
    result.has(angle) == (@has(angle) and not (@runs.has(removed) and removed.has(angle)))
  }

  var runs = copy @runs
  if runs.find(removed) is some(index) { _ = runs.remove(index) }
  KeepOuts { runs }
}

// Marks the degrees that are passed on the way up from one to another, where 0 follows 179.
pub fn span(from: WingAngle, to: WingAngle) -> List<Bool> {
  claim result.size == 180 and every angle: WingAngle {
    result[angle] == ((angle - from + 180) % 180 <= (to - from + 180) % 180)
  }

  List.filled_by(180, angle => {
    if from <= to { from <= angle <= to } else { from <= angle or angle <= to }
  })
}
