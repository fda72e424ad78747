// A set of the whole degrees, from 0 to 179, through which the wings turn.
import ./wings { Run, WingAngle }

pub type Degrees { marks: List<Bool> } where marks.size == 180

// The degrees that pass a test.
pub fn Degrees.new(is_in: fn(WingAngle) -> Bool) -> Degrees {
  Degrees { marks: List.filled_by(180, angle => is_in(angle)) }
}

// The same for a proof, which can't call `new`, since it may not assume that the test returns.
pub spec fn Degrees.passing(is_in: fn(WingAngle) -> Bool) -> Degrees {
  Degrees { marks: range_list(0, 180).map(angle => is_in(angle)) }
}

// The degrees that are passed on the way up from one to another, where 0 follows 179.
pub fn span(from: WingAngle, to: WingAngle) -> Degrees {
  claim every angle: WingAngle {
    result.has(angle) == ((angle - from + 180) % 180 <= (to - from + 180) % 180)
  }

  Degrees(angle => if from <= to { from <= angle <= to } else { from <= angle or angle <= to })
}

pub fn Degrees.has(self, angle: WingAngle) -> Bool { @marks[angle] }

pub fn Degrees.is_empty(self) -> Bool { not @marks.has(true) }

pub fn Degrees.is_whole_turn(self) -> Bool { not @marks.has(false) }

// Whether this has each degree of the run, and neither of those next to it.
pub spec fn Degrees.is_run(self, run: Run) -> Bool {
  run.first <= run.last and every angle: WingAngle {
    if run.first - 1 <= angle <= run.last + 1 { @has(angle) == (run.first <= angle <= run.last) }
  }
}

// The unbroken runs, in rising order. None goes on from 179 to 0.
pub fn Degrees.runs(self) -> List<Run> {
  claim every run: Run { result.has(run) == @is_run(run) }
  claim result.all_distinct(it => it)
  claim every angle: WingAngle {
    @has(angle) == any run in result { run.has(angle) }
  }

  claim every j in 0..result.size {
    every i in 0..j { result[i].last + 1 < result[j].first }
  }

  var runs = List<Run>(), first = 0
  for angle in 0..180 {
    invariant 0 <= first <= angle and every earlier in first..angle { @has(earlier) }

    // The run that's under way can't reach back any farther.
    invariant first == 0 or not @has(first - 1)
    invariant every run: Run { runs.has(run) == (run.last < angle and @is_run(run)) }
    invariant every earlier in 0..angle {
      if @has(earlier) and (earlier < first or angle == 180 or not @has(angle)) {
        any run in runs { run.first <= earlier <= run.last }
      }
    }

    if not @has(angle) {
      first = angle + 1
    } else if angle == 179 or not @has(angle + 1) {
      runs.push(Run { first, last: angle })
    }
  }

  runs
}

// The whole of a run, given a part of it.
pub spec fn Degrees.whole_run(self, part: Run) -> Run {
  require part.first <= part.last and every angle in part.first..=part.last { @has(angle) }
  claim @is_run(result) and result.first <= part.first and part.last <= result.last
  decreases 179 - part.last + part.first

  if part.first > 0 and @has(part.first - 1) {
    @whole_run(Run { ..part, first: part.first - 1 })
  } else if part.last < 179 and @has(part.last + 1) {
    @whole_run(Run { ..part, last: part.last + 1 })
  } else {
    part
  }
}
