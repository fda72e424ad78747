// Turns a mark for each whole degree, from 0 to 179, into unbroken runs.
import ./wings { Run, WingAngle }

pub spec fn is_run(marked: [Bool], run: Run) -> Bool {
  run.first <= run.last and every angle: WingAngle {
    if run.first - 1 <= angle <= run.last + 1 { marked[angle] == (run.first <= angle <= run.last) }
  }
}

// The unbroken runs of degrees that are marked, in rising order.
pub fn runs_of(marked: [Bool]) -> List<Run> {
  require marked.size == 180
  claim every run: Run { result.has(run) == is_run(marked, run) }
  claim result.all_distinct(it => it)
  claim every angle: WingAngle {
    marked[angle] == any run in result { run.has(angle) }
  }

  claim every j in 0..result.size {
    every i in 0..j { result[i].last + 1 < result[j].first }
  }

  var runs = List<Run>(), first = 0
  for angle in 0..180 {
    invariant 0 <= first <= angle and every earlier in first..angle { marked[earlier] }

    // The run that's under way can't reach back any farther.
    invariant first == 0 or not marked[first - 1]
    invariant every run: Run { runs.has(run) == (run.last < angle and is_run(marked, run)) }
    invariant every earlier in 0..angle {
      if marked[earlier] and (earlier < first or angle == 180 or not marked[angle]) {
        any run in runs { run.first <= earlier <= run.last }
      }
    }

    if not marked[angle] {
      first = angle + 1
    } else if angle == 179 or not marked[angle + 1] {
      runs.push(Run { first, last: angle })
    }
  }

  runs
}

// The whole of a run, given a part of it.
pub spec fn whole_run(marked: [Bool], part: Run) -> Run {
  require marked.size == 180 and part.first <= part.last
  require every angle in part.first..=part.last { marked[angle] }
  claim is_run(marked, result) and result.first <= part.first and part.last <= result.last
  decreases 179 - part.last + part.first

  if part.first > 0 and marked[part.first - 1] {
    whole_run(marked, Run { ..part, first: part.first - 1 })
  } else if part.last < 179 and marked[part.last + 1] {
    whole_run(marked, Run { ..part, last: part.last + 1 })
  } else {
    part
  }
}
