// Turns a mark for each whole degree, from 0 to 179, into unbroken runs.
import ./wings { Run, WingAngle }

pub spec fn is_run(marked: [Bool], run: Run) -> Bool {
  run.first <= run.last and every angle: WingAngle {
    if run.first - 1 <= angle <= run.last + 1 { marked[angle] == (run.first <= angle <= run.last) }
  }
}

// The unbroken runs of degrees that are marked, in rising order.
pub fn runs_of(marked: [Bool]) -> List<Run> {
  require marked.size == 180
  claim every run: Run { result.has(run) == is_run(marked, run) }
  claim result.all_distinct(it => it)
  claim every angle: WingAngle {
    marked[angle] == any run in result { run.has(angle) }
  }

  claim every j in 0..result.size {
    every i in 0..j { result[i].last + 1 < result[j].first }
  }

  var runs = List<Run>(), first = 0
  for angle in 0..180 {
    invariant 0 <= first <= angle and every earlier in first..angle { marked[earlier] }
    invariant first == 0 or not marked[first - 1]
    invariant every run: Run { runs.has(run) == (run.last < angle and is_run(marked, run)) }

    if not marked[angle] {
      first = angle + 1
    } else if angle == 179 or not marked[angle + 1] {
      runs.push(Run { first, last: angle })
    }
  }

  runs
}
