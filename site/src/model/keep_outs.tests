import ../helpers/items { kept_out }
import ./degrees { span }

fn listed(spans: [(Int, Int)]) -> Text { kept_out(spans).runs.map(run => run.label()).join(", ") }

test listed {
  [(80, 100), (67, 67)]               => "67°, 80° to 100°"
  [(80, 100), (90, 110)]              => "80° to 110°"
  [(80, 100), (102, 110), (101, 101)] => "80° to 110°"
  [(170, 10), (11, 20)]               => "0° to 20°, 170° to 179°"
  [(179, 0)]                          => "0°, 179°"
  [(91, 89)]                          => "0° to 89°, 91° to 179°"
}

test "no span may take in the whole turn" {
  (from, to) = each((0, 179), (90, 89), (179, 178))
  expect KeepOuts().plus(span(from, to)) is none
}
