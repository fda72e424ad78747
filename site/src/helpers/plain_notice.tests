// Words the notice of moves a second time, from README.md. It calls none of model/moves.stet, so
// that a slip in that can't be in both.
import ../model/design { Design }

// What has to be said between two designs that have the same items, or nothing if none has moved.
pub fn notice_between(before: Design, after: Design) -> Text {
  var names = List<Text>()
  for i, was in before.items {
    now = after.items[i]
    if now.spot.right != was.spot.right or now.spot.up != was.spot.up { names.push(now.name) }
  }

  list = match names {
    [] => return ""
    [a] => return "Moved to fit: {a}. Undo puts it back."
    [a, b] => "{a} and {b}"
    [a, b, c] => "{a}, {b} and {c}"
    [a, b, c, ..] => "{a}, {b}, {c} and {names.size - 3} more"
  }

  "Moved to fit: {list}. Undo puts them back."
}
