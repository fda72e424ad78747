// What to say when an edit has moved items to fit their faces.
import ./design { Design }

const most_named = 3

// It's none if each item that's in both designs has kept its Right and its Up.
pub fn notice_of_moves(before: Design, after: Design) -> Text? {
  claim (result is none) == every was in before.items {
    every now in after.items {
      if now.id == was.id {
        now.spot.right == was.spot.right and now.spot.up == was.spot.up
      }
    }
  }

  moved = after.items.filter(now => {
    was = before.item(now.id) else return false
    (now.spot.right, now.spot.up) != (was.spot.right, was.spot.up)
  })

  var names = moved.map(item => Text(item.name))
  if moved.size > most_named {
    names.truncate(most_named)
    names.push("{moved.size - most_named} more")
  }

  last = try names.pop()
  if names.is_empty() { return "Moved to fit: {last}. Undo puts it back." }
  "Moved to fit: {names.join(", ")} and {last}. Undo puts them back."
}
