import ../helpers/designs { design_of }
import ./body { Body, Spot }
import ./item { Item }

// The notice for shrinking a body that has boxes with these ids at its edge, added in this order.
fn notice_for(ids: [u32]) -> Text? {
  edge = Spot { face: :plus_z, right: 370 }
  before = design_of(
    [Item(0, "Middle", :box)] + ids.map(id => Item { ..Item(id, "Box {id}", :box), spot: edge })
  )
  var after = copy before
  after.resize(Body { ..before.body, y: 999 })
  notice_of_moves(before, after)
}

test notice_for {
  []           => none
  [1]          => "Moved to fit: Box 1. Undo puts it back."
  [2, 1]       => "Moved to fit: Box 2 and Box 1. Undo puts them back."
  [3, 1, 2]    => "Moved to fit: Box 3, Box 1 and Box 2. Undo puts them back."
  [4, 3, 2, 1] => "Moved to fit: Box 4, Box 3, Box 2 and 1 more. Undo puts them back."
}
