import ./design { design_of }
import ./item { Item }

// The name for an image of the first of these.
fn name_beside(names: [Text]) -> Text {
  items = List.filled_by(names.size, i => Item(u32(i), names[i], :box))
  mirror_name(design_of(items), 99, items[0].name)
}

test name_beside {
  ["Jet"]                               => "Jet mirror"
  ["Jet mirror"]                        => "Jet mirror mirror"
  ["Jet", "Jet mirror", "Jet mirror 2"] => "Jet mirror 3"
  ["Jet", "Jet\u{a0}mirror"]            => "Jet mirror 2"
  ["Seventeen letters"]                 => "Seventeen letters mirror"
  ["Forward navigation light"]          => "Forward navigatio mirror"
  ["Sixteen letters, and so"]           => "Sixteen letters, mirror"
  ["Seventeen letters", "Seventeen letters mirror"] => "Seventeen lette mirror 2"
  ["Trim thruster mirror"]              => "Trim thruster mirror 2"
  ["Trim thruster mirror 2", "Trim thruster mirror"] => "Trim thruster mirror 3"
  ["Sixteen letters e\u{301}"]          => "Sixteen letters mirror"
}

test "any name has 40 images whose names can be told apart" (original: Name) {
  var design = Design()
  for id in 0..40 {
    design.add(Item(u32(id), mirror_name(design, u32(id), original), :box))
  }

  expect shared_name(design) is none
}
