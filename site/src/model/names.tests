import ../helpers/designs { design_of }
import ./item { Item }

// The name for an image of the first of these.
fn name_beside(names: [Text]) -> Text {
  items = List.filled_by(names.size, i => Item(u32(i), names[i], :box))
  mirror_name(design_of(items), 99, items[0].name)
}

test name_beside {
  ["Jet"]                               => "Jet mirror"
  ["Jet mirror"]                        => "Jet mirror mirror"
  ["Jet", "Jet mirror", "Jet mirror 2"] => "Jet mirror 3"
  ["Jet", "Jet\u{a0}mirror"]            => "Jet mirror 2"
  ["Seventeen letters"]                 => "Seventeen letters mirror"
  ["Forward navigation light"]          => "Forward na… light mirror"
  ["Sixteen letters, and so"]           => "Sixteen lette… so mirror"
  ["Seventeen letters", "Seventeen letters mirror"] => "Sevent… letters mirror 2"
  ["Trim thruster mirror"]              => "Trim thruster mirror 2"
  ["Trim thruster mirror 2", "Trim thruster mirror"] => "Trim thruster mirror 3"
  ["Sixteen letters e\u{301}"]          => "Sixteen lette… e\u{301} mirror"
  ["Reaction wheel pack B"]             => "Reaction wheel… B mirror"
  ["Magnetometer_boom_tip_04"]          => "Magnetom…m_tip_04 mirror"
  ["Forward star detector"]             => "Forward …detector mirror"
  ["Cold gas nozzle 12\u{a0}"]          => "Cold gas nozz… 12 mirror"
  ["Cold gas nozz… 12 mirror"]          => "Cold gas no… 12 mirror 2"
  ["Cold gas jet mirror 12"]            => "Cold gas jet mirror"
  ["Scanning mirror drive"]             => "Scanning m… drive mirror"
  ["Sun sensor mirror", "Sun sensor mirror mirror"] => "Sun sensor mirror 2"
}

test "any name has 40 images whose names can be told apart" (original: Name) {
  var design = Design()
  for id in 0..40 {
    design.add(Item(u32(id), mirror_name(design, u32(id), original), :box))
  }

  expect shared_name(design) is none
}

table Letter | text: Str {
  plain      | "a"
  digit      | "7"
  accented   | "e\u{301}"
  space      | " "
}

type Length = Int where 14 <= it <= max_name_length

test "an image has its original's whole name, or its start and its end with a mark between" (
  ending: List<Letter>,
  length: Length,
  has_twin: Bool,
) {
  typed = ending.map(it => it.text).join("").pad_start(length, fill: 'X')
  original = typed_name(typed) else return
  var names: List<Text> = [original]
  if has_twin { names.push(name_beside(names)) }
  name = name_beside(names)
  kept = name.strip_suffix(if has_twin { " mirror 2" } else { " mirror" }) else panic("{name}")
  if original.char_count() <= (if has_twin { 15 } else { 17 }) {
    expect kept == original
    return
  }

  expect kept.contains("…")
  (start, end) = (kept.cut_text("…").0, kept.cut_text("…").1 else "")
  expect original.starts_with(start) and original.ends_with(end)
  expect not original[start.size..].starts_with("\u{301}") and not end.starts_with("\u{301}")

  // An accented letter is two characters, so it can leave one spare.
  spare = if original.contains("\u{301}") { 1 } else { 0 }
  expect name.char_count() >= max_name_length - spare
  last_word = " {original.cut_last(' ').1 else original}"
  if last_word.char_count() <= 8 {
    expect end == last_word
  } else {
    expect 8 - spare <= end.char_count() <= 8
  }
}
