// A conflict only names its parts if a reader can tell their names apart.
import unicode
import ./design { Design }
import ./item { Name, max_name_length }
import ./parts { Part, is_part_of, parts_of }

// The most characters of a name's end that are kept when it's shortened.
const longest_end = 8

// What was typed, with single spaces between its words. It's none if it's too long or invisible.
pub fn typed_name(typed: Str) -> Name? {
  if as_read(typed).is_empty() { return none }
  Name.of(unicode.words(typed).join(" "))
}

// Whether any part but the item with this id has a name that reads like this one.
pub fn has_namesake(design: Design, id: u32, name: Str) -> Bool {
  wanted = as_read(name)
  parts_of(design).any(part => not part.is_item(id) and as_read(part.label()) == wanted)
}

// A name that two parts seem to share, as they may in a file.
pub fn shared_name(design: Design) -> Text? {
  all = parts_of(design).map(part => as_read(part.label()))
  all.first_where(name => all.count(other => other == name) > 1)
}

// A name for the image with this id, which reads like no other part's.
pub fn mirror_name(design: Design, id: u32, original: Name) -> Name {
  claim every part: Part {
    if is_part_of(design, part) and not part.is_item(id) {
      as_read(part.label()) != as_read(result)
    }
  }

  var number = 1
  loop {
    ending = if number == 1 { " mirror" } else { " mirror {number}" }
    start = shortened(original, max_name_length - ending.char_count())
    name = typed_name("{start}{ending}") else panic("it fits, and its ending shows")
    if not has_namesake(design, id, name) { return name }
    number += 1
  }
}

// As much of a name as fits, with no letter parted from its accents. Its end is kept, since that's
// where names tend to differ.
fn shortened(original: Str, room: Int) -> Text {
  whole = unicode.words(original).join(" ")  // A file's name may have stray spaces.
  if whole.char_count() <= room { return whole }
  name = without_mirror(whole)
  if name.char_count() <= room { return name }

  var start = name, end = name[(name.find_last(' ') else 0)..]
  while end.char_count() > longest_end { end = end[unicode.first_graphemes(end, 1).size..] }
  while "{start}…{end}".char_count() > room {
    start = start[..unicode.grapheme_start(start, start.size - 1)]
  }

  "{start}…{end}"
}

// The name without its own ending of "mirror", and any number after that.
fn without_mirror(name: Str) -> Str {
  (before, last) = name.cut_last(' ')
  is_numbered = last is some(word) and word.bytes.all(byte => byte.is_digit())
  (if is_numbered { before } else { name }).strip_suffix(" mirror") else name
}

fn as_read(name: Str) -> Text {
  visible = unicode.split_where(name, unicode.is_default_ignorable).join("")
  unicode.nfc(unicode.words(visible).join(" ")).replace("−", "-")
}

expect typed_name(" Horn\u{a0} A") == "Horn A" and typed_name("\u{ad}\u{200e}") is none
expect as_read("Horn A") != as_read("Horn a") and as_read("Horn 1 1") != as_read("Horn 11")
