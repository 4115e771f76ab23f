// What paths and lines mean, as README.md and NOTES.md tell it. The code is proved against this.
//
// It's never built, so it can be slow and plain. Keep it from calling the code or sharing the
// code's tables, or one slip would change both.

// A path is empty, for the top of the tree, or is names with one slash between each two.
pub spec fn is_path(path: [u8]) -> Bool {
  path.size == 0 or every part in path.parts('/') { is_name(part) }
}

pub spec fn is_name(part: [u8]) -> Bool {
  part.size > 0 and part != "." and part != ".." and every byte in part { byte != 0 }
}

// Text begins with a UTF-8 character, or else with one stray byte. Stray bytes are numbered after
// all of Unicode, so that none is taken for a real character.
pub spec fn first_char(text: [u8]) -> Int {
  require text.size > 0

  if utf8_whole(text, 0) { utf8_point(text, 0) } else { 0x11_0000 + text[0] }
}

pub spec fn after_char(text: [u8]) -> [u8] {
  require text.size > 0
  claim result.size < text.size

  if utf8_whole(text, 0) { text[utf8_width(text[0])..] } else { text[1..] }
}
