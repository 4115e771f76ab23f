// What paths and lines mean, as README.md and NOTES.md tell it. The code is proved against this.
//
// It's never built, so it can be slow and plain. Keep it from calling the code or sharing the
// code's tables, or one slip would change both.

// A path is empty, for the top of the tree, or is names with one slash between each two.
pub spec fn is_path(path: [u8]) -> Bool {
  path.size == 0 or every part in path.parts('/') { is_name(part) }
}

pub spec fn is_name(part: [u8]) -> Bool {
  part.size > 0 and part != "." and part != ".." and every byte in part { byte != 0 }
}
