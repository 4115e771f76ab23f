// Paths within the tree.

pub type Kind = file | folder

// Returns whether this part of a path could be an entry in a folder.
pub fn is_name(part: [u8]) -> Bool {
  not part.is_empty() and part != "." and part != ".." and not part.has(0)
}
