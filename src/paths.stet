// Paths within the tree, such as `src/main.c`. The top of the tree is the empty path.

import ./syntax

pub type Kind = file | folder

// What a question is about: one path, or whichever entry of a folder has the best hope of being
// included. That entry's name isn't known, so it's left empty, and its path is the folder's prefix.
pub type Subject = known(Kind) | any_entry

// Each path has just one spelling. Otherwise `a/../b` would be judged by the list in `a`, and `./a`
// would slip past the line `/a`.
pub fn is_valid(path: [u8]) -> Bool {
  claim result == syntax.is_path(path)

  path.is_empty() or path.split('/').all(is_name)
}

// Returns whether this part of a path could be an entry in a folder.
pub fn is_name(part: [u8]) -> Bool {
  claim result == syntax.is_name(part)

  not part.is_empty() and part != "." and part != ".." and not part.has(0)
}

// Returns what every path inside a folder begins with: `src/` for `src`, and nothing for the top.
pub fn prefix_of(folder: [u8]) -> List<u8> {
  claim result == prefix(folder)

  if folder.is_empty() { [] } else { concat([folder, "/"]) }
}

pub spec fn prefix(folder: [u8]) -> [u8] {
  if folder.size == 0 { [] } else { folder + ['/'] }
}

// Returns the names in a prefix: `a` and `b` for `a/b/`.
pub spec fn names_in(start: [u8]) -> [[u8]] {
  parts = start.parts('/')
  parts[..parts.size - 1]
}

// Returns the depth of a prefix's folder: 2 for `a/b/`, and 0 for the top.
pub fn depth_of(start: [u8]) -> Size {
  claim result == names_in(start).size

  start.count(byte => byte == '/')
}

// A folder isn't inside itself.
pub spec fn is_inside(path: [u8], folder: [u8]) -> Bool {
  prefix(folder).is_prefix_of(path) and prefix(folder).size < path.size
}

// Returns whether `path[..at]` is some folder's prefix.
pub fn is_prefix_end(path: [u8], at: Size) -> Bool {
  require at <= path.size

  at == 0 or path[at - 1] == '/'
}

// The folders above a subject have prefixes that are shorter than this.
pub fn prefix_limit(path: [u8], subject: Subject) -> Size {
  if subject is :any_entry { path.size + 1 } else { path.size }
}
