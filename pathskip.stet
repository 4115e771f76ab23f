// Decides which paths nested ignore lists exclude. The caller does all disk access.
//
// A path is given from the top of the tree, with one slash between its names, as in `src/main.c`.
// The top itself is the empty path.

import ./src/ignore_list { IgnoreList, Line }
import ./src/mistake { Refusal }
import ./src/paths { Kind }

// The ignore lists of one tree of folders.
pub type Tree {
  lists: Map<List<u8>, IgnoreList>,  // Each is kept under its folder's prefix.
}

pub data Decision {
  is_included: Bool,
  line: Line?,  // The line that decided. If none matches, the path is included.
}

export fn Tree.new() -> Tree { Tree { lists: Map() } }

// Gives a folder a list, in place of any that it had. `text` is the contents of an ignore file.
// If the call is refused, nothing changes.
export fn Tree.set_list(edit self, folder: [u8], text: [u8]) fails Refusal {
  check_path(folder)
  list = IgnoreList.parse(folder, text)
  @lists[paths.prefix_of(folder)] = list
}

// Forgets a folder's list, if it has one. The lists of its subfolders stay.
export fn Tree.remove_list(edit self, folder: [u8]) fails Refusal {
  check_path(folder)
  @lists.swap_remove(paths.prefix_of(folder))
}

// Says whether a path is included, and which line decided that.
export fn Tree.decide(self, path: [u8], kind: Kind) -> Decision fails Refusal {
  from self

  check_path(path)
  for at in reverse 0..path.size {
    if not paths.is_prefix_end(path, at) { continue }
    list = @lists.get(path[..at]) else continue
    rule = list.last_match(path[at..], kind) else continue
    return Decision { is_included: rule.is_exception, line: list.cite(rule) }
  }

  Decision { is_included: true, line: none }
}

// Returns a sentence about a refusal, for a log.
export fn explain(refusal: Refusal) -> Text {
  match refusal {
    :bad_path => "a name in the path is empty, is . or .., or has a zero byte"
    :bad_line(line) => "line {line.number}: {line.mistake.message}"
  }
}

fn check_path(path: [u8]) fails Refusal {
  if not paths.is_valid(path) { fail :bad_path }
}
