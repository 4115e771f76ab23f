// Puts the library's answers in the form that the model gives its own.

import ./model { Cited }
import /pathskip { Tree }
import /src/ignore_list { Line }
import /src/mistake { BadLine }

pub fn try_list(edit tree: Tree, folder: Str, text: Str) -> BadLine? {
  tree.set_list(folder, text) catch refusal {
    :bad_line(line) = refusal else panic("the folder's path is valid")
    return line
  }

  none
}

pub fn copy_of(line: Line?) -> Cited? {
  cited = try line
  Cited { folder: cited.folder.utf8_lossy(), number: cited.number, text: cited.text.utf8_lossy() }
}
