// Someone who spells out a path in a list expects it to be excluded, however freely they or their
// tools escape it. This builds each line from its answer, so it needs no model.

import /pathskip { Tree }

// Each of these means something in a line, but may also be in a name.
const special = ascii_set(`*?[\ !#`)

const letters: List<Text> = [
  "a",
  "é",
  ".",
  "]",
  "-",
  "^",
  ":",
  "\t",
  "*",
  "?",
  "[",
  `\`,
  " ",
  "!",
  "#",
]

data Letter { pick: u8, is_escaped: Bool }

data Name { letters: List<Letter>, is_slash_escaped: Bool }

data Spelling { path: Text = "", line: Text = "" }

fn Spelling.add(edit self, char: Str, is_escaped: Bool) {
  @path.add(char)
  if is_escaped or special.has(char[0]) { @line.add(`\`) }
  @line.add(char)
}

test "a line that spells out a path excludes it, whatever is escaped" (
  first: Name,
  rest: List<Name>,
) {
  var spelling = Spelling {}
  for at, name in [first] + rest {
    if at > 0 { spelling.add("/", name.is_slash_escaped) }
    for letter in name.letters {
      spelling.add(letters[Int(letter.pick) % letters.size], letter.is_escaped)
    }

    // This keeps the name from being empty, `.` or `..`.
    if name.letters.size < 3 { spelling.add("n", is_escaped: false) }
  }

  var tree = Tree.new()
  tree.set_list("", each("", "/") + spelling.line + each("", "\n", "\r", "\r\n"))
  expect not tree.decide(spelling.path, :file).is_included
  expect tree.decide(spelling.path + "x", :file).is_included
}
