// Compares the library with a slow model of the rules, which shares none of its code.

import random { Rng }
import /pathskip { Tree }
import /src/paths { Kind }

// Tries every way to share out the name among the stars.
fn name_fits(glob: [Char], name: [Char]) -> Bool {
  first = glob.first() else return name.is_empty()
  if first == '*' {
    return name_fits(glob[1..], name) or (not name.is_empty() and name_fits(glob, name[1..]))
  }

  not name.is_empty() and (first == '?' or first == name[0]) and name_fits(glob[1..], name[1..])
}

// Returns whether the parts of a pattern match the whole of a path.
fn path_fits(parts: [Str], names: [Str]) -> Bool {
  first = parts.first() else return names.is_empty()
  if names.is_empty() { return false }
  if first == "**" {
    return parts.size == 1 or path_fits(parts[1..], names) or path_fits(parts, names[1..])
  }

  name_fits(first.char_list(), names[0].char_list()) and path_fits(parts[1..], names[1..])
}

fn line_matches(line: Str, path: Str, kind: Kind) -> Bool {
  body = line.trim_prefix("!").trim_suffix("/")
  parts = body.trim_prefix("/").split('/').list()
  names = path.split('/').list()
  for end in 1..=names.size {
    if line.ends_with("/") and end == names.size and kind is :file { continue }
    start = if body.has('/') { 0 } else { end - 1 }
    if path_fits(parts, names[start..end]) { return true }
  }

  false
}

data Cited { folder: Text, number: Int, text: Text }

type Model { lists: Map<Text, List<Text>> = Map() }

// Reads every line from the top of the tree down, and keeps the last that matches.
fn Model.deciding_line(self, path: Str, kind: Kind) -> Cited? {
  var found: Cited? = none
  for folder in @lists.keys().sorted_by(key => key.size) {
    inside = path.strip_prefix(if folder == "" { "" } else { "{folder}/" }) else continue
    for index, text in @lists[folder] {
      if line_matches(text, inside, kind) { found = Cited { folder, number: index + 1, text } }
    }
  }

  found
}

// Each begins with `a`, and `a.` sorts before `a/` while `aé` sorts after it.
const few_names: List<Text> = ["a", "a.", "aé"]
const few_globs: List<Text> = ["a", "a.", "aé", "*", "*", "**", "a?", "*é", "a*"]

fn paths_down_to(depth: Int) -> List<Text> {
  if depth == 0 { return [] }
  below = paths_down_to(depth - 1)
  few_names + few_names.flat_map(name => below.map(rest => "{name}/{rest}"))
}

fn pick(edit rng: Rng, choices: [Text], count: Size) -> Text {
  List.filled_by(count, _ => choices[rng.below(choices.size)]).join("/")
}

fn random_line(edit rng: Rng) -> Text {
  bang = if rng.below(3) == 0 { "!" } else { "" }
  start = if rng.below(3) == 0 { "/" } else { "" }
  end = if rng.below(3) == 0 { "/" } else { "" }
  count = 1 + rng.below(4)
  "{bang}{start}{pick(edit rng, few_globs, count)}{end}"
}

// Sets, replaces and removes lists at random, in both.
fn random_world(seed: Int) -> (Tree, Model) {
  var rng = random.new(seed), tree = Tree.new(), model = Model {}
  for _ in 0..8 {
    depth = rng.below(3)
    folder = pick(edit rng, few_names, depth)
    if rng.below(5) == 0 {
      tree.remove_list(folder)
      model.lists.swap_remove(folder)
    } else {
      count = rng.below(5)
      lines = List.filled_by(count, _ => random_line(edit rng))
      tree.set_list(folder, lines.join("\n"))
      model.lists[folder] = lines
    }
  }

  (tree, model)
}

test "each path is decided by the line that the model finds" (seed: u32) {
  (tree, model) = random_world(seed)
  for path in paths_down_to(4) {
    for kind in Kind.all {
      decision = tree.decide(path, kind)
      expected = model.deciding_line(path, kind)
      cited = decision.line.map(line => Cited {
        folder: line.folder.utf8_lossy(),
        number: line.number,
        text: line.text.utf8_lossy(),
      })

      expect cited == expected
      expect decision.is_included == (expected.map(line => line.text.starts_with("!")) else true)
    }
  }
}

test "nothing in a folder that's safe to skip is included" (seed: u32) {
  (tree, model) = random_world(seed)
  for folder in paths_down_to(2) + [""] {
    if not tree.look_below(folder).is_safe_to_skip { continue }
    for rest in paths_down_to(3) {
      for kind in Kind.all {
        line = model.deciding_line("{folder}/{rest}".trim_prefix("/"), kind)
        expect line is some(cited) and not cited.text.starts_with("!")
      }
    }
  }
}

test "an excluded folder is only kept open by an exception" (seed: u32) {
  (tree, model) = random_world(seed)
  for folder in paths_down_to(3) {
    outlook = tree.look_below(folder)
    if outlook.line is some(line) {
      expect model.lists[line.folder.utf8_lossy()][line.number - 1].bytes == line.text
      expect outlook.is_safe_to_skip != line.text.starts_with("!")
    } else {
      expect tree.decide(folder, :folder).is_included and not outlook.is_safe_to_skip
    }
  }
}

fn words_up_to(size: Int, letters: [Str]) -> List<Text> {
  if size == 0 { return [] }
  (words_up_to(size - 1, letters) + [""]).flat_map(word => letters.map(letter => word + letter))
}

test "every short wildcard agrees with the model on every short name" {
  names = words_up_to(4, ["a", "b", "é"])
  var tree = Tree.new()
  for glob in words_up_to(5, ["a", "é", "*", "?"]) {
    tree.set_list("", glob)
    for name in names {
      expect tree.decide(name, :file).is_included != line_matches(glob, name, :file)
    }
  }
}

test "any text is either refused or usable" (picks: List<u8>, path: List<u8>) {
  pieces = concat([`[]!^-\*?/.:# a`, "\n\r", [0xc3, 0xa9]])
  text = picks.map(each => pieces[Int(each) % pieces.size])
  var tree = Tree.new()
  tree.set_list("", text) catch refusal { expect refusal is :bad_line(_) }
  for tried in [path, text] {
    _ = tree.decide(tried, :file) catch refusal { expect refusal is :bad_path }
    _ = tree.look_below(tried) catch refusal { expect refusal is :bad_path }
  }
}
