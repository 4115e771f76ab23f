// Tests the rules on random trees of lists, against the model or against another tree.

import random
import ./answers { copy_of }
import ./model { Entry, is_final }
import ./random_lists { few_names, paths_down_to, pick, random_world, short_line, sometimes_final }
import /pathskip { Tree }
import /src/paths { Kind }

test "each path is decided by the line that the model finds" (seed: u32) {
  (tree, model) = random_world(seed)
  for path in paths_down_to(4) {
    for kind in Kind.all {
      decision = tree.decide(path, kind)
      expected = model.deciding_line(path, kind)
      expect copy_of(decision.line) == expected
      expect decision.is_included == (expected.map(line => line.text.starts_with("!")) else true)
      expect decision.is_final == (expected.map(is_final) else false)
    }
  }
}

// Leaves a blank line for each final one, so that the others keep their numbers.
fn without_finals(entries: [Entry]) -> Text {
  entries.map(entry => if entry.text.starts_with("final:") { "" } else { entry.text }).join("\n")
}

test "a path that no final line matches is decided as if there were no final lines" (seed: u32) {
  (tree, model) = random_world(seed)
  var without = Tree.new()
  without.set_list_name(model.list_name)
  for folder, entries in model.lists { without.set_list(folder, without_finals(entries)) }

  for path in paths_down_to(4) {
    for kind in Kind.all {
      if model.final_line(path, kind) is not none { continue }
      expect tree.decide(path, kind) == without.decide(path, kind)
    }
  }
}

test "the lists' name changes no verdict or line but those of the list files" (seed: u32) {
  (tree, model) = random_world(seed)
  var unnamed = Tree.new()
  for folder, entries in model.lists {
    unnamed.set_list(folder, entries.map(entry => entry.text).join("\n"))
  }

  for path in paths_down_to(4) {
    for kind in Kind.all {
      if model.is_list_file(path, kind) and model.final_line(path, kind) is none { continue }
      expect tree.decide(path, kind) == unnamed.decide(path, kind)
    }
  }
}

test "a path that an exclusion names only comes back by an exception that names it too" (
  seed: u32,
) {
  (tree, model) = random_world(seed)
  for path in paths_down_to(4) {
    for kind in Kind.all {
      if model.lines_that_name(path, kind).last() is some(strongest)
          and not strongest.is_exception
          and not model.is_list_file(path, kind) {
        expect not tree.decide(path, kind).is_included
      }
    }
  }
}

test "below included folders, the strongest line to name a path decides, unless one is final" (
  seed: u32,
) {
  (tree, model) = random_world(seed)
  var reached = Set<Text>.of([""])
  for path in paths_down_to(4).sorted_by(each => each.size) {
    (above, name) = path.cut_last('/')
    if name is not none and not reached.has(above) { continue }
    if tree.decide(path, :folder).is_included { reached.add(path) }

    // As in git, a path that no line names is then included.
    for kind in Kind.all {
      if model.is_list_file(path, kind) { continue }
      in_git = model.lines_that_name(path, kind).last()?.is_exception else true
      expect tree.decide(path, kind).is_included
        == (in_git and model.final_line(path, kind) is none)
    }
  }
}

test "nothing in a folder that's safe to skip is included" (seed: u32) {
  (tree, model) = random_world(seed)
  for folder in paths_down_to(2) + [""] {
    if not tree.look_below(folder).is_safe_to_skip { continue }
    for rest in paths_down_to(3) {
      for kind in Kind.all {
        line = model.deciding_line("{folder}/{rest}".trim_prefix("/"), kind)
        expect line is some(cited) and not cited.text.starts_with("!")
      }
    }
  }
}

test "a folder is sealed by the line that the model finds, and is then safe to skip" (seed: u32) {
  (tree, model) = random_world(seed)
  for folder in paths_down_to(4) + [""] {
    (outlook, seal) = (tree.look_below(folder), model.seal(folder))
    expect outlook.is_sealed == (seal is not none)
    if outlook.is_sealed {
      expect outlook.is_safe_to_skip and copy_of(outlook.line) == seal
    }
  }
}

test "a folder that isn't sealed gets the answer that it would with no sealed list or final line" (
  seed: u32,
) {
  (tree, model) = random_world(seed)
  var without = Tree.new()
  for folder, entries in model.lists {
    if model.seal(folder) is none { without.set_list(folder, without_finals(entries)) }
  }

  // `without` has no name either, so a list file that's included is all that may set them apart.
  for folder in paths_down_to(4) + [""] {
    if model.seal(folder) is not none { continue }

    (outlook, plain) = (tree.look_below(folder), without.look_below(folder))
    if plain.is_safe_to_skip and model.has_included_list_file(folder) {
      expect not outlook.is_safe_to_skip and not outlook.is_sealed and outlook.line is none
    } else {
      expect outlook == plain
    }
  }
}

fn expect_same_answers(tree: Tree, other: Tree) {
  for path in paths_down_to(4) + [""] {
    expect other.look_below(path) == tree.look_below(path)
    for kind in Kind.all { expect other.decide(path, kind) == tree.decide(path, kind) }
  }
}

test "the lists in a folder that's sealed from above change no answer" (seed: u32) {
  (tree, model) = random_world(seed)
  var changed = copy tree, rng = random.new(seed)
  for folder in paths_down_to(3) {
    if (model.seal(folder) else continue).folder == folder { continue }

    lines = List.filled_by(rng.below(4), _ => sometimes_final(edit rng, short_line(edit rng)))
    changed.set_list(folder, lines.join("\n"))
  }

  expect_same_answers(tree, changed)
}

test "an excluded folder is only kept open by an exception or a list file" (seed: u32) {
  (tree, model) = random_world(seed)
  for folder in paths_down_to(3) {
    outlook = tree.look_below(folder)
    if outlook.line is some(line) {
      expect model.lists[line.folder.utf8_lossy()][line.number - 1].text.bytes == line.text
      expect outlook.is_safe_to_skip != line.text.starts_with("!")
    } else {
      expect not outlook.is_safe_to_skip
      expect tree.decide(folder, :folder).is_included or model.has_included_list_file(folder)
    }
  }
}

test "an excluded folder is only kept open by a stronger exception that could name something in it" (
  seed: u32,
) {
  (tree, model) = random_world(seed)
  for folder in paths_down_to(4) {
    exclusion = model.deciding_line(folder, :folder) else continue
    outlook = tree.look_below(folder)
    if exclusion.text.starts_with("!") or outlook.is_safe_to_skip { continue }
    if outlook.line is none and model.has_included_list_file(folder) { continue }

    expect copy_of(outlook.line) is some(cited)
      and model.could_open(cited, folder)
      and (cited.folder.size, cited.number) > (exclusion.folder.size, exclusion.number)
  }
}

// Adds enough lines that match nothing for the list to be indexed.
fn made_long(lines: [Text]) -> Text {
  (lines + List.filled_by(300, number => "/{number}")).join("\n")
}

test "making the lists long changes no answer" (seed: u32) {
  set_time_limit(120s)
  (tree, model) = random_world(seed)
  var long = copy tree
  for folder, entries in model.lists {
    long.set_list(folder, made_long(entries.map(entry => entry.text)))
  }

  expect_same_answers(tree, long)
}

test "making a list of overlapping plain lines long changes no answer" (seed: u32) {
  var rng = random.new(seed), tree = Tree.new(), long = Tree.new()
  lines = List.filled_by(rng.below(30), _ => {
    start = pick(edit rng, ["", "", "/", "**/"], 1)
    count = 1 + rng.below(3)
    path = pick(edit rng, few_names + [`\a\é`], count)
    line = start + path + pick(edit rng, ["", "", "/", "/*", "/**"], 1)
    if rng.below(2) == 0 { "!{line}" } else { sometimes_final(edit rng, line) }
  })

  folder = each("", "a")
  tree.set_list(folder, lines.join("\n"))
  long.set_list(folder, made_long(lines))
  expect_same_answers(tree, long)
}
