// Makes random lines and trees, from so few names that their lines often overlap.

import random { Rng }
import ./answers { try_list }
import ./model { Model }
import /pathskip { Tree }

// Each begins with `a`, and `a.` sorts before `a/` while `aé` sorts after it.
pub const few_names: List<Text> = ["a", "a.", "aé"]
const few_globs: List<Text> = ["a", "a.", "aé", "*", "*", "**", "a?", "*é", "a*"]
const odd_globs: List<Text> = ["***", "a[!.]", "[^/]", "a[.-é]", `a\.`, `\a*`, "a[[:digit:].]"]
const odd_lines: List<Text> = ["", "  ", "#a", "# [", "a[", "!a/..", "[z-a]", `a\ `, " a"]

pub fn paths_down_to(depth: Int) -> List<Text> {
  if depth == 0 { return [] }
  below = paths_down_to(depth - 1)
  few_names + few_names.flat_map(name => below.map(rest => "{name}/{rest}"))
}

pub fn pick(edit rng: Rng, choices: [Text], count: Size) -> Text {
  List.filled_by(count, _ => choices[rng.below(choices.size)]).join("/")
}

fn random_line(edit rng: Rng) -> Text {
  if rng.below(12) == 0 { return pick(edit rng, odd_lines, 1) }

  bang = if rng.below(3) == 0 { "!" } else { "" }
  start = if rng.below(3) == 0 { "/" } else { "" }
  end = if rng.below(3) == 0 { "/" } else { "" }
  spaces = if rng.below(8) == 0 { "  " } else { "" }
  globs = if rng.below(3) == 0 { few_globs + odd_globs } else { few_globs }
  count = 1 + rng.below(4)
  "{bang}{start}{pick(edit rng, globs, count)}{end}{spaces}"
}

// Short lines overlap far more often, and half of these are exceptions.
pub fn short_line(edit rng: Rng) -> Text {
  bang = if rng.below(2) == 0 { "!" } else { "" }
  start = if rng.below(2) == 0 { "/" } else { "" }
  end = if rng.below(3) == 0 { "/" } else { "" }
  count = 1 + rng.below(2)
  "{bang}{start}{pick(edit rng, few_globs, count)}{end}"
}

pub fn sometimes_final(edit rng: Rng, line: Str) -> Text {
  if line.starts_with("!") or rng.below(4) > 0 { return line }
  pick(edit rng, ["final:", "final: ", "final:\t "], 1) + line
}

// Sets, replaces and removes lists at random, in both. Some of the lists are refused. In half of
// the worlds, the name of the lists changes at random too.
pub fn random_world(seed: Int) -> (Tree, Model) {
  var rng = random.new(seed), tree = Tree.new(), model = Model {}
  (is_crowded, has_finals, has_names) = (each(false, true), each(false, true), each(false, true))
  for _ in 0..8 {
    if has_names and rng.below(3) == 0 {
      model.list_name = pick(edit rng, few_names + [""], 1)
      tree.set_list_name(model.list_name)
    }

    depth = rng.below(3)
    folder = pick(edit rng, few_names, depth)
    if rng.below(5) == 0 {
      tree.remove_list(folder)
      model.lists.swap_remove(folder)
    } else {
      count = rng.below(if is_crowded { 7 } else { 5 })
      lines = List.filled_by(count, _ => {
        line = if is_crowded { short_line(edit rng) } else { random_line(edit rng) }
        if has_finals { sometimes_final(edit rng, line) } else { line }
      })

      ending = if rng.below(4) == 0 { "\r\n" } else { "\n" }
      expect try_list(edit tree, folder, lines.join(ending)) == model.set_list(folder, lines)
    }
  }

  (tree, model)
}
