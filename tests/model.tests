// Compares the library with a slow model of the rules, which shares none of its code.

import random { Rng }
import ./line_model { ModelLine }
import /pathskip { Tree }
import /src/ignore_list { Line }
import /src/mistake { BadLine }
import /src/paths { Kind }

data Cited { folder: Text, number: Int, text: Text }

data Entry { text: Text, meaning: ModelLine? }

type Model { lists: Map<Text, List<Entry>> = Map(), list_name: Text = "" }

// Returns the first bad line, and then changes nothing.
fn Model.set_list(edit self, folder: Str, lines: [Text]) -> BadLine? {
  var entries = List<Entry>()
  for index, text in lines {
    meaning = ModelLine.read(text) catch mistake { return BadLine { number: index + 1, mistake } }
    entries.push(Entry { text, meaning })
  }

  @lists[folder] = entries
  none
}

fn try_list(edit tree: Tree, folder: Str, text: Str) -> BadLine? {
  tree.set_list(folder, text) catch refusal {
    :bad_line(line) = refusal else panic("the folder's path is valid")
    return line
  }

  none
}

data Match { line: Cited, is_exception: Bool, depth: Int }

fn depth_of(path: Str) -> Int {
  if path == "" { 0 } else { path.split('/').count() }
}

// Lists the lines that match a path, from the weakest to the strongest.
fn Model.matches(self, path: Str, kind: Kind) -> List<Match> {
  var found = List<Match>()
  for folder in @lists.keys().sorted_by(key => key.size) {
    inside = path.strip_prefix(if folder == "" { "" } else { "{folder}/" }) else continue
    for index, entry in @lists[folder] {
      named = (entry.meaning else continue).deepest_named(inside, kind) else continue
      found.push(Match {
        line: Cited { folder, number: index + 1, text: entry.text },
        is_exception: entry.text.starts_with("!"),
        depth: depth_of(folder) + depth_of(named),
      })
    }
  }

  found
}

fn undoes(stronger: Match, weaker: Match) -> Bool {
  stronger.is_exception and not weaker.is_exception and stronger.depth >= weaker.depth
}

fn is_final(line: Cited) -> Bool { line.text.starts_with("final:") }

// Of several final lines, it's the one in the shallowest list, and the last of those there.
fn chosen_final(lines: [Cited]) -> Cited? {
  copy lines.filter(is_final).min_by(line => (depth_of(line.folder), -line.number))
}

fn Model.final_line(self, path: Str, kind: Kind) -> Cited? {
  chosen_final(@matches(path, kind).map(each => each.line))
}

// Of the wildcards in the random lines, only stars fit the name `zz`. So a line closes a folder
// just if it matches a file of that name in it.
fn Model.seal(self, folder: Str) -> Cited? { @final_line("{folder}/zz".trim_prefix("/"), :file) }

fn Model.list_files(self) -> List<Text> {
  if @list_name == "" { return [] }
  @lists.keys().map(folder => "{folder}/{@list_name}".trim_prefix("/"))
}

fn Model.is_list_file(self, path: Str, kind: Kind) -> Bool {
  kind is :file and @list_files().has(path)
}

fn Model.has_included_list_file(self, folder: Str) -> Bool {
  @list_files().any(path => {
    (folder == "" or path.starts_with("{folder}/")) and @final_line(path, :file) is none
  })
}

// Tries every pair of matching lines.
fn Model.deciding_line(self, path: Str, kind: Kind) -> Cited? {
  if @final_line(path, kind) is some(line) { return line }
  if @is_list_file(path, kind) { return none }

  found = @matches(path, kind)
  for at, each in reverse found {
    is_undone = found[at + 1..].any(stronger => undoes(stronger, each))
    if not each.is_exception and not is_undone { return each.line }
  }

  for at, each in reverse found {
    if found[..at].any(weaker => undoes(each, weaker)) { return each.line }
  }

  found.last()?.line
}

// Each begins with `a`, and `a.` sorts before `a/` while `aé` sorts after it.
const few_names: List<Text> = ["a", "a.", "aé"]
const few_globs: List<Text> = ["a", "a.", "aé", "*", "*", "**", "a?", "*é", "a*"]
const odd_globs: List<Text> = ["***", "a[!.]", "[^/]", "a[.-é]", `a\.`, `\a*`, "a[[:digit:].]"]
const odd_lines: List<Text> = ["", "  ", "#a", "# [", "a[", "!a/..", "[z-a]", `a\ `, " a"]

fn paths_down_to(depth: Int) -> List<Text> {
  if depth == 0 { return [] }
  below = paths_down_to(depth - 1)
  few_names + few_names.flat_map(name => below.map(rest => "{name}/{rest}"))
}

fn pick(edit rng: Rng, choices: [Text], count: Size) -> Text {
  List.filled_by(count, _ => choices[rng.below(choices.size)]).join("/")
}

fn random_line(edit rng: Rng) -> Text {
  if rng.below(12) == 0 { return pick(edit rng, odd_lines, 1) }

  bang = if rng.below(3) == 0 { "!" } else { "" }
  start = if rng.below(3) == 0 { "/" } else { "" }
  end = if rng.below(3) == 0 { "/" } else { "" }
  spaces = if rng.below(8) == 0 { "  " } else { "" }
  globs = if rng.below(3) == 0 { few_globs + odd_globs } else { few_globs }
  count = 1 + rng.below(4)
  "{bang}{start}{pick(edit rng, globs, count)}{end}{spaces}"
}

// Short lines overlap far more often, and half of these are exceptions.
fn short_line(edit rng: Rng) -> Text {
  bang = if rng.below(2) == 0 { "!" } else { "" }
  start = if rng.below(2) == 0 { "/" } else { "" }
  end = if rng.below(3) == 0 { "/" } else { "" }
  count = 1 + rng.below(2)
  "{bang}{start}{pick(edit rng, few_globs, count)}{end}"
}

fn sometimes_final(edit rng: Rng, line: Str) -> Text {
  if line.starts_with("!") or rng.below(4) > 0 { return line }
  pick(edit rng, ["final:", "final: ", "final:\t "], 1) + line
}

// Sets, replaces and removes lists at random, in both. Some of the lists are refused. In half of
// the worlds, the name of the lists changes at random too.
fn random_world(seed: Int) -> (Tree, Model) {
  var rng = random.new(seed), tree = Tree.new(), model = Model {}
  (is_crowded, has_finals, has_names) = (each(false, true), each(false, true), each(false, true))
  for _ in 0..8 {
    if has_names and rng.below(3) == 0 {
      model.list_name = pick(edit rng, few_names + [""], 1)
      tree.set_list_name(model.list_name)
    }

    depth = rng.below(3)
    folder = pick(edit rng, few_names, depth)
    if rng.below(5) == 0 {
      tree.remove_list(folder)
      model.lists.swap_remove(folder)
    } else {
      count = rng.below(if is_crowded { 7 } else { 5 })
      lines = List.filled_by(count, _ => {
        line = if is_crowded { short_line(edit rng) } else { random_line(edit rng) }
        if has_finals { sometimes_final(edit rng, line) } else { line }
      })

      ending = if rng.below(4) == 0 { "\r\n" } else { "\n" }
      expect try_list(edit tree, folder, lines.join(ending)) == model.set_list(folder, lines)
    }
  }

  (tree, model)
}

fn copy_of(line: Line?) -> Cited? {
  cited = try line
  Cited { folder: cited.folder.utf8_lossy(), number: cited.number, text: cited.text.utf8_lossy() }
}

test "each path is decided by the line that the model finds" (seed: u32) {
  (tree, model) = random_world(seed)
  for path in paths_down_to(4) {
    for kind in Kind.all {
      decision = tree.decide(path, kind)
      expected = model.deciding_line(path, kind)
      expect copy_of(decision.line) == expected
      expect decision.is_included == (expected.map(line => line.text.starts_with("!")) else true)
      expect decision.is_final == (expected.map(is_final) else false)
    }
  }
}

// Leaves a blank line for each final one, so that the others keep their numbers.
fn without_finals(entries: [Entry]) -> Text {
  entries.map(entry => if entry.text.starts_with("final:") { "" } else { entry.text }).join("\n")
}

test "a path that no final line matches is decided as it would be without them" (seed: u32) {
  (tree, model) = random_world(seed)
  var without = Tree.new()
  without.set_list_name(model.list_name)
  for folder, entries in model.lists { without.set_list(folder, without_finals(entries)) }

  for path in paths_down_to(4) {
    for kind in Kind.all {
      if model.final_line(path, kind) is not none { continue }
      expect tree.decide(path, kind) == without.decide(path, kind)
    }
  }
}

test "the name changes no verdict or line but those of the list files" (seed: u32) {
  (tree, model) = random_world(seed)
  var unnamed = Tree.new()
  for folder, entries in model.lists {
    unnamed.set_list(folder, entries.map(entry => entry.text).join("\n"))
  }

  for path in paths_down_to(4) {
    for kind in Kind.all {
      if model.is_list_file(path, kind) and model.final_line(path, kind) is none { continue }
      expect tree.decide(path, kind) == unnamed.decide(path, kind)
    }
  }
}

fn Model.lines_that_name(self, path: Str, kind: Kind) -> List<Match> {
  @matches(path, kind).filter(each => each.depth == depth_of(path))
}

test "a path that an exclusion names only comes back by an exception that names it too" (
  seed: u32,
) {
  (tree, model) = random_world(seed)
  for path in paths_down_to(4) {
    for kind in Kind.all {
      if model.lines_that_name(path, kind).last() is some(strongest)
          and not strongest.is_exception
          and not model.is_list_file(path, kind) {
        expect not tree.decide(path, kind).is_included
      }
    }
  }
}

test "below included folders, the strongest line to name a path decides, unless one is final" (
  seed: u32,
) {
  (tree, model) = random_world(seed)
  var reached = Set<Text>.of([""])
  for path in paths_down_to(4).sorted_by(each => each.size) {
    (above, name) = path.cut_last('/')
    if name is not none and not reached.has(above) { continue }
    if tree.decide(path, :folder).is_included { reached.add(path) }

    // As in git, a path that no line names is then included.
    for kind in Kind.all {
      if model.is_list_file(path, kind) { continue }
      in_git = model.lines_that_name(path, kind).last()?.is_exception else true
      expect tree.decide(path, kind).is_included
        == (in_git and model.final_line(path, kind) is none)
    }
  }
}

test "nothing in a folder that's safe to skip is included" (seed: u32) {
  (tree, model) = random_world(seed)
  for folder in paths_down_to(2) + [""] {
    if not tree.look_below(folder).is_safe_to_skip { continue }
    for rest in paths_down_to(3) {
      for kind in Kind.all {
        line = model.deciding_line("{folder}/{rest}".trim_prefix("/"), kind)
        expect line is some(cited) and not cited.text.starts_with("!")
      }
    }
  }
}

test "a folder is sealed by the line that the model finds, and is then safe to skip" (seed: u32) {
  (tree, model) = random_world(seed)
  for folder in paths_down_to(4) + [""] {
    (outlook, seal) = (tree.look_below(folder), model.seal(folder))
    expect outlook.is_sealed == (seal is not none)
    if outlook.is_sealed {
      expect outlook.is_safe_to_skip and copy_of(outlook.line) == seal
    }
  }
}

test "a folder that isn't sealed gets the answer that it would with no sealed list or final line" (
  seed: u32,
) {
  (tree, model) = random_world(seed)
  var without = Tree.new()
  for folder, entries in model.lists {
    if model.seal(folder) is none { without.set_list(folder, without_finals(entries)) }
  }

  // `without` has no name either, so a list file that's included is all that may set them apart.
  for folder in paths_down_to(4) + [""] {
    if model.seal(folder) is not none { continue }

    (outlook, plain) = (tree.look_below(folder), without.look_below(folder))
    if plain.is_safe_to_skip and model.has_included_list_file(folder) {
      expect not outlook.is_safe_to_skip and not outlook.is_sealed and outlook.line is none
    } else {
      expect outlook == plain
    }
  }
}

test "the lists in a folder that's sealed from above change no answer" (seed: u32) {
  (tree, model) = random_world(seed)
  var changed = copy tree, rng = random.new(seed)
  for folder in paths_down_to(3) {
    if (model.seal(folder) else continue).folder == folder { continue }

    lines = List.filled_by(rng.below(4), _ => sometimes_final(edit rng, short_line(edit rng)))
    changed.set_list(folder, lines.join("\n"))
  }

  for path in paths_down_to(4) + [""] {
    expect changed.look_below(path) == tree.look_below(path)
    for kind in Kind.all { expect changed.decide(path, kind) == tree.decide(path, kind) }
  }
}

test "an excluded folder is only kept open by an exception or a list file" (seed: u32) {
  (tree, model) = random_world(seed)
  for folder in paths_down_to(3) {
    outlook = tree.look_below(folder)
    if outlook.line is some(line) {
      expect model.lists[line.folder.utf8_lossy()][line.number - 1].text.bytes == line.text
      expect outlook.is_safe_to_skip != line.text.starts_with("!")
    } else {
      expect not outlook.is_safe_to_skip
      expect tree.decide(folder, :folder).is_included or model.has_included_list_file(folder)
    }
  }
}

// Returns whether a line is an exception that could name something inside a folder.
fn Model.could_open(self, line: Cited, folder: Str) -> Bool {
  meaning = @lists[line.folder][line.number - 1].meaning else return false
  if not line.text.starts_with("!") { return false }
  if "{line.folder}/".starts_with("{folder}/") { return true }

  inside = folder.strip_prefix(if line.folder == "" { "" } else { "{line.folder}/" })
  meaning.could_name_inside((inside else return false).split('/').list())
}

test "an excluded folder is only kept open by a stronger exception that could name something in it" (
  seed: u32,
) {
  (tree, model) = random_world(seed)
  for folder in paths_down_to(4) {
    exclusion = model.deciding_line(folder, :folder) else continue
    outlook = tree.look_below(folder)
    if exclusion.text.starts_with("!") or outlook.is_safe_to_skip { continue }
    if outlook.line is none and model.has_included_list_file(folder) { continue }

    expect copy_of(outlook.line) is some(cited)
      and model.could_open(cited, folder)
      and (cited.folder.size, cited.number) > (exclusion.folder.size, exclusion.number)
  }
}

// Adds enough lines that match nothing for the list to be indexed.
fn made_long(lines: [Text]) -> Text {
  (lines + List.filled_by(300, number => "/{number}")).join("\n")
}

fn expect_same_answers(tree: Tree, other: Tree) {
  for path in paths_down_to(4) + [""] {
    expect other.look_below(path) == tree.look_below(path)
    for kind in Kind.all { expect other.decide(path, kind) == tree.decide(path, kind) }
  }
}

test "making the lists long changes no answer" (seed: u32) {
  set_time_limit(120s)
  (tree, model) = random_world(seed)
  var long = copy tree
  for folder, entries in model.lists {
    long.set_list(folder, made_long(entries.map(entry => entry.text)))
  }

  expect_same_answers(tree, long)
}

test "nor does it for a list of plain lines that overlap" (seed: u32) {
  var rng = random.new(seed), tree = Tree.new(), long = Tree.new()
  lines = List.filled_by(rng.below(30), _ => {
    start = pick(edit rng, ["", "", "/", "**/"], 1)
    count = 1 + rng.below(3)
    path = pick(edit rng, few_names + [`\a\é`], count)
    line = start + path + pick(edit rng, ["", "", "/", "/*", "/**"], 1)
    if rng.below(2) == 0 { "!{line}" } else { sometimes_final(edit rng, line) }
  })

  folder = each("", "a")
  tree.set_list(folder, lines.join("\n"))
  long.set_list(folder, made_long(lines))
  expect_same_answers(tree, long)
}

fn words_up_to(size: Int, letters: [Str]) -> List<Text> {
  if size == 0 { return [] }
  (words_up_to(size - 1, letters) + [""]).flat_map(word => letters.map(letter => word + letter))
}

// Expects each line to be refused as the model refuses it, or else to match the same paths.
fn compare_lines(lines: [Text], paths: [Text], kinds: [Kind] = [:file]) {
  for line in lines {
    var tree = Tree.new(), model = Model {}
    expect (line, try_list(edit tree, "", line)) == (line, model.set_list("", [line]))
    meaning = (model.lists.get("") else continue)[0].meaning
    for path in paths {
      for kind in kinds {
        is_match = meaning is some(known) and known.deepest_named(path, kind) is not none
        expect (line, path, tree.decide(path, kind).line is not none) == (line, path, is_match)
      }
    }
  }
}

test "every short wildcard agrees with the model on every short name" {
  compare_lines(words_up_to(5, ["a", "é", "*", "?"]), words_up_to(4, ["a", "b", "é"]))
}

test "every short set agrees with the model" {
  insides = words_up_to(4, ["]", "!", "^", "-", `\`, "[", ":", "a", "é", "[:digit:]"])
  names: List<Text> = ["]", "!", "^", "-", `\`, "[", ":", "a", "b", "é", "ê", "5", "a]", "-]"]
  end = each("", "]")
  compare_lines(insides.map(inside => "[{inside}{end}"), names)
}

test "every short line of escapes, spaces and comments agrees with the model" {
  letters: List<Str> = ["a", " ", `\`, "#", "!", "/"]
  compare_lines(words_up_to(5, letters), words_up_to(2, letters[..5]) + ["a/a", "a/ ", " /a"])
}

test "every short line with final: in it agrees with the model" {
  letters: List<Str> = ["final:", "a", " ", "\t", `\`, "#", "!", "/"]
  compare_lines(words_up_to(4, letters), words_up_to(2, letters[..7]) + ["a/a"])
}

test "every short line of stars, dots and slashes agrees with the model" {
  lines = words_up_to(5, ["a", "*", "**", "/", ".", "[^/]"])
  compare_lines(lines, ["a", "b", "..a", "a/a", "a/b", "b/a", "a/b/a", "b/a/..."], Kind.all)
}

test "any text is either refused or usable" (picks: List<u8>, path: List<u8>) {
  pieces = concat([`[]!^-\*?/.:# a`, "\n\r", [0xc3, 0xa9]])
  text = picks.map(each => pieces[Int(each) % pieces.size])
  var tree = Tree.new()
  tree.set_list("", concat([each("", "final:"), text])) catch refusal {
    expect refusal is :bad_line(_)
  }

  for tried in [path, text] {
    _ = tree.decide(tried, :file) catch refusal { expect refusal is :bad_path }
    _ = tree.look_below(tried) catch refusal { expect refusal is :bad_path }
  }
}
