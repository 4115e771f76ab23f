// A slow model of the rules for a tree of lists. It shares none of the library's logic.

import ./line_model { ModelLine }
import /src/mistake { BadLine }
import /src/paths { Kind }

pub data Cited { folder: Text, number: Int, text: Text }

pub data Entry { text: Text, meaning: ModelLine? }

pub data Model { lists: Map<Text, List<Entry>> = Map(), list_name: Text = "" }

// Returns the first bad line, and then changes nothing.
pub fn Model.set_list(edit self, folder: Str, lines: [Text]) -> BadLine? {
  var entries = List<Entry>()
  for index, text in lines {
    meaning = ModelLine.read(text) catch mistake { return BadLine { number: index + 1, mistake } }
    entries.push(Entry { text, meaning })
  }

  @lists[folder] = entries
  none
}

pub data Match { line: Cited, is_exception: Bool, depth: Int }

fn depth_of(path: Str) -> Int {
  if path == "" { 0 } else { path.split('/').count() }
}

// Lists the lines that match a path, from the weakest to the strongest.
fn Model.matches(self, path: Str, kind: Kind) -> List<Match> {
  var found = List<Match>()
  for folder in @lists.keys().sorted_by(key => key.size) {
    inside = path.strip_prefix(if folder == "" { "" } else { "{folder}/" }) else continue
    for index, entry in @lists[folder] {
      named = (entry.meaning else continue).deepest_named(inside, kind) else continue
      found.push(Match {
        line: Cited { folder, number: index + 1, text: entry.text },
        is_exception: entry.text.starts_with("!"),
        depth: depth_of(folder) + depth_of(named),
      })
    }
  }

  found
}

fn undoes(stronger: Match, weaker: Match) -> Bool {
  stronger.is_exception and not weaker.is_exception and stronger.depth >= weaker.depth
}

pub fn is_final(line: Cited) -> Bool { line.text.starts_with("final:") }

// Of several final lines, it's the one in the shallowest list, and the last of those there.
fn chosen_final(lines: [Cited]) -> Cited? {
  copy lines.filter(is_final).min_by(line => (depth_of(line.folder), -line.number))
}

pub fn Model.final_line(self, path: Str, kind: Kind) -> Cited? {
  chosen_final(@matches(path, kind).map(each => each.line))
}

// Of the wildcards in the random lines, only stars fit the name `zz`. So a line closes a folder
// just if it matches a file of that name in it.
pub fn Model.seal(self, folder: Str) -> Cited? {
  @final_line("{folder}/zz".trim_prefix("/"), :file)
}

fn Model.list_files(self) -> List<Text> {
  if @list_name == "" { return [] }
  @lists.keys().map(folder => "{folder}/{@list_name}".trim_prefix("/"))
}

pub fn Model.is_list_file(self, path: Str, kind: Kind) -> Bool {
  kind is :file and @list_files().has(path)
}

pub fn Model.has_included_list_file(self, folder: Str) -> Bool {
  @list_files().any(path => {
    (folder == "" or path.starts_with("{folder}/")) and @final_line(path, :file) is none
  })
}

// Tries every pair of matching lines.
pub fn Model.deciding_line(self, path: Str, kind: Kind) -> Cited? {
  if @final_line(path, kind) is some(line) { return line }
  if @is_list_file(path, kind) { return none }

  found = @matches(path, kind)
  for at, each in reverse found {
    is_undone = found[at + 1..].any(stronger => undoes(stronger, each))
    if not each.is_exception and not is_undone { return each.line }
  }

  for at, each in reverse found {
    if found[..at].any(weaker => undoes(each, weaker)) { return each.line }
  }

  found.last()?.line
}

pub fn Model.lines_that_name(self, path: Str, kind: Kind) -> List<Match> {
  @matches(path, kind).filter(each => each.depth == depth_of(path))
}

// Returns whether a line is an exception that could name something inside a folder.
pub fn Model.could_open(self, line: Cited, folder: Str) -> Bool {
  meaning = @lists[line.folder][line.number - 1].meaning else return false
  if not line.text.starts_with("!") { return false }
  if "{line.folder}/".starts_with("{folder}/") { return true }

  inside = folder.strip_prefix(if line.folder == "" { "" } else { "{line.folder}/" })
  meaning.could_name_inside((inside else return false).split('/').list())
}
