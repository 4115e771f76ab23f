// A slow model of what one line of a list means. It shares no logic with the library.

import /src/mistake { Mistake }
import /src/paths { Kind }

type Piece = star | one_of(List<Char>) | none_of(List<Char>)

pub type ModelLine { parts: List<List<Piece>>, is_anchored: Bool, is_for_folders: Bool }

// Returns none for a comment or a blank line.
pub fn ModelLine.read(text: Str) -> ModelLine? fails Mistake {
  if text.has(0) { fail :zero_byte }

  var line = text
  while line.ends_with(" ") and not ends_in_escape(line[..line.size - 1]) {
    line = line[..line.size - 1]
  }

  if line == "" or line.starts_with("#") { return none }

  if line.starts_with("final:") {
    line = line.trim_prefix("final:")
    while line.starts_with(" ") or line.starts_with("\t") { line = line[1..] }
    if line == "" { fail :empty_final }
    if line.starts_with("!") { fail :final_exception }
    if line.starts_with("#") { fail :final_comment }
  }

  body = line.trim_prefix("!").trim_suffix("/")
  ModelLine {
    parts: read_parts(body.trim_prefix("/")),
    is_anchored: body.has('/'),
    is_for_folders: line.ends_with("/"),
  }
}

fn ends_in_escape(text: Str) -> Bool { (text.size - text.trim_end_chars(`\`).size) % 2 == 1 }

fn read_parts(text: Str) -> List<List<Piece>> fails Mistake {
  var rest = Deque<Char>()
  for char in text.chars { rest.push_back(char) }

  var parts: List<List<Piece>> = [[]], spellings: List<Text> = [""]
  while rest.pop_front() is some(char) {
    if char == '/' or (char == '\\' and take_text(edit rest, "/")) {
      parts.push([])
      spellings.push("")
      continue
    }

    spellings[spellings.size - 1].push_char(char)
    piece: Piece = match char {
      '*' => :star
      '?' => :none_of([])
      '[' => read_set(edit rest)
      '\\' => :one_of([rest.pop_front() else fail :dangling_backslash])
      else => :one_of([char])
    }

    parts[parts.size - 1].push(piece)
  }

  if spellings.any(name => name == "" or name == "." or name == "..") { fail :bad_name }
  parts
}

// Lists every member of a set. Of the classes it only knows `digit`, so tests mustn't spell others.
fn read_set(edit rest: Deque<Char>) -> Piece fails Mistake {
  is_negated = take_text(edit rest, "!") or take_text(edit rest, "^")
  var members = List<Char>()
  while members.is_empty() or not take_text(edit rest, "]") {
    if take_text(edit rest, "[:digit:]") {
      members.extend("0123456789".char_list())
    } else if take_text(edit rest, "[:") {
      fail :unknown_class
    } else {
      low = read_member(edit rest)
      is_range = rest.get(1) != ']' and take_text(edit rest, "-")
      high = if is_range { read_member(edit rest) } else { low }
      if high < low { fail :backward_range }
      for code in Int(low)..=Int(high) { members.push(Char.of(u32(code)) else continue) }
    }
  }

  if is_negated { :none_of(members) } else { :one_of(members) }
}

fn read_member(edit rest: Deque<Char>) -> Char fails Mistake {
  _ = take_text(edit rest, `\`)
  rest.pop_front() else fail :unclosed_set
}

fn take_text(edit rest: Deque<Char>, text: Str) -> Bool {
  for at, char in text.char_list() {
    if rest.get(at) != char { return false }
  }

  for _ in text.chars { _ = rest.pop_front() }
  true
}

// Returns whether the line fits that very path.
pub fn ModelLine.names(self, path: Str, kind: Kind) -> Bool {
  if @is_for_folders and kind is :file { return false }
  names = path.split('/').list()
  path_fits(@parts, if @is_anchored { names[..] } else { names[names.size - 1..] })
}

// Returns the deepest thing that the line names, among the path and the folders above it.
pub fn ModelLine.deepest_named(self, path: Str, kind: Kind) -> Text? {
  if @names(path, kind) { return path }
  (above, name) = path.cut_last('/')
  if name is none { none } else { @deepest_named(above, :folder) }
}

// Returns whether the line could name something inside a folder, whose names are given. It takes
// each part that's left over to fit some name.
pub fn ModelLine.could_name_inside(self, folder: [Str]) -> Bool {
  if not @is_anchored { return true }
  for end in 0..=@parts.size {
    goes_on = end < @parts.size or is_any_depth(@parts[end - 1])
    if goes_on and path_fits(@parts[..end], folder) { return true }
  }

  false
}

fn is_any_depth(part: [Piece]) -> Bool { part.size > 1 and part.all(piece => piece is :star) }

// Returns whether the parts of a pattern match the whole of a path.
fn path_fits(parts: [List<Piece>], names: [Str]) -> Bool {
  first = parts.first() else return names.is_empty()
  if names.is_empty() { return false }
  if is_any_depth(first) {
    return parts.size == 1 or path_fits(parts[1..], names) or path_fits(parts, names[1..])
  }

  name_fits(first, names[0].char_list()) and path_fits(parts[1..], names[1..])
}

// Tries every way to share out the name among the stars.
fn name_fits(pieces: [Piece], name: [Char]) -> Bool {
  first = pieces.first() else return name.is_empty()
  if first is :star and name_fits(pieces[1..], name) { return true }

  char = name.first() else return false
  match first {
    :star => name_fits(pieces, name[1..])
    :one_of(members) => members.has(char) and name_fits(pieces[1..], name[1..])
    :none_of(members) => not members.has(char) and name_fits(pieces[1..], name[1..])
  }
}
