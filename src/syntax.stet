// What paths and lines mean, as README.md and NOTES.md tell it. The code is proved against this.
//
// It's never built, so it can be slow and plain. Keep it from calling the code or sharing the
// code's tables, or one slip would change both.

part proofs/line_endings, proofs/plain_names

// A path is empty, for the top of the tree, or is names with one slash between each two.
pub spec fn is_path(path: [u8]) -> Bool {
  path.size == 0 or every part in path.parts('/') { is_name(part) }
}

pub spec fn is_name(part: [u8]) -> Bool {
  part.size > 0 and part != "." and part != ".." and every byte in part { byte != 0 }
}

// Text begins with a UTF-8 character, or else with one stray byte. Stray bytes are numbered after
// all of Unicode, so that none is taken for a real character.
pub spec fn first_char(text: [u8]) -> Int {
  require text.size > 0
  claim 0 <= result < 0x11_0100

  if utf8_whole(text, 0) { utf8_point(text, 0) } else { 0x11_0000 + text[0] }
}

pub spec fn after_char(text: [u8]) -> [u8] {
  require text.size > 0
  claim result.size < text.size

  if utf8_whole(text, 0) { text[utf8_width(text[0])..] } else { text[1..] }
}

// A wildcard is what a line says of one name, such as `*.[ch]`. It's a series of pieces.
pub spec type Piece = star | any_char | plain(Int) | inside([Member]) | outside([Member])
pub spec type Member = range(Int, Int) | class([u8])

pub spec fn wildcard_matches(wildcard: [u8], name: [u8]) -> Bool {
  read_pieces(wildcard) is some(pieces) and pieces_match(pieces, name)
}

pub spec fn pieces_match(pieces: [Piece], name: [u8]) -> Bool {
  decreases (pieces.size, name.size)

  if pieces.size == 0 { return name.size == 0 }
  if pieces[0] is :star {
    pieces_match(pieces[1..], name) or (name.size > 0 and pieces_match(pieces, after_char(name)))
  } else {
    name.size > 0
      and piece_has(pieces[0], first_char(name))
      and pieces_match(pieces[1..], after_char(name))
  }
}

pub spec fn piece_has(piece: Piece, char: Int) -> Bool {
  match piece {
    :star | :any_char => true
    :plain(wanted) => char == wanted
    :inside(members) => set_has(members, char)
    :outside(members) => not set_has(members, char)
  }
}

pub spec fn set_has(members: [Member], char: Int) -> Bool {
  any member in members { member_has(member, char) }
}

pub spec fn member_has(member: Member, char: Int) -> Bool {
  match member {
    :range(low, high) => low <= char <= high
    :class(name) => class_has(name, char) == true
  }
}

// Gives none if there's no such class.
pub spec fn class_has(name: [u8], char: Int) -> Bool? {
  (is_lower, is_upper, is_digit) = ('a' <= char <= 'z', 'A' <= char <= 'Z', '0' <= char <= '9')
  is_alnum = is_lower or is_upper or is_digit
  is_print = 32 <= char < 127
  if name == "alnum" { return is_alnum }
  if name == "alpha" { return is_lower or is_upper }
  if name == "blank" { return char == ' ' or char == '\t' }
  if name == "cntrl" { return 0 <= char < 128 and not is_print }
  if name == "digit" { return is_digit }
  if name == "graph" { return is_print and char != ' ' }
  if name == "lower" { return is_lower }
  if name == "print" { return is_print }
  if name == "punct" { return is_print and char != ' ' and not is_alnum }
  if name == "space" { return char == ' ' or 9 <= char <= 13 }
  if name == "upper" { return is_upper }
  if name == "xdigit" { return is_digit or 'a' <= char <= 'f' or 'A' <= char <= 'F' }
  none
}

// Gives none for a wildcard that's malformed.
pub spec fn read_pieces(text: [u8]) -> [Piece]? {
  decreases text.size

  if text.size == 0 { return [] }
  (piece, rest) = try read_piece(text)
  [piece] + try read_pieces(rest)
}

// This and the next four give what the text begins with, and the text that's left.
pub spec fn read_piece(text: [u8]) -> (Piece, [u8])? {
  claim if result is some((_, rest)) { rest.size < text.size }

  if text.starts_with("*") { return (:star, text[1..]) }
  if text.starts_with("?") { return (:any_char, text[1..]) }
  if text.starts_with("[!") or text.starts_with("[^") {
    (members, rest) = try read_members(text[2..])
    return (:outside(members), rest)
  }

  if text.starts_with("[") {
    (members, rest) = try read_members(text[1..])
    return (:inside(members), rest)
  }

  (char, rest) = try read_char(text)
  (:plain(char), rest)
}

// A `]` closes a set once it has a member.
pub spec fn read_members(text: [u8]) -> ([Member], [u8])? {
  decreases text.size
  claim if result is some((_, rest)) { rest.size < text.size }

  (member, next) = try read_member(text)
  if next.starts_with("]") { return ([member], next[1..]) }
  (others, rest) = try read_members(next)
  ([member] + others, rest)
}

pub spec fn read_member(text: [u8]) -> (Member, [u8])? {
  claim if result is some((_, rest)) { rest.size < text.size }

  if text.starts_with("[:") { return read_class(text[2..]) }
  (low, next) = try read_char(text)
  if not next.starts_with("-") or next.starts_with("-]") { return (:range(low, low), next) }
  (high, rest) = try read_char(next[1..])
  if low <= high { (:range(low, high), rest) } else { none }
}

pub spec fn read_class(text: [u8]) -> (Member, [u8])? {
  end = text.find_or_end(':')
  if not text[end..].starts_with(":]") or class_has(text[..end], 0) is none { return none }
  (:class(text[..end]), text[end + 2..])
}

pub spec fn read_char(text: [u8]) -> (Int, [u8])? {
  plain = if text.starts_with(`\`) { text[1..] } else { text }
  if plain.size == 0 { none } else { (first_char(plain), after_char(plain)) }
}

// Says whether a pattern's parts, which are what's between its slashes, match a path or a folder
// above it. A `**` passes over any number of names, but at the end it needs at least one.
pub spec fn parts_match(parts: [[u8]], names: [[u8]]) -> Bool {
  decreases (parts.size, names.size)

  if parts.size == 0 { return true }
  if names.size == 0 { return false }
  if is_any_depth(parts[0]) {
    parts_match(parts[1..], names) or parts_match(parts, names[1..])
  } else {
    wildcard_matches(parts[0], names[0]) and parts_match(parts[1..], names[1..])
  }
}

// Says whether the parts fit that very path, with no name left over.
pub spec fn parts_fit(parts: [[u8]], names: [[u8]]) -> Bool {
  decreases (parts.size, names.size)

  if parts.size == 0 { return names.size == 0 }
  if names.size == 0 { return false }
  if is_any_depth(parts[0]) {
    parts.size == 1 or parts_fit(parts[1..], names) or parts_fit(parts, names[1..])
  } else {
    wildcard_matches(parts[0], names[0]) and parts_fit(parts[1..], names[1..])
  }
}

pub spec fn is_any_depth(part: [u8]) -> Bool { part.size > 1 and is_all_stars(part) }

pub spec fn is_stars(part: [u8]) -> Bool { part == "*" or is_any_depth(part) }

pub spec fn is_all_stars(part: [u8]) -> Bool {
  every byte in part { byte == '*' }
}

// Splits a pattern at each slash that isn't in a set. Gives none if it's malformed.
pub spec fn read_parts(text: [u8]) -> [[u8]]? {
  decreases text.size
  claim if result is some(parts) { parts.size > 0 }

  rest = try from_slash(text)
  if rest.size == 0 { return [text] }
  [text[..text.size - rest.size]] + try read_parts(try after_slash(rest))
}

// Gives the text from the first such slash, or nothing if there isn't one.
pub spec fn from_slash(text: [u8]) -> [u8]? {
  decreases text.size
  claim if result is some(rest) { rest.size <= text.size }

  if text.size == 0 or after_slash(text) is not none { return text }
  from_slash((try read_piece(text)).1)
}

// Gives what follows the slash that text begins with, which may be escaped.
pub spec fn after_slash(text: [u8]) -> [u8]? { text.strip_prefix("/") else text.strip_prefix(`\/`) }

pub spec fn is_blank_or_comment(line: [u8]) -> Bool {
  line.first() == '#' or every byte in line { byte == ' ' }
}

pub spec fn is_exception(line: [u8]) -> Bool { line.starts_with("!") }

pub spec fn is_final(line: [u8]) -> Bool { line.starts_with("final:") }

pub spec fn is_bad_line(line: [u8]) -> Bool {
  line.has(0) or (not is_blank_or_comment(line) and read_line(line) is none)
}

// What a line that isn't blank or a comment matches.
pub spec data Meaning { parts: [[u8]], is_for_folders: Bool }

// Gives none for a line that's malformed.
pub spec fn read_line(line: [u8]) -> Meaning? {
  text = trimmed(line)
  if text.strip_prefix("final:") is some(rest) { return read_final(rest) }
  read_pattern(text.strip_prefix("!") else text)
}

// After `final:` come any spaces and tabs, and then a pattern that doesn't begin with `!` or `#`.
pub spec fn read_final(rest: [u8]) -> Meaning? {
  decreases rest.size

  first = try rest.first()
  if first == ' ' or first == '\t' { return read_final(rest[1..]) }
  if first == '!' or first == '#' { none } else { read_pattern(rest) }
}

pub spec fn read_pattern(text: [u8]) -> Meaning? {
  claim if result is some(meaning) { meaning.parts.size > 0 }

  body = text.strip_suffix("/") else text
  parts = try read_parts(body.strip_prefix("/") else body)
  if any part in parts { not is_name(part) or read_pieces(part) is none } { return none }

  // Only a slash before its end ties a line to the list's folder.
  Meaning {
    parts: if body.has('/') { parts } else { ["**".bytes] + parts },
    is_for_folders: text.ends_with("/"),
  }
}

// Drops the spaces at the end of a line, back to one that's escaped.
pub spec fn trimmed(line: [u8]) -> [u8] {
  decreases line.size

  if line.last() == ' ' and not ends_in_escape(line[..line.size - 1]) {
    trimmed(line[..line.size - 1])
  } else {
    line
  }
}

pub spec fn ends_in_escape(text: [u8]) -> Bool {
  text.last() == '\\' and not ends_in_escape(text[..text.size - 1])
}

// Says whether a line matches a path, whose names lead to it from the list's folder.
pub spec fn line_matches(line: [u8], names: [[u8]], is_folder: Bool) -> Bool {
  opaque

  meaning = read_line(line) else return false
  if names.size == 0 { return false }

  // A line for folders only matches a file through a folder above it.
  parts_match(
    meaning.parts,
    if meaning.is_for_folders and not is_folder { names[..names.size - 1] } else { names },
  )
}

// Says whether a line names a path, by fitting that very path and not just a folder above it.
pub spec fn line_names(line: [u8], names: [[u8]], is_folder: Bool) -> Bool {
  opaque

  meaning = read_line(line) else return false
  (is_folder or not meaning.is_for_folders) and parts_fit(meaning.parts, names)
}

// Gives the depth of the deepest thing that a line names, among a path and the folders above it.
// What's directly in the list's folder is at depth 1. Gives 0 if the line names none of them.
pub spec fn line_depth(line: [u8], names: [[u8]], is_folder: Bool) -> Int {
  decreases names.size
  claim 0 <= result <= names.size

  if names.size == 0 { return 0 }
  if line_names(line, names, is_folder) { return names.size }
  line_depth(line, names[..names.size - 1], is_folder: true)
}

// Says whether a line closes a folder, by matching it or by ending in a `*` or `**` that matches
// any file in it. So `*` and `/**` close the list's own folder, which has no names.
pub spec fn line_closes(line: [u8], folder: [[u8]]) -> Bool {
  opaque

  meaning = read_line(line) else return false
  is_for_contents = not meaning.is_for_folders and is_stars(meaning.parts[meaning.parts.size - 1])
  parts_match(meaning.parts, if is_for_contents { folder + ["any file".bytes] } else { folder })
}

// Says whether a line reaches into a folder, by fitting its path as far as the first `**`.
pub spec fn line_reaches(line: [u8], folder: [[u8]]) -> Bool {
  opaque

  read_line(line) is some(meaning) and parts_reach(meaning.parts, folder)
}

// Says whether a line could name something inside a folder: it reaches into the folder, and either
// has more parts than lead there, or has a `**`.
pub spec fn line_could_name_inside(line: [u8], folder: [[u8]]) -> Bool {
  opaque

  meaning = read_line(line) else return false
  parts_reach(meaning.parts, folder)
    and (meaning.parts.size > folder.size or any part in meaning.parts { is_any_depth(part) })
}

pub spec fn parts_reach(parts: [[u8]], names: [[u8]]) -> Bool {
  if parts.size == 0 or names.size == 0 or is_any_depth(parts[0]) { return true }
  wildcard_matches(parts[0], names[0]) and parts_reach(parts[1..], names[1..])
}

// A list may begin with a byte order mark, and its lines end in LF or CR LF. The last LF may be
// missing.
pub spec fn lines_of(text: [u8]) -> [[u8]] {
  body = if text.starts_with([0xef, 0xbb, 0xbf]) { text[3..] } else { text }
  (if body.last() == '\r' { body[..body.size - 1] } else { body }).line_list()
}

// Gives the number, from 1, of the line that a list is refused for.
pub spec fn first_bad_line(text: [u8]) -> Int? {
  (try lines_of(text).find_where(line => is_bad_line(line))) + 1
}
