// One line of an ignore list.

part proofs/lines

import ./glob
import ./keys { Key }
import ./marks { Marks }
import ./mistake { Mistake }
import ./paths { Kind, Subject }
import ./pattern { Pattern }
import ./syntax { Meaning }

// What a rule's pattern has to fit: a file or a folder, a folder (`build/`), or a folder in which
// each entry is named, though it isn't itself (`build/*` or `build/**`).
type Target = anything | folder | contents

pub type Rule {
  pub readonly number: Size,    // The line's number, from 1.
  pub readonly text: List<u8>,  // The line as it was written.
  pub readonly is_exception: Bool,
  pub readonly is_final: Bool,  // It's an exclusion that no exception can undo.
  pattern: Pattern,
  target: Target,
}
  claim @is_exception == syntax.is_exception(@text)
  claim @is_final == syntax.is_final(@text)
  claim not (@is_final and @is_exception)
  claim are_read_from_line(@pattern, @target, @text)

const final_mark = "final:"
const blanks = ascii_set(" \t")

// Returns none for a comment or a blank line.
pub fn Rule.parse(text: [u8], number: Size) -> Rule? fails Mistake {
  claim fails == syntax.is_bad_line(text)
  claim if succeeds { (result is none) == syntax.is_blank_or_comment(text) }
  claim if succeeds and result is some(parsed) { parsed.number == number and parsed.text == text }

  // No name has a zero byte, so a list that was saved as UTF-16 would silently match nothing.
  if text.has(0) { fail :zero_byte }

  line = without_trailing_spaces(text)
  if line.is_empty() or line.starts_with("#") { return none }

  (is_exception, is_final) = (line.starts_with("!"), line.starts_with(final_mark))
  body = if is_final {
    final_body(line[final_mark.size..])
  } else {
    line.strip_prefix("!") else line
  }

  (pattern, target) = parse_body(body)
  Rule { number, text, is_exception, is_final, pattern, target }
}

// Returns the pattern in what follows `final:`.
fn final_body(rest: [u8]) -> [u8] fails Mistake {
  claim syntax.read_final(rest) == if succeeds { syntax.read_pattern(result) } else { none }

  proof blanks_change_nothing(rest, rest.skip(0, blanks))
  body = rest.trim_start_chars(blanks)
  if body.is_empty() { fail :empty_final }
  if body.starts_with("!") { fail :final_exception }
  if body.starts_with("#") { fail :final_comment }
  body
}

fn parse_body(text: [u8]) -> (Pattern, Target) fails Mistake {
  claim succeeds == (syntax.read_pattern(text) is not none)
  claim if succeeds {
    syntax.read_pattern(text) is some(meaning) and are_read_from(result.0, result.1, meaning)
  }

  body = text.strip_suffix("/") else text
  var parts = glob.split_at_slashes(body.strip_prefix("/") else body)

  // No path has such a name, so `!./keep` would silently keep nothing.
  if not parts.all(paths.is_name) { fail :bad_name }

  proof stars_are_readable_parts(parts)

  if not body.has('/') { parts.insert(0, "**") }

  // A final `**` needs at least one name, and so means the same as `**/*`.
  if pattern.is_any_depth(parts[parts.size - 1]) { parts.push("*") }

  last = parts.size - 1
  if text.ends_with("/") { return (Pattern.parse(parts), :folder) }
  if parts[last] == "*" { return (Pattern.parse(parts[..last]), :contents) }
  (Pattern.parse(parts), :anything)
}

// A space that follows a backslash stays.
fn without_trailing_spaces(line: [u8]) -> [u8] {
  claim result == syntax.trimmed(line)
  claim result.is_prefix_of(line)
  claim result.is_empty() == every byte in line { byte == ' ' }

  var end = 0, is_escaped = false
  for at, byte in line {
    invariant is_escaped == syntax.ends_in_escape(line[..at])

    if byte != ' ' or is_escaped { end = at + 1 }
    is_escaped = byte == '\\' and not is_escaped
  }

  line[..end]
}

// Returns the depth of the deepest thing that the rule names, among a path and the folders above
// it, or 0 if it doesn't match. `names` leads to the path from the list's folder, and `present` is
// their marks.
pub fn Rule.depth(self, names: [[u8]], present: Marks, subject: Subject) -> Int {
  require not names.is_empty()
  claim if marks.include_all(present, names) { result == @relative_depth(names, subject) }

  proof line_depth_as_read(@pattern, @target, @text, names, subject is :known(:folder))
  folder = names[..names.size - 1]
  if subject is :any_entry and @is_exception and @may_name_inside(folder) { return names.size }

  eligible = if can_match_itself(@target, subject) { names } else { folder }
  end = @pattern.longest_fit(eligible, present) else return 0
  if @target is :contents { end + 1 } else { end }
}

fn Rule.may_name_inside(self, folder: [[u8]]) -> Bool {
  claim result == syntax.line_could_name_inside(@text, folder)

  proof line_settles_as_read(@pattern, @target, @text, folder)
  @pattern.may_span_longer(folder, extra: if @target is :contents { 0 } else { 1 })
}

// Returns the keys to file the rule under, so that a search finds it wherever it has a depth.
pub fn Rule.filing_keys(self) -> List<Key> {
  claim every names: [[u8]] {
    every subject: Subject {
      if @relative_depth(names, subject) > 0 {
        any key in result { @is_sought(key, names, subject) }
      }
    }
  } by {
    @reaches_if_deep(names, subject)
  }

  leading = @pattern.leading_keys()
  last = leading.size - 1
  if last == 0 and @pattern.last_key() is some(name) {
    return if @is_exception { [name, keys.anywhere] } else { [name] }
  }

  if @is_exception { leading[..last].map(keys.through) + [leading[last]] } else { [leading[last]] }
}

pub spec fn Rule.is_sought(self, key: Key, names: [[u8]], subject: Subject) -> Bool {
  keys.is_on(key, names) or (@is_exception and subject is :any_entry and keys.is_inward(key, names))
}

// Gives the rule's depth on a path. Both go from the list's folder, and not from the top. An
// exception names a folder's unknown entry if it could name anything inside the folder, and an
// exclusion only does if it names every entry.
pub spec fn Rule.relative_depth(self, names: [[u8]], subject: Subject) -> Int {
  opaque

  claim 0 <= result <= names.size

  if subject is :known(kind) { return syntax.line_depth(@text, names, kind is :folder) }
  if names.size == 0 { return 0 }

  folder = names[..names.size - 1]
  if @is_exception and syntax.line_could_name_inside(@text, folder) { return names.size }
  pattern_depth(@pattern, @target, folder)
}

spec fn pattern_depth(found: Pattern, target: Target, eligible: [[u8]]) -> Int {
  end = found.longest_span(eligible) else return 0
  if target is :contents { end + 1 } else { end }
}

// Says whether the rule matches a path, whose names lead to it from the list's folder.
pub spec fn Rule.matches(self, names: [[u8]], kind: Kind) -> Bool {
  opaque

  claim result == pattern_matches(@pattern, @target, names, kind)

  proof line_reads_true(@pattern, @target, @text, names, kind)

  syntax.line_matches(@text, names, kind is :folder)
}

table can_match_itself(target: Target, subject: Subject) -> Bool {
  _         | :any_entry      => false
  :anything | _               => true
  :folder   | :known(:folder) => true
  :folder   | :known(:file)   => false
  :contents | _               => false
}

// Says whether the rule has a say in whether a folder can be skipped. An exception does if it might
// match anything inside, and an exclusion if it matches it all.
pub spec fn Rule.settles(self, names: [[u8]]) -> Bool {
  opaque

  claim result == if @is_exception { @pattern.reaches(names) } else { @pattern.matches(names) }

  proof line_settles_as_read(@pattern, @target, @text, names)

  if @is_exception { syntax.line_reaches(@text, names) } else { syntax.line_closes(@text, names) }
}

// A rule has a depth on just the paths that it matches, and the folders that it settles.
pub proof fn Rule.has_depth_if_it_matches(self, names: [[u8]], kind: Kind) {
  claim @matches(names, kind) == (@relative_depth(names, :known(kind)) > 0)

  if names.size > 0 {
    line_depth_as_read(@pattern, @target, @text, names, kind is :folder)
    @matches_if_deep(names)
  }
}

pub proof fn Rule.has_depth_if_it_settles(self, names: [[u8]]) {
  require names.size > 0
  claim @settles(names[..names.size - 1]) == (@relative_depth(names, :any_entry) > 0)

  folder = names[..names.size - 1]
  line_settles_as_read(@pattern, @target, @text, folder)
  @matches_if_deep(folder)
}

proof fn Rule.matches_if_deep(self, names: [[u8]]) {
  claim @pattern.matches(names) == (pattern_depth(@pattern, @target, names) > 0)
  decreases names.size

  line_names_as_read(@pattern, @target, @text, names, true)
  @pattern.matches_if_it_spans_a_start(names)
  if names.size > 0 { @matches_if_deep(names[..names.size - 1]) }
}

// A rule only has a depth where its pattern matches the path, or as an exception that reaches into
// the folder.
proof fn Rule.reaches_if_deep(self, names: [[u8]], subject: Subject) {
  claim if @relative_depth(names, subject) > 0 {
    (@pattern.matches(names) and @pattern.reaches(names))
      or (@is_exception and subject is :any_entry and @pattern.reaches(names[..names.size - 1]))
  }

  if names.size > 0 {
    folder = names[..names.size - 1]
    line_depth_as_read(@pattern, @target, @text, names, subject is :known(:folder))
    line_settles_as_read(@pattern, @target, @text, folder)
    @matches_if_deep(names)
  }
}

// An exclusion that closes a folder closes each folder inside it.
pub proof fn Rule.closes_folders_inside(self, folder: [[u8]], inner: [[u8]]) {
  require not @is_exception, folder.is_prefix_of(inner)
  claim if @settles(folder) { @settles(inner) }

  @pattern.carries_over(folder, inner)
}

// No path inside a folder does better than its unknown entry, which has `names`. An exclusion is at
// least as deep on that path, and an exception that doesn't name the entry is no deeper.
pub proof fn Rule.entry_is_best_case(self, names: [[u8]], inside: [[u8]], kind: Kind) {
  require 0 < names.size <= inside.size, names[..names.size - 1].is_prefix_of(inside)

  spec (on_entry, on_path) =
    (@relative_depth(names, :any_entry), @relative_depth(inside, :known(kind)))
  claim if @is_exception {
    on_entry == names.size or on_path <= on_entry
  } else {
    on_path >= on_entry
  }

  folder = names[..names.size - 1]
  line_settles_as_read(@pattern, @target, @text, folder)
  line_depth_as_read(@pattern, @target, @text, inside, kind is :folder)

  // On the path, the pattern spans what it did on the folder, or else something inside the folder.
  @pattern.span_carries_over(folder, inside)
}

// On a folder's unknown entry, a rule is at least as deep as on the folder. An exception is only
// deeper if it could name something inside.
pub proof fn Rule.entry_is_as_deep_as_folder(self, names: [[u8]]) {
  require names.size > 1

  spec folder = names[..names.size - 1]
  spec (on_entry, on_folder) =
    (@relative_depth(names, :any_entry), @relative_depth(folder, :known(:folder)))
  claim on_entry >= on_folder
  claim not @is_exception or syntax.line_could_name_inside(@text, folder) or on_entry == on_folder

  line_settles_as_read(@pattern, @target, @text, folder)
  line_depth_as_read(@pattern, @target, @text, folder, true)
}
