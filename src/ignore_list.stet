// The rules of one folder's ignore list.

part goals, proofs/depths, proofs/entries

import ./index { Index, Scope }
import ./marks
import ./mistake { BadLine, Refusal }
import ./paths { Kind, Subject }
import ./rule { Rule }
import ./syntax

pub type IgnoreList {
  pub readonly folder: List<u8>,
  pub readonly rules: List<Rule>,
  folder_depth: Size,
  index: Index,
}
  claim @index.is_of(@rules)
  claim @folder_depth == paths.names_in(paths.prefix(@folder)).size
  claim every j in 0..@rules.size {
    every i in 0..j { @rules[i].number < @rules[j].number }
  }

// Says whether one of the list's rules matches a path, which is given from the top of the tree.
pub spec fn IgnoreList.matches(self, candidate: Rule, path: [u8], kind: Kind) -> Bool {
  paths.is_inside(path, @folder)
    and candidate.matches(path[paths.prefix(@folder).size..].parts('/'), kind)
}

// Says whether one of the list's rules names what's at some depth on a path: the path itself, or a
// folder above it.
pub spec fn IgnoreList.names_at(self, candidate: Rule, path: [u8], kind: Kind, depth: Int) -> Bool {
  (names, start) = (path.parts('/'), paths.names_in(paths.prefix(@folder)).size)
  paths.is_inside(path, @folder)
    and start < depth <= names.size
    and syntax.line_names(
      candidate.text,
      names[start..depth],
      depth < names.size or kind is :folder,
    )
}

// Gives a rule's depth on a path, or 0 if it doesn't match. Both go from the top of the tree.
pub spec fn IgnoreList.depth_on(self, candidate: Rule, path: [u8], subject: Subject) -> Int {
  opaque

  claim result >= 0
  claim if result > 0 {
    paths.prefix(@folder).is_prefix_of(path)
      and (subject is :any_entry or paths.prefix(@folder).size < path.size)
  }

  own = paths.prefix(@folder)
  is_governed = if subject is :any_entry {
    own.is_prefix_of(path)
  } else {
    paths.is_inside(path, @folder)
  }

  if is_governed { @depth_on_subpath(candidate, path[own.size..], subject) } else { 0 }
}

// The same depth from the top of the tree, for just the part of a path that's in the list's folder.
pub spec fn IgnoreList.depth_on_subpath(
  self,
  candidate: Rule,
  path: [u8],
  subject: Subject,
) -> Int {
  claim result >= 0

  depth = candidate.relative_depth(path.parts('/'), subject)
  if depth == 0 { 0 } else { @folder_depth + depth }
}

// The depths of the matching lines that have been passed, going from the strongest to the weakest.
// Each is 0 until there's such a line.
pub data Tally {
  deepest_exception: Size = 0,
  deepest_exclusion: Size = 0,
  shallowest_exclusion: Size = 0,
}

// Says that a line doesn't match, or that its depth is within the tally's.
pub spec fn Tally.bounds(self, is_exception: Bool, depth: Int) -> Bool {
  if is_exception { return depth <= @deepest_exception }
  depth == 0 or 0 < @shallowest_exclusion <= depth <= @deepest_exclusion
}

pub spec fn Tally.bounds_all_of(self, other: Tally) -> Bool {
  other.deepest_exception <= @deepest_exception
    and other.deepest_exclusion <= @deepest_exclusion
    and (other.shallowest_exclusion == 0 or 0 < @shallowest_exclusion <= other.shallowest_exclusion)
}

fn Tally.add(edit self, is_exception: Bool, depth: Size) {
  if is_exception {
    @deepest_exception = max(@deepest_exception, depth)
  } else {
    @deepest_exclusion = max(@deepest_exclusion, depth)
    if @shallowest_exclusion == 0 or depth < @shallowest_exclusion { @shallowest_exclusion = depth }
  }
}

pub data Match { line: Line, is_exception: Bool, depth: Int }

// A line of a list. Its bytes belong to the Tree, and last until that's next changed or dropped.
pub data Line {
  folder: [u8],  // The folder whose list has the line.
  number: Int,   // From 1, counting comments and blank lines.
  text: [u8],    // As it was written, without its line ending.
}

const byte_order_mark = "\u{feff}"

pub fn IgnoreList.parse(folder: [u8], text: [u8]) -> IgnoreList fails Refusal {
  claim never panics
  claim terminates
  claim fails == (syntax.first_bad_line(text) is not none)
  claim if fails refusal {
    refusal is :bad_line(line) and line.number == syntax.first_bad_line(text)
  }

  claim if succeeds {
    result.folder == folder and are_lines_of(result.rules, syntax.lines_of(text))
  }

  var rules = List<Rule>()
  lines = lines_of(text)
  for at, line in lines {
    // Each line so far has been kept, unless it's blank or a comment.
    invariant are_lines_of(rules, lines[..at])

    number = at + 1
    parsed = Rule.parse(line, number) catch reason {
      fail :bad_line(BadLine { number, mistake: reason })
    }

    if parsed is some(found) { rules.push(found) }
  }

  folder_depth = paths.depth_of(paths.prefix_of(folder))
  IgnoreList { folder, folder_depth, index: Index.of(rules), rules }
}

fn lines_of(text: [u8]) -> List<[u8]> {
  claim result == syntax.lines_of(text)

  body = text.strip_prefix(byte_order_mark) else text

  // `lines` only drops a CR that has an LF after it, and the last line may have none.
  (body.strip_suffix("\r") else body).lines()
}

// Says that the rules are just the lines that aren't blank or comments, with their true numbers.
pub spec fn are_lines_of(rules: [Rule], lines: [[u8]]) -> Bool {
  is_each_a_line = every each in rules {
    1 <= each.number <= lines.size
      and each.text == lines[each.number - 1]
      and not syntax.is_blank_or_comment(each.text)
  }

  is_each_a_line and every index, line in lines {
    syntax.is_blank_or_comment(line) or any each in rules { each.number == index + 1 }
  }
}

// Returns the last rule whose depth on a path is at least `least`, which may be 0 for any match.
// The path is given from the list's folder.
pub fn IgnoreList.last_match(self, path: [u8], subject: Subject, least: Int) -> Match? {
  from self
  claim if result is some(found) {
    found.depth >= max(least, 1) and any each in @rules {
      @is_cited(each, found.line)
        and each.is_exception == found.is_exception
        and @depth_on_subpath(each, path, subject) == found.depth
    }
  }

  claim every each in @rules {
    if @depth_on_subpath(each, path, subject) >= max(least, 1) {
      result is some(found) and each.number <= found.line.number
    }
  }

  var unused = Tally {}
  found = try @last_to_meet(:as_deep_as(least), path, subject, edit unused)
  Match { line: @cite(found.rule), is_exception: found.rule.is_exception, depth: found.depth }
}

pub fn IgnoreList.has_final(self) -> Bool {
  claim result == any each in @rules { each.is_final }

  @rules.any(each => each.is_final)
}

// Returns the last final rule that matches a path, which is given from the list's folder.
pub fn IgnoreList.last_final(self, path: [u8], subject: Subject) -> Line? {
  from self
  claim if result is some(line) {
    any each in @rules {
      @is_cited(each, line) and each.is_final and @depth_on_subpath(each, path, subject) > 0
    }
  }

  claim every each in @rules {
    if each.is_final and @depth_on_subpath(each, path, subject) > 0 {
      result is some(line) and each.number <= line.number
    }
  }

  var unused = Tally {}
  @cite((try @last_to_meet(:final, path, subject, edit unused)).rule)
}

// Returns the last exclusion that isn't undone, by a later rule or by an exception in the tally.
// It adds the rules that it passes to the tally.
pub fn IgnoreList.last_standing(
  self,
  path: [u8],
  subject: Subject,
  edit tally: Tally,
) -> read Rule? {
  from self

  spec before = old tally
  claim if result is some(found) {
    @stands(found, path, subject, before) and any each in @rules { identical(each, found) }
  }

  claim every each in @rules {
    if @stands(each, path, subject, before) {
      result is some(found) and each.number <= found.number
    }
  }

  claim if result is none { @is_added(0, path, subject, before, tally) }

  (try @last_to_meet(:standing, path, subject, edit tally)).rule
}

pub spec fn IgnoreList.stands(
  self,
  candidate: Rule,
  path: [u8],
  subject: Subject,
  tally: Tally,
) -> Bool {
  depth = @depth_on_subpath(candidate, path, subject)
  not candidate.is_exception and depth > tally.deepest_exception and every later in @rules {
    later.number <= candidate.number
      or not later.is_exception
      or @depth_on_subpath(later, path, subject) < depth
  }
}

// Says that one tally is another with the rules from `start` on added to it.
pub spec fn IgnoreList.is_added(
  self,
  start: Int,
  path: [u8],
  subject: Subject,
  before: Tally,
  after: Tally,
) -> Bool {
  require 0 <= start <= @rules.size

  after.bounds_all_of(before)
    and (after.deepest_exception == before.deepest_exception
      or @has_depth(start, path, subject, is_exception: true, depth: after.deepest_exception))
    and (after.deepest_exclusion == before.deepest_exclusion
      or @has_depth(start, path, subject, is_exception: false, depth: after.deepest_exclusion))
    and (after.shallowest_exclusion == before.shallowest_exclusion
      or @has_depth(start, path, subject, is_exception: false, depth: after.shallowest_exclusion))
    and every i in start..@rules.size {
      after.bounds(@rules[i].is_exception, @depth_on_subpath(@rules[i], path, subject))
    }
}

pub spec fn IgnoreList.has_depth(
  self,
  start: Int,
  path: [u8],
  subject: Subject,
  is_exception: Bool,
  depth: Int,
) -> Bool {
  require 0 <= start

  any i in start..@rules.size {
    @rules[i].is_exception == is_exception and @depth_on_subpath(@rules[i], path, subject) == depth
  }
}

// Returns the last exception, unless a later line excludes everything, as `*` does.
pub fn IgnoreList.live_exception(self) -> Line? {
  from self
  claim (result is not none) == @has_live_exception()
  claim if result is some(line) {
    @has_no_exception_after(line.number)
      and any each in @rules { @is_cited(each, line) and @is_live_exception(each) }
  }

  prove every each in @rules {
    each.settles([]) == (@depth_on_subpath(each, "", :any_entry) > 0)
  } by {
    each.has_depth_if_it_settles("".parts('/'))
  }

  last = try @last_match("", :any_entry, least: 0)
  if last.is_exception { last.line } else { none }
}

pub spec fn IgnoreList.has_no_exception_after(self, number: Int) -> Bool {
  every each in @rules { each.number <= number or not each.is_exception }
}

pub spec fn IgnoreList.has_live_exception(self) -> Bool {
  any each in @rules { @is_live_exception(each) }
}

// Says that a rule is an exception, and that no later line excludes all that's in the list's
// folder.
pub spec fn IgnoreList.is_live_exception(self, candidate: Rule) -> Bool {
  candidate.is_exception and every later in @rules {
    later.number <= candidate.number or later.is_exception or not later.settles([])
  }
}

// Says whether one of the list's rules settles a folder, which is the list's own or inside it.
pub spec fn IgnoreList.settles(self, candidate: Rule, folder: [u8]) -> Bool {
  (own, other) = (paths.prefix(@folder), paths.prefix(folder))
  own.is_prefix_of(other) and candidate.settles(paths.names_in(other[own.size..]))
}

// Says whether one of the list's rules could name something in a folder that's inside the list's.
pub spec fn IgnoreList.could_name_inside(self, candidate: Rule, folder: [u8]) -> Bool {
  paths.is_inside(folder, @folder)
    and syntax.line_could_name_inside(
      candidate.text,
      folder[paths.prefix(@folder).size..].parts('/'),
    )
}

pub fn IgnoreList.cite(self, cited: Rule) -> Line {
  Line { folder: @folder, number: cited.number, text: cited.text }
}

pub spec fn IgnoreList.is_cited(self, candidate: Rule, line: Line) -> Bool {
  line.folder == @folder and line.number == candidate.number and line.text == candidate.text
}
