// Finds the few rules of a long list that could match a path, by the keys of their plain names.

import ./glob
import ./keys { Key }
import ./paths { Subject }
import ./rule { Rule }

// A search takes about as long as trying this many rules, and then each rule that it finds takes as
// long as trying three. It finds all those that have no plain name to be filed under.
const cost_of_search = 250
const cost_of_rule = 3

// Says that the rule at a position is filed under a key.
type Entry = (Key, Size)

// It has no entries if the list isn't worth indexing.
pub type Index { entries: List<Entry> }
  claim @entries.is_sorted()

pub fn Index.of(rules: [Rule]) -> Index {
  claim result.is_of(rules)

  if rules.size <= cost_of_search { return Index { entries: [] } }

  var entries = List<Entry>()
  for position, each in rules {
    invariant every i in 0..position { finds(entries, i, rules[i]) }

    for key in each.filing_keys() { entries.push((key, position)) }
  }

  always_found = entries.count(entry => entry.0 == keys.top)
  if rules.size <= cost_of_search + cost_of_rule * always_found { return Index { entries: [] } }

  entries.sort()
  Index { entries }
}

pub spec fn Index.is_of(self, rules: [Rule]) -> Bool {
  opaque

  @entries.size == 0 or every position, each in rules { finds(@entries, position, each) }
}

spec fn finds(entries: [Entry], position: Int, filed: Rule) -> Bool {
  every names: [[u8]] {
    every subject: Subject {
      if filed.depth_on(names, subject) > 0 {
        any entry in entries {
          entry.1 == position and filed.is_sought(entry.0, names, subject)
        }
      }
    }
  }
}

// The rules that could have a depth on one path. Each slice has the entries of one key.
pub type Search { on_path: List<[Entry]>, openings: List<[Entry]> }

// Returns none if every rule has to be tried.
pub inline fn Index.search(self, names: [[u8]], subject: Subject) -> Search? {
  from self

  if @entries.is_empty() { none } else { @look_up(names, subject) }
}

fn Index.look_up(self, names: [[u8]], subject: Subject) -> Search {
  from self

  var on_path = List<[Entry]>(), openings = List<[Entry]>()
  var folder = keys.top, path = keys.top
  @add_filed(keys.top, edit on_path)
  for name in names {
    key = glob.key_of(name)
    (folder, path) = (path, keys.add(path, key))
    @add_filed(key, edit on_path)
    @add_filed(path, edit on_path)
  }

  if subject is :any_entry {
    @add_filed(keys.anywhere, edit openings)
    @add_filed(keys.through(folder), edit openings)
  }

  Search { on_path, openings }
}

fn Index.add_filed(self, key: Key, edit runs: List<[Entry]>) {
  from self

  start = @entries.partition_point(entry => entry.0 < key)
  if start == @entries.size or @entries[start].0 != key { return }
  rest = @entries[start..]
  runs.push(rest[..rest.partition_point(entry => entry.0 == key)])
}

// Returns the start and the end of the last rules to try before `end`, which are all of them if
// there's no search. Without `wants_openings`, it may pass over the exceptions that could only name
// something inside a folder.
pub inline fn last_span(edit search: Search?, end: Size, wants_openings: Bool) -> (Size, Size) {
  edit found = search else return (0, end)
  after = found.after_last(end, wants_openings)
  (max(after - 1, 0), after)
}

fn Search.after_last(edit self, end: Size, wants_openings: Bool) -> Size {
  after = after_last(edit @on_path, end)
  if wants_openings { max(after, after_last(edit @openings, end)) } else { after }
}

// Drops the entries from `end` on. Returns one more than the last position that's left, or else 0.
inline fn after_last(edit runs: [[Entry]], end: Size) -> Size {
  var after: Size = 0
  for edit run in runs {
    while run.last() is some((_, position)) and position >= end { run = run[..run.size - 1] }
    if run.last() is some((_, position)) { after = max(after, position + 1) }
  }

  after
}
