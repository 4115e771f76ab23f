// Finds the few rules of a long list that could match a path, by the keys of their plain names.

import ./glob
import ./keys { Key }
import ./paths { Subject }
import ./rule { Rule }

// A search takes about as long as trying this many rules, and then each rule that it finds takes as
// long as trying three. It finds all those that have no plain name to be filed under.
const cost_of_search = 250
const cost_of_rule = 3

// Says that the rule at a position is filed under a key.
type Entry = (Key, Size)

// It has no entries if the list isn't worth indexing.
pub type Index { entries: List<Entry> }
  claim @entries.is_sorted()

pub fn Index.of(rules: [Rule]) -> Index {
  claim result.is_of(rules)

  if rules.size <= cost_of_search { return Index { entries: [] } }

  var entries = List<Entry>()
  for position, each in rules {
    invariant every i in 0..position { finds(entries, i, rules[i]) }

    for key in each.filing_keys() { entries.push((key, position)) }
  }

  always_found = entries.count(entry => entry.0 == keys.top)
  if rules.size <= cost_of_search + cost_of_rule * always_found { return Index { entries: [] } }

  entries.sort()
  Index { entries }
}

pub spec fn Index.is_of(self, rules: [Rule]) -> Bool {
  opaque

  @entries.size == 0 or every position, each in rules { finds(@entries, position, each) }
}

spec fn finds(entries: [Entry], position: Int, filed: Rule) -> Bool {
  every names: [[u8]] {
    every subject: Subject {
      if filed.depth_on(names, subject) > 0 {
        any entry in entries {
          entry.1 == position and filed.is_sought(entry.0, names, subject)
        }
      }
    }
  }
}

// The rules that could have a depth on one path. Each run has the entries of one key.
pub type Search { on_path: List<[Entry]>, openings: List<[Entry]> }
  claim are_in_order(@on_path) and are_in_order(@openings)

spec fn are_in_order(runs: [[Entry]]) -> Bool {
  every run in runs { is_in_order(run) }
}

spec fn is_in_order(run: [Entry]) -> Bool {
  every j in 0..run.size {
    every i in 0..j { run[i].1 <= run[j].1 }
  }
}

spec fn has_position(runs: [[Entry]], position: Int) -> Bool {
  any run in runs {
    any entry in run { entry.1 == position }
  }
}

// Says that a search has the rule at a position tried.
pub spec fn offers(search: Search?, position: Int, wants_openings: Bool) -> Bool {
  opaque

  found = search else return true
  has_position(found.on_path, position)
    or (wants_openings and has_position(found.openings, position))
}

// Says that a search misses no rule before `end` that has a depth on a path. Only an exception, on
// a folder's unknown entry, may be among the openings alone.
pub spec fn misses_none(
  search: Search?,
  rules: [Rule],
  end: Int,
  names: [[u8]],
  subject: Subject,
) -> Bool {
  every at, each in rules {
    if at < end and each.depth_on(names, subject) > 0 {
      offers(search, at, wants_openings: true)
        and (offers(search, at, wants_openings: false)
          or (each.is_exception and subject is :any_entry))
    }
  }
}

// Returns none if every rule has to be tried.
pub inline fn Index.search(self, rules: [Rule], names: [[u8]], subject: Subject) -> Search? {
  from self
  proved require @is_of(rules)
  claim misses_none(result, rules, rules.size, names, subject)

  if @entries.is_empty() { return none }
  found = @look_up(names, subject)
  if found.is_too_wide(rules.size) { none } else { found }
}

// Each step of a search looks at every run. A hostile list can give a deep path thousands of runs,
// and it's then quicker to try every rule.
fn Search.is_too_wide(self, rule_count: Size) -> Bool {
  var steps_left = 16 * rule_count / max(@on_path.size, 1)
  for run in @on_path + @openings {
    if run.size > steps_left { return true }
    steps_left -= run.size
  }

  false
}

fn Index.look_up(self, names: [[u8]], subject: Subject) -> Search {
  from self
  claim every entry in @entries {
    if keys.is_on(entry.0, names) { has_position(result.on_path, entry.1) }
  }

  claim every entry in @entries {
    if subject is :any_entry and keys.is_opening(entry.0, names) {
      has_position(result.openings, entry.1)
    }
  }

  var on_path = List<[Entry]>(), openings = List<[Entry]>()
  var folder = keys.top, path = keys.top
  @add_run(keys.top, edit on_path)
  for at, name in names {
    invariant folder == keys.of_path(names, at - 1) and path == keys.of_path(names, at)
    invariant are_in_order(on_path) and @are_all_in(on_path, keys.top)
    invariant every i in 0..at {
      @are_all_in(on_path, keys.of_name(names[i]))
        and @are_all_in(on_path, keys.of_path(names, i + 1))
    }

    key = glob.key_of(name)
    (folder, path) = (path, keys.add(path, key))
    @add_run(key, edit on_path)
    @add_run(path, edit on_path)
  }

  if subject is :any_entry {
    @add_run(keys.anywhere, edit openings)
    @add_run(keys.through(folder), edit openings)
    prove @are_all_in(openings, keys.anywhere) and @are_all_in(openings, keys.through(folder))
  }

  Search { on_path, openings }
}

spec fn Index.are_all_in(self, runs: [[Entry]], key: Key) -> Bool {
  every entry in @entries { entry.0 != key or has_position(runs, entry.1) }
}

// Adds the entries of a key, if it has any.
fn Index.add_run(self, key: Key, edit runs: List<[Entry]>) {
  from self
  claim if are_in_order(old runs) { are_in_order(runs) }
  claim every other: Key {
    if other == key or @are_all_in(old runs, other) { @are_all_in(runs, other) }
  }

  start = @entries.partition_point(entry => entry.0 < key)
  if start == @entries.size or @entries[start].0 != key { return }
  rest = @entries[start..]
  runs.push(rest[..rest.partition_point(entry => entry.0 == key)])
}

// Returns the start and the end of the last rules to try before `end`, which are all of them if
// there's no search. Without `wants_openings`, it may pass over the exceptions that could only name
// something inside a folder.
pub inline fn last_span(edit search: Search?, end: Size, wants_openings: Bool) -> (Size, Size) {
  require end > 0
  claim result.0 <= result.1 <= end and result.0 < end
  claim every at in result.1..end { not offers(old search, at, wants_openings) }
  claim every at in 0..end {
    offers(search, at, true) == offers(old search, at, true)
      and offers(search, at, false) == offers(old search, at, false)
  }

  edit found = search else return (0, end)
  after = found.after_last(end, wants_openings)
  (max(after - 1, 0), after)
}

fn Search.after_last(edit self, end: Size, wants_openings: Bool) -> Size {
  claim result <= end
  claim every at in result..end { not offers(old self, at, wants_openings) }
  claim every at in 0..end {
    offers(self, at, true) == offers(old self, at, true)
      and offers(self, at, false) == offers(old self, at, false)
  }

  after = after_last(edit @on_path, end)
  if wants_openings { max(after, after_last(edit @openings, end)) } else { after }
}

// Drops the entries from `end` on. Returns one more than the last position that's left, or else 0.
fn after_last(edit runs: [[Entry]], end: Size) -> Size {
  proved require are_in_order(runs)
  claim are_in_order(runs) and result <= end
  claim every at in 0..end { has_position(runs, at) == has_position(old runs, at) }
  claim every at in result..end { not has_position(runs, at) }

  var after: Size = 0
  for edit run in runs {
    run = before(run, end)
    if run.last() is some((_, position)) { after = max(after, position + 1) }
  }

  after
}

fn before(run: [Entry], end: Size) -> [Entry] {
  proved require is_in_order(run)
  claim result.size <= run.size and result == run[..result.size]
  claim every at, entry in run { (entry.1 < end) == (at < result.size) }

  var size = run.size
  while size > 0 and run[size - 1].1 >= end { size -= 1 }

  run[..size]
}
