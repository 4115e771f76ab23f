// Finds the few rules of a long list that could match a path, by the keys of their plain names.

import ./glob
import ./keys { Key }
import ./paths { Subject }
import ./rule { Rule }

// A search takes about as long as trying this many rules, and then each rule that it finds takes as
// long as trying three. It finds all those that have no plain name to be filed under.
const cost_of_search = 250
const cost_of_rule = 3

// A step of a search only reads the end of each run, so it gets through roughly this many runs in
// the time that it takes to try one rule. This only chooses between two ways to the same answer.
const runs_per_rule = 16

// Says that the rule at a position is filed under a key.
type Entry = (Key, Size)

// It has no entries if the list isn't worth indexing.
pub type Index { entries: List<Entry> }
  claim @entries.is_sorted()

pub fn Index.of(rules: [Rule]) -> Index {
  claim result.is_of(rules)

  if rules.size <= cost_of_search { return Index { entries: [] } }

  var entries = List<Entry>()
  for position, each in rules {
    invariant every i in 0..position { finds(entries, i, rules[i]) }

    for key in each.filing_keys() { entries.push((key, position)) }
  }

  always_found = entries.count(entry => entry.0 == keys.top)
  if rules.size <= cost_of_search + cost_of_rule * always_found { return Index { entries: [] } }

  entries.sort()
  Index { entries }
}

pub spec fn Index.is_of(self, rules: [Rule]) -> Bool {
  opaque

  @entries.size == 0 or every position, each in rules { finds(@entries, position, each) }
}

spec fn finds(entries: [Entry], position: Int, filed: Rule) -> Bool {
  every names: [[u8]] {
    every subject: Subject {
      if filed.relative_depth(names, subject) > 0 {
        any entry in entries {
          entry.1 == position and filed.is_sought(entry.0, names, subject)
        }
      }
    }
  }
}

// Which of its rules a search is asked for. An inward one is an exception that's found because it
// could name something inside a folder, and not because it's on the path.
pub type Scope = without_inward | with_inward

// The rules that could have a depth on one path. Each run has the entries of one key.
pub type Search { on_path: List<[Entry]>, inward: List<[Entry]> }
  claim are_in_order(@on_path) and are_in_order(@inward)

spec fn are_in_order(runs: [[Entry]]) -> Bool {
  every run in runs { is_in_order(run) }
}

spec fn is_in_order(run: [Entry]) -> Bool {
  every j in 0..run.size {
    every i in 0..j { run[i].1 <= run[j].1 }
  }
}

spec fn has_position(runs: [[Entry]], position: Int) -> Bool {
  any run in runs {
    any entry in run { entry.1 == position }
  }
}

// Says that a search has the rule at a position tried.
pub spec fn offers(search: Search?, position: Int, scope: Scope) -> Bool {
  opaque

  found = search else return true
  has_position(found.on_path, position)
    or (scope is :with_inward and has_position(found.inward, position))
}

pub spec fn offers_the_same(search: Search?, other: Search?, end: Int) -> Bool {
  every at in 0..end {
    offers(search, at, :with_inward) == offers(other, at, :with_inward)
      and offers(search, at, :without_inward) == offers(other, at, :without_inward)
  }
}

// Says that a search misses no rule before `end` that has a depth on a path. Only an exception, on
// a folder's unknown entry, may be among the inward ones alone.
pub spec fn misses_none(
  search: Search?,
  rules: [Rule],
  end: Int,
  names: [[u8]],
  subject: Subject,
) -> Bool {
  every at, each in rules {
    if at < end and each.relative_depth(names, subject) > 0 {
      offers(search, at, :with_inward)
        and (offers(search, at, :without_inward) or (each.is_exception and subject is :any_entry))
    }
  }
}

// Returns none if every rule has to be tried.
pub inline fn Index.search(self, rules: [Rule], names: [[u8]], subject: Subject) -> Search? {
  from self
  proved require @is_of(rules)
  claim misses_none(result, rules, rules.size, names, subject)

  if @entries.is_empty() { return none }
  found = @look_up(names, subject)
  if found.is_too_wide(rules.size) { none } else { found }
}

// Each step of a search looks at every run. A hostile list can give a deep path thousands of runs,
// and it's then quicker to try every rule.
fn Search.is_too_wide(self, rule_count: Size) -> Bool {
  var steps_left = runs_per_rule * rule_count / max(@on_path.size, 1)
  for run in @on_path + @inward {
    if run.size > steps_left { return true }
    steps_left -= run.size
  }

  false
}

fn Index.look_up(self, names: [[u8]], subject: Subject) -> Search {
  from self
  claim every entry in @entries {
    if keys.is_on(entry.0, names) { has_position(result.on_path, entry.1) }
  }

  claim every entry in @entries {
    if subject is :any_entry and keys.is_inward(entry.0, names) {
      has_position(result.inward, entry.1)
    }
  }

  var on_path = List<[Entry]>(), inward = List<[Entry]>()
  var folder = keys.top, path = keys.top
  @add_run(keys.top, edit on_path)
  for at, name in names {
    invariant folder == keys.of_path(names, at - 1) and path == keys.of_path(names, at)
    invariant are_in_order(on_path) and @are_all_in(on_path, keys.top)
    invariant every i in 0..at {
      @are_all_in(on_path, keys.of_name(names[i]))
        and @are_all_in(on_path, keys.of_path(names, i + 1))
    }

    key = glob.key_of(name)
    (folder, path) = (path, keys.add(path, key))
    @add_run(key, edit on_path)
    @add_run(path, edit on_path)
  }

  if subject is :any_entry {
    @add_run(keys.anywhere, edit inward)
    @add_run(keys.through(folder), edit inward)
    prove @are_all_in(inward, keys.anywhere) and @are_all_in(inward, keys.through(folder))
  }

  Search { on_path, inward }
}

spec fn Index.are_all_in(self, runs: [[Entry]], key: Key) -> Bool {
  every entry in @entries { entry.0 != key or has_position(runs, entry.1) }
}

// Adds the entries of a key, if it has any.
fn Index.add_run(self, key: Key, edit runs: List<[Entry]>) {
  from self
  claim if are_in_order(old runs) { are_in_order(runs) }
  claim every other: Key {
    if other == key or @are_all_in(old runs, other) { @are_all_in(runs, other) }
  }

  start = @entries.partition_point(entry => entry.0 < key)
  if start == @entries.size or @entries[start].0 != key { return }
  rest = @entries[start..]
  runs.push(rest[..rest.partition_point(entry => entry.0 == key)])
}

// Returns the start and the end of the last rules to try before `end`, which are all of them if
// there's no search.
pub inline fn last_span(edit search: Search?, end: Size, scope: Scope) -> (Size, Size) {
  require end > 0
  claim result.0 <= result.1 <= end and result.0 < end
  claim every at in result.1..end { not offers(old search, at, scope) }
  claim offers_the_same(search, old search, end)

  edit found = search else return (0, end)
  after = found.after_last(end, scope)
  (max(after - 1, 0), after)
}

// Returns one more than the last position before `end` that the search offers, or else 0.
fn Search.after_last(edit self, end: Size, scope: Scope) -> Size {
  claim result <= end
  claim every at in result..end { not offers(old self, at, scope) }
  claim offers_the_same(self, old self, end)

  after = trim_runs(edit @on_path, end)
  if scope is :with_inward { max(after, trim_runs(edit @inward, end)) } else { after }
}

// Drops the entries from `end` on. Returns one more than the last position that's left, or else 0.
fn trim_runs(edit runs: [[Entry]], end: Size) -> Size {
  proved require are_in_order(runs)
  claim are_in_order(runs) and result <= end
  claim every at in 0..end { has_position(runs, at) == has_position(old runs, at) }
  claim every at in result..end { not has_position(runs, at) }

  var after: Size = 0
  for edit run in runs {
    run = before(run, end)
    if run.last() is some((_, position)) { after = max(after, position + 1) }
  }

  after
}

fn before(run: [Entry], end: Size) -> [Entry] {
  proved require is_in_order(run)
  claim result.size <= run.size and result == run[..result.size]
  claim every at, entry in run { (entry.1 < end) == (at < result.size) }

  var size = run.size
  while size > 0 and run[size - 1].1 >= end { size -= 1 }

  run[..size]
}
