// Matches a path, as a list of names, against a pattern such as `src/**/gen/*.c`.
//
// A pattern only has to match the start of a path, because what matches a folder also matches all
// that's in it. What it names is the start that it fits.

part proofs/longer_paths, proofs/parts, proofs/shortcuts, proofs/spans

import ./glob { Glob }
import ./keys { Key }
import ./marks { Marks }
import ./mistake { Mistake }
import ./syntax

pub type Pattern {
  head: List<Glob>,        // What comes before the first `**`.
  runs: List<List<Glob>>,  // What follows each `**`.
  needs: Marks,            // Every path that matches has these.
}
  claim every present: Marks {
    if meets_needs(present, @head) and every run in @runs { meets_needs(present, run) } {
      marks.include(present, @needs)
    }
  }

// What it means to match: the head fits at the start, and each run somewhere after the one before.
pub spec fn Pattern.matches(self, names: [[u8]]) -> Bool {
  run_fits(@head, names, 0) and runs_fit(@runs, names, @head.size)
}

spec fn runs_fit(runs: [List<Glob>], names: [[u8]], at: Int) -> Bool {
  decreases (runs.size, max(0, names.size + 1 - at))

  if runs.size == 0 { return true }
  if at > names.size { return false }
  (run_fits(runs[0], names, at) and runs_fit(runs[1..], names, at + runs[0].size))
    or runs_fit(runs, names, at + 1)
}

// What it means to fit a path exactly: as with `matches`, but no name is left over.
pub spec fn Pattern.spans(self, names: [[u8]]) -> Bool {
  run_fits(@head, names, 0) and runs_span(@runs, names, @head.size)
}

spec fn runs_span(runs: [List<Glob>], names: [[u8]], at: Int) -> Bool {
  decreases (runs.size, max(0, names.size + 1 - at))

  if runs.size == 0 { return at == names.size }
  if at > names.size { return false }
  (run_fits(runs[0], names, at) and runs_span(runs[1..], names, at + runs[0].size))
    or runs_span(runs, names, at + 1)
}

// Gives the number of names in the longest start of a path that the pattern fits exactly.
pub spec fn Pattern.longest_span(self, names: [[u8]]) -> Int? {
  decreases names.size
  claim if result is some(end) { 0 <= end <= names.size }

  if @spans(names) { return names.size }
  if names.size == 0 { none } else { @longest_span(names[..names.size - 1]) }
}

spec fn run_fits(run: [Glob], names: [[u8]], at: Int) -> Bool {
  0 <= at <= names.size - run.size and every i in 0..run.size { run[i].describes(names[at + i]) }
}

// The head fits as far as the names go.
pub spec fn Pattern.reaches(self, names: [[u8]]) -> Bool {
  run_fits(@head[..min(@head.size, names.size)], names, 0)
}

pub spec fn Pattern.could_span_longer(self, names: [[u8]], extra: Int) -> Bool {
  @reaches(names) and (@runs.size > 0 or @head.size >= names.size + extra)
}

spec fn meets_needs(present: Marks, run: [Glob]) -> Bool {
  every each in run { marks.include(present, each.needs) }
}

// `parts` is the text between a pattern's slashes.
pub fn Pattern.parse(parts: [[u8]]) -> Pattern fails Mistake {
  claim succeeds == every part in parts {
    syntax.is_any_depth(part) or syntax.read_pieces(part) is not none
  }

  claim if succeeds { result.is_read_from(parts) }

  var runs: List<List<Glob>> = [[]]
  for at, part in parts {
    // The runs so far, with a `**` between each two, spell the parts so far.
    invariant runs.size > 0 and are_read_from(in_order(runs[0], runs[1..]), parts[..at])

    spec before = runs
    if is_any_depth(part) { runs.push([]) } else { runs[runs.size - 1].push(Glob.parse(part)) }
    proof order_grows(before, runs)
  }

  Pattern { head: runs[0], runs: runs[1..], needs: marks.union(runs, needs_of) }
}

// Says that the pattern was read from these parts. `Pattern.reads_true` says what it then matches.
pub spec fn Pattern.is_read_from(self, parts: [[u8]]) -> Bool {
  opaque

  are_read_from(in_order(@head, @runs), parts)
}

fn needs_of(run: List<Glob>) -> Marks { marks.union(run, each => each.needs) }

// Returns the keys of the paths that the pattern begins by spelling out: the top's, and one for
// each name before the first wildcard.
pub fn Pattern.leading_keys(self) -> List<Key> {
  claim 1 <= result.size <= @head.size + 1 and result[0] == keys.top
  claim every names: [[u8]] {
    if @reaches(names) { keys.lead_to(result, names) }
  }

  var found: List<Key> = [keys.top]
  for at, each in @head {
    key = each.key() else break
    found.push(keys.add(found[at], key))
  }

  found
}

// Returns the key of a plain name that the pattern ends in, after a `**`.
pub fn Pattern.last_key(self) -> Key? {
  claim every names: [[u8]] {
    if result is some(key) and @matches(names) {
      any name in names { keys.of_name(name) == key }
    }
  } by {
    last_run_fits_somewhere(@runs, names, @head.size)
  }

  @runs.last()?.last()?.key()
}

// Returns whether a part is `**`. As in git, more stars mean the same.
pub fn is_any_depth(part: [u8]) -> Bool {
  claim result == syntax.is_any_depth(part)

  part.size >= 2 and part.all(byte => byte == '*')
}

inline fn Pattern.is_match(self, names: [[u8]], present: Marks) -> Bool {
  claim if marks.include_all(present, names) { result == @matches(names) }

  proof marks_lose_no_match(self, names, present)
  marks.include(present, @needs) and @can_place_runs(names)
}

// Returns the number of names in the longest start of a path that the pattern fits.
pub inline fn Pattern.longest_fit(self, names: [[u8]], present: Marks) -> Size? {
  claim if marks.include_all(present, names) { result == @longest_span(names) }

  proof @matches_if_it_spans_a_start(names)
  if not @is_match(names, present) { return none }

  // The last run fits after the others, so the last place where it fits is after them too.
  proof @head_alone_spans_itself(names)
  last = @runs.last() else return @head.size
  found = last_fit(last, names)
  proof last_fit_is_longest(self, names, found else -1)
  (try found) + last.size
}

// Taking the first place where each run fits leaves the most room for the rest, so there's no need
// to backtrack.
fn Pattern.can_place_runs(self, names: [[u8]]) -> Bool {
  claim result == @matches(names)

  if not fits_at(@head, names, 0) { return false }

  var at = @head.size
  for index, run in @runs {
    // The path matches just if the runs that are left fit after those that have been placed.
    invariant @matches(names) == runs_fit(@runs[index..], names, at)

    found = first_fit(run, names, at)
    proof first_fit_is_best(@runs[index..], names, at, found else (names.size + 1))
    at = (found else return false) + run.size
  }

  true
}

// Returns whether the pattern may fit these names with at least `extra` more after them.
// Only the head can rule that out, since a `**` may pass over all the names that follow it.
pub fn Pattern.may_span_longer(self, names: [[u8]], extra: Size) -> Bool {
  claim result == @could_span_longer(names, extra)

  (not @runs.is_empty() or @head.size >= names.size + extra)
    and fits_at(@head.first_items(names.size), names, 0)
}

fn first_fit(run: [Glob], names: [[u8]], start: Size) -> Size? {
  claim if result is some(at) { start <= at and run_fits(run, names, at) }
  claim every at in start..(result else (names.size + 1)) { not run_fits(run, names, at) }

  for at in start..names.size - run.size + 1 {
    if fits_at(run, names, at) { return at }
  }

  none
}

fn last_fit(run: [Glob], names: [[u8]]) -> Size? {
  claim if result is some(at) { run_fits(run, names, at) }
  claim every at in (result else -1) + 1..names.size + 1 { not run_fits(run, names, at) }

  for at in reverse 0..names.size - run.size + 1 {
    if fits_at(run, names, at) { return at }
  }

  none
}

fn fits_at(run: [Glob], names: [[u8]], at: Size) -> Bool {
  claim result == run_fits(run, names, at)

  if at + run.size > names.size { return false }
  for i, glob in run {
    if not glob.matches(names[at + i]) { return false }
  }

  true
}
