// Matches a path, as a list of names, against a pattern such as `src/**/gen/*.c`.
//
// A pattern only has to match the start of a path, because what matches a folder also matches all
// that's in it.

import ./glob { Glob }
import ./marks { Marks }

pub type Pattern {
  head: List<Glob>,        // What comes before the first `**`.
  runs: List<List<Glob>>,  // What follows each `**`.
  needs: Marks,            // Every path that matches has these.
}

// `parts` is the text between a pattern's slashes.
pub fn Pattern.parse(parts: [[u8]]) -> Pattern {
  runs = parts.split_where(is_any_depth).map(run => run.map(part => Glob.parse(part)))
  Pattern { head: runs[0], runs: runs[1..], needs: marks.union(runs, needs_of) }
}

fn needs_of(run: List<Glob>) -> Marks { marks.union(run, each => each.needs) }

// Returns whether a part is `**`. As in git, more stars mean the same.
pub fn is_any_depth(part: [u8]) -> Bool { part.size >= 2 and part.all(byte => byte == '*') }

// `present` has to include the marks of all the names.
pub inline fn Pattern.matches(self, names: [[u8]], present: Marks) -> Bool {
  marks.include(present, @needs) and @fits(names)
}

// Taking the first place where each run fits leaves the most room for the rest, so there's no need
// to backtrack.
fn Pattern.fits(self, names: [[u8]]) -> Bool {
  if not fits_at(@head, names, 0) { return false }

  var at = @head.size
  for run in @runs { at = end_of_first_fit(run, names, at) else return false }
  true
}

// Returns false if no path that begins with these names can match. Only the head can rule that out,
// since a `**` may pass over all the names that follow it.
pub fn Pattern.may_match_longer(self, names: [[u8]]) -> Bool {
  fits_at(@head.first_items(names.size), names, 0)
}

fn end_of_first_fit(run: [Glob], names: [[u8]], start: Size) -> Size? {
  for at in start..names.size - run.size + 1 {
    if fits_at(run, names, at) { return at + run.size }
  }

  none
}

fn fits_at(run: [Glob], names: [[u8]], at: Size) -> Bool {
  if at + run.size > names.size { return false }
  for i, glob in run {
    if not glob.matches(names[at + i]) { return false }
  }

  true
}
