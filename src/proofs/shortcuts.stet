// No shortcut loses a match: taking the first fit, testing the marks, or filing a pattern under the
// key of its last name.

part of pattern

proof fn later_runs_fit(runs: [List<Glob>], names: [[u8]], at: Int) {
  require runs.size > 0
  claim if runs_fit(runs, names, at) { runs_fit(runs[1..], names, at + runs[0].size) }
  decreases max(0, names.size + 1 - at)

  if at <= names.size { later_runs_fit(runs, names, at + 1) }
}

// `first` is where the first run first fits, or is past the end if it never does.
proof fn first_fit_is_best(runs: [List<Glob>], names: [[u8]], at: Int, first: Int) {
  require runs.size > 0, at <= first
  require every i in at..first { not run_fits(runs[0], names, i) }
  require first > names.size or run_fits(runs[0], names, first)
  claim runs_fit(runs, names, at)
    == (first <= names.size and runs_fit(runs[1..], names, first + runs[0].size))
  decreases first - at

  if at < first {
    first_fit_is_best(runs, names, at + 1, first)
  } else {
    later_runs_fit(runs, names, at)
  }
}

proof fn fitting_runs_have_marks(runs: [List<Glob>], names: [[u8]], at: Int, present: Marks) {
  require marks.include_all(present, names)
  claim if runs_fit(runs, names, at) {
    every run in runs { meets_needs(present, run) }
  }

  decreases (runs.size, max(0, names.size + 1 - at))

  if runs.size > 0 and at <= names.size {
    fitting_runs_have_marks(runs[1..], names, at + runs[0].size, present)
    fitting_runs_have_marks(runs, names, at + 1, present)
  }
}

proof fn marks_lose_no_match(pattern: Pattern, names: [[u8]], present: Marks) {
  claim if marks.include_all(present, names) and pattern.matches(names) {
    marks.include(present, pattern.needs)
  }

  if marks.include_all(present, names) {
    fitting_runs_have_marks(pattern.runs, names, pattern.head.size, present)
  }
}

// A path that matches has a name that the last glob describes, as `Pattern.last_key` needs.
proof fn last_run_fits_somewhere(runs: [List<Glob>], names: [[u8]], at: Int) {
  claim if runs_fit(runs, names, at) and runs.last() is some(run) and run.last() is some(last) {
    any name in names { last.describes(name) }
  }

  decreases (runs.size, max(0, names.size + 1 - at))

  if runs.size > 0 and at <= names.size {
    last_run_fits_somewhere(runs[1..], names, at + runs[0].size)
    last_run_fits_somewhere(runs, names, at + 1)
  }
}
