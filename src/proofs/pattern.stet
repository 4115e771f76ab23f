part of pattern

proof fn earlier_start_fits(runs: [List<Glob>], names: [[u8]], early: Int, late: Int) {
  require early <= late
  claim if runs_fit(runs, names, late) { runs_fit(runs, names, early) }
  decreases late - early

  if early < late { earlier_start_fits(runs, names, early + 1, late) }
}

proof fn later_runs_fit(runs: [List<Glob>], names: [[u8]], at: Int) {
  require runs.size > 0
  claim if runs_fit(runs, names, at) { runs_fit(runs[1..], names, at + runs[0].size) }
  decreases max(0, names.size + 1 - at)

  if at <= names.size {
    later_runs_fit(runs, names, at + 1)
    earlier_start_fits(runs[1..], names, at + runs[0].size, at + 1 + runs[0].size)
  }
}

// `first` is where the first run first fits, or is past the end if it never does.
proof fn first_fit_is_best(runs: [List<Glob>], names: [[u8]], at: Int, first: Int) {
  require runs.size > 0, at <= first
  require every i in at..first { not run_fits(runs[0], names, i) }
  require first > names.size or run_fits(runs[0], names, first)
  claim runs_fit(runs, names, at)
    == (first <= names.size and runs_fit(runs[1..], names, first + runs[0].size))
  decreases first - at

  if at < first {
    first_fit_is_best(runs, names, at + 1, first)
  } else {
    later_runs_fit(runs, names, at)
  }
}

proof fn fitting_run_has_marks(run: [Glob], names: [[u8]], at: Int, present: Marks) {
  require marks.include_all(present, names)
  claim if run_fits(run, names, at) { meets_needs(present, run) }
}

proof fn fitting_runs_have_marks(runs: [List<Glob>], names: [[u8]], at: Int, present: Marks) {
  require marks.include_all(present, names)
  claim if runs_fit(runs, names, at) {
    every run in runs { meets_needs(present, run) }
  }

  decreases (runs.size, max(0, names.size + 1 - at))

  if runs.size > 0 and at <= names.size {
    fitting_run_has_marks(runs[0], names, at, present)
    fitting_runs_have_marks(runs[1..], names, at + runs[0].size, present)
    fitting_runs_have_marks(runs, names, at + 1, present)
  }
}

proof fn marks_lose_no_match(pattern: Pattern, names: [[u8]], present: Marks) {
  claim if marks.include_all(present, names) and pattern.covers(names) {
    marks.include(present, pattern.needs)
  }

  if marks.include_all(present, names) {
    fitting_run_has_marks(pattern.head, names, 0, present)
    fitting_runs_have_marks(pattern.runs, names, pattern.head.size, present)
  }
}
