// A pattern matches a path just if it spans some start of it, and the longest such start ends where
// the last run last fits.

part of pattern

pub proof fn Pattern.matches_if_it_spans_a_start(self, names: [[u8]]) {
  claim @matches(names) == (@longest_span(names) is not none)
  decreases names.size

  spanning_runs_fit(@runs, names, @head.size)
  if names.size > 0 {
    @matches_if_it_spans_a_start(names[..names.size - 1])
    @carries_over(names[..names.size - 1], names)
  }
}

// Runs that fit a path either span it, or leave its last name over.
proof fn spanning_runs_fit(runs: [List<Glob>], names: [[u8]], at: Int) {
  claim if runs_span(runs, names, at) { runs_fit(runs, names, at) }
  claim if runs_fit(runs, names, at) and 0 <= at <= names.size and not runs_span(runs, names, at) {
    at < names.size and runs_fit(runs, names[..names.size - 1], at)
  }

  claim if runs_span(runs, names, at) and runs.last() is some(last) {
    run_fits(last, names, names.size - last.size)
  }

  claim if runs.last() is some(last)
      and runs_fit(runs, names, at)
      and run_fits(last, names, names.size - last.size) {
    runs_span(runs, names, at)
  }

  decreases (runs.size, max(0, names.size + 1 - at))

  if runs.size > 0 and at <= names.size {
    spanning_runs_fit(runs[1..], names, at + runs[0].size)
    spanning_runs_fit(runs, names, at + 1)
    if runs.size == 1 { a_run_at_the_end_spans(runs, names, at) }
  }
}

proof fn a_run_at_the_end_spans(runs: [List<Glob>], names: [[u8]], at: Int) {
  require runs.size == 1

  spec start = names.size - runs[0].size
  claim if at <= start and run_fits(runs[0], names, start) { runs_span(runs, names, at) }

  decreases max(0, start - at)

  if at < start { a_run_at_the_end_spans(runs, names, at + 1) }
}

proof fn Pattern.head_alone_spans_itself(self, names: [[u8]]) {
  claim if @runs.size == 0 and @longest_span(names) is some(end) { end == @head.size }
  decreases names.size

  if names.size > 0 { @head_alone_spans_itself(names[..names.size - 1]) }
}

// `found` is where the last run last fits, or is -1 if it never does.
proof fn last_fit_is_longest(pattern: Pattern, names: [[u8]], found: Int) {
  require pattern.runs.size > 0, pattern.matches(names)

  spec last = pattern.runs[pattern.runs.size - 1]

  require found == -1 or run_fits(last, names, found)
  require every at in found + 1..names.size + 1 { not run_fits(last, names, at) }

  claim found >= 0 and pattern.longest_span(names) == found + last.size

  decreases names.size

  spanning_runs_fit(pattern.runs, names, pattern.head.size)
  if not pattern.spans(names) { last_fit_is_longest(pattern, names[..names.size - 1], found) }
}
