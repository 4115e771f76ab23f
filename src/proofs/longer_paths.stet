// What a pattern does to a folder carries over to the paths inside it.

part of pattern

pub proof fn Pattern.carries_over(self, names: [[u8]], longer: [[u8]]) {
  require names.is_prefix_of(longer)
  claim if @matches(names) { @matches(longer) }
  claim if @matches(longer) { @reaches(names) }

  runs_fit_longer(@runs, names, longer, @head.size)
}

proof fn runs_fit_longer(runs: [List<Glob>], names: [[u8]], longer: [[u8]], at: Int) {
  require names.is_prefix_of(longer)
  claim if runs_fit(runs, names, at) { runs_fit(runs, longer, at) }
  decreases (runs.size, max(0, names.size + 1 - at))

  if runs.size > 0 and at <= names.size {
    runs_fit_longer(runs[1..], names, longer, at + runs[0].size)
    runs_fit_longer(runs, names, longer, at + 1)
  }
}

// A longer path has the same longest span, or else one that goes past these names.
pub proof fn Pattern.span_carries_over(self, names: [[u8]], longer: [[u8]]) {
  require names.is_prefix_of(longer)
  claim @longest_span(longer) == @longest_span(names)
    or (@longest_span(longer) is some(end) and end > names.size and @could_span_longer(names, 1))
  decreases longer.size

  if longer.size > names.size { @span_carries_over(names, longer[..longer.size - 1]) }
}
