// A pattern that's read from some parts matches the paths that syntax.stet says they do.

part of pattern

// Lists the globs as they were written, with none for each `**`.
spec fn in_order(head: [Glob], runs: [List<Glob>]) -> [Glob?] {
  decreases runs.size

  head.map(each => some(each))
    + if runs.size == 0 { [] } else { [none] + in_order(runs[0], runs[1..]) }
}

spec fn are_read_from(globs: [Glob?], parts: [[u8]]) -> Bool {
  globs.size == parts.size and every i in 0..parts.size {
    if globs[i] is some(each) {
      not syntax.is_any_depth(parts[i]) and each.is_read_from(parts[i])
    } else {
      syntax.is_any_depth(parts[i])
    }
  }
}

// A new run adds a `**` at the end of that list, and a new glob in the last run adds itself.
proof fn order_grows(before: [List<Glob>], after: [List<Glob>]) {
  require before.size > 0, after.size > 0

  spec (earlier, later) = (in_order(before[0], before[1..]), in_order(after[0], after[1..]))
  spec last = before.size - 1
  claim if after.size == before.size + 1
      and identical(after[..before.size], before)
      and after[before.size].size == 0 {
    identical(later, earlier + [none])
  }

  claim if after.size == before.size
      and identical(after[..last], before[..last])
      and after[last].last() is some(added)
      and identical(after[last], before[last] + [added]) {
    identical(later, earlier + [some(added)])
  }

  decreases before.size

  if before.size > 1 and after.size > 1 { order_grows(before[1..], after[1..]) }
}

// This is `syntax.parts_match`, except that a final `**` needs no name.
pub spec fn parts_match_loosely(parts: [[u8]], names: [[u8]]) -> Bool {
  decreases (parts.size, names.size)

  if parts.size == 0 { return true }
  if syntax.is_any_depth(parts[0]) {
    parts_match_loosely(parts[1..], names)
      or (names.size > 0 and parts_match_loosely(parts, names[1..]))
  } else {
    names.size > 0
      and syntax.wildcard_matches(parts[0], names[0])
      and parts_match_loosely(parts[1..], names[1..])
  }
}

// And this is `syntax.parts_fit`, with the same exception.
pub spec fn parts_fit_loosely(parts: [[u8]], names: [[u8]]) -> Bool {
  decreases (parts.size, names.size)

  if parts.size == 0 { return names.size == 0 }
  if syntax.is_any_depth(parts[0]) {
    parts_fit_loosely(parts[1..], names)
      or (names.size > 0 and parts_fit_loosely(parts, names[1..]))
  } else {
    names.size > 0
      and syntax.wildcard_matches(parts[0], names[0])
      and parts_fit_loosely(parts[1..], names[1..])
  }
}

pub proof fn Pattern.reads_true(self, parts: [[u8]], names: [[u8]]) {
  require @is_read_from(parts)
  claim @matches(names) == parts_match_loosely(parts, names)
  claim @spans(names) == parts_fit_loosely(parts, names)
  claim @reaches(names) == syntax.parts_reach(parts, names)

  runs_fit_as_parts(@head, @runs, parts, names, 0)
  head_reaches_as_parts(@head, @runs, parts, names)
}

pub proof fn Pattern.is_as_long_as_read(self, parts: [[u8]], names: [[u8]], extra: Int) {
  require @is_read_from(parts)
  claim @could_span_longer(names, extra)
    == (@reaches(names)
      and (parts.size >= names.size + extra or any part in parts { syntax.is_any_depth(part) }))
}

proof fn head_reaches_as_parts(head: [Glob], runs: [List<Glob>], parts: [[u8]], names: [[u8]]) {
  require are_read_from(in_order(head, runs), parts)
  claim run_fits(head[..min(head.size, names.size)], names, 0) == syntax.parts_reach(parts, names)
  decreases names.size

  if head.size > 0 and names.size > 0 {
    head[0].reads_true(parts[0], names[0])
    head_reaches_as_parts(head[1..], runs, parts[1..], names[1..])
  }
}

proof fn runs_fit_as_parts(
  head: [Glob],
  runs: [List<Glob>],
  parts: [[u8]],
  names: [[u8]],
  at: Int,
) {
  require are_read_from(in_order(head, runs), parts), 0 <= at <= names.size
  claim (run_fits(head, names, at) and runs_fit(runs, names, at + head.size))
    == parts_match_loosely(parts, names[at..])
  claim (run_fits(head, names, at) and runs_span(runs, names, at + head.size))
    == parts_fit_loosely(parts, names[at..])
  decreases (parts.size, names.size - at)

  if head.size > 0 {
    if at < names.size {
      head[0].reads_true(parts[0], names[at])
      runs_fit_as_parts(head[1..], runs, parts[1..], names, at + 1)
    }
  } else if runs.size > 0 {
    runs_fit_as_parts(runs[0], runs[1..], parts[1..], names, at)
    if at < names.size { runs_fit_as_parts(head, runs, parts, names, at + 1) }
  }
}
