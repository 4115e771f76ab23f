// The pattern and target that are read from a line match the paths that syntax.stet says it does.

part of rule

spec fn are_read_from_line(found: Pattern, target: Target, line: [u8]) -> Bool {
  opaque

  syntax.read_line(line) is some(meaning) and are_read_from(found, target, meaning)
}

// A final `*` is left out of the pattern, unless the line is for folders.
spec fn are_read_from(found: Pattern, target: Target, meaning: Meaning) -> Bool {
  if meaning.parts.size == 0 { return false }

  parts = spelled_out(meaning.parts)
  if meaning.is_for_folders {
    target is :folder and found.is_read_from(parts)
  } else if parts[parts.size - 1] == "*" {
    target is :contents and found.is_read_from(parts[..parts.size - 1])
  } else {
    target is :anything and found.is_read_from(parts)
  }
}

// A final `**` is read as `**/*`.
spec fn spelled_out(parts: [[u8]]) -> [[u8]] {
  if parts.last() is some(last) and syntax.is_any_depth(last) { parts + ["*".bytes] } else { parts }
}

spec fn pattern_matches(found: Pattern, target: Target, names: [[u8]], kind: Kind) -> Bool {
  is_named = target is :anything or (target is :folder and kind is :folder)
  names.size > 0 and found.matches(if is_named { names } else { names[..names.size - 1] })
}

proof fn blanks_change_nothing(rest: [u8], count: Int) {
  require 0 <= count <= rest.size, every i in 0..count { rest[i] == ' ' or rest[i] == '\t' }
  claim syntax.read_final(rest) == syntax.read_final(rest[count..])
  decreases count

  if count > 0 { blanks_change_nothing(rest[1..], count - 1) }
}

proof fn stars_are_readable_parts(parts: [[u8]]) {
  claim every part in parts {
    if syntax.is_any_depth(part) { syntax.read_pieces(part) is not none }
  } by {
    stars_are_readable(part)
  }

  claim syntax.read_pieces("*") is not none
}

proof fn stars_are_readable(part: [u8]) {
  claim if syntax.is_all_stars(part) { syntax.read_pieces(part) is not none }
  decreases part.size

  if part.size > 0 { stars_are_readable(part[1..]) }
}

proof fn star_matches_any(name: [u8]) {
  claim syntax.wildcard_matches("*", name)
  decreases name.size

  if name.size > 0 { star_matches_any(syntax.after_char(name)) }
}

proof fn spelling_out_changes_nothing(parts: [[u8]], names: [[u8]]) {
  require parts.last() is some(last) and syntax.is_any_depth(last)
  claim syntax.parts_match(parts + ["*".bytes], names) == syntax.parts_match(parts, names)
  claim syntax.parts_fit(parts + ["*".bytes], names) == syntax.parts_fit(parts, names)
  decreases (parts.size, names.size)

  if names.size > 0 {
    star_matches_any(names[0])
    spelling_out_changes_nothing(parts, names[1..])
    if parts.size > 1 {
      spelling_out_changes_nothing(parts[1..], names)
      spelling_out_changes_nothing(parts[1..], names[1..])
    }
  }
}

// A final `*` matches any one name after what the other parts match.
proof fn a_final_star_needs_a_name(others: [[u8]], names: [[u8]]) {
  claim syntax.parts_match(others + ["*".bytes], names)
    == (names.size > 0 and pattern.parts_match_loosely(others, names[..names.size - 1]))
  claim syntax.parts_fit(others + ["*".bytes], names)
    == (names.size > 0 and pattern.parts_fit_loosely(others, names[..names.size - 1]))
  decreases (others.size, names.size)

  if names.size > 0 {
    star_matches_any(names[0])
    if others.size > 0 {
      a_final_star_needs_a_name(others[1..], names)
      a_final_star_needs_a_name(others[1..], names[1..])
      a_final_star_needs_a_name(others, names[1..])
    }
  }
}

proof fn loose_matching_is_matching(parts: [[u8]], names: [[u8]]) {
  require parts.size == 0 or not syntax.is_any_depth(parts[parts.size - 1])
  claim pattern.parts_match_loosely(parts, names) == syntax.parts_match(parts, names)
  claim pattern.parts_fit_loosely(parts, names) == syntax.parts_fit(parts, names)
  decreases (parts.size, names.size)

  if parts.size > 0 {
    loose_matching_is_matching(parts[1..], names)
    if names.size > 0 {
      loose_matching_is_matching(parts, names[1..])
      loose_matching_is_matching(parts[1..], names[1..])
    }
  }
}

proof fn meaning_reads_true(found: Pattern, target: Target, meaning: Meaning, names: [[u8]]) {
  require are_read_from(found, target, meaning)
  claim syntax.parts_match(meaning.parts, names)
    == if target is :contents {
      names.size > 0 and found.matches(names[..names.size - 1])
    } else {
      found.matches(names)
    }

  claim syntax.parts_fit(meaning.parts, names)
    == if target is :contents {
      names.size > 0 and found.spans(names[..names.size - 1])
    } else {
      found.spans(names)
    }

  if syntax.is_any_depth(meaning.parts[meaning.parts.size - 1]) {
    spelling_out_changes_nothing(meaning.parts, names)
  }

  parts = spelled_out(meaning.parts)
  if target is :contents {
    // The final star was left out of the pattern.
    others = parts[..parts.size - 1]
    a_final_star_needs_a_name(others, names)
    if names.size > 0 { found.reads_true(others, names[..names.size - 1]) }
  } else {
    loose_matching_is_matching(parts, names)
    found.reads_true(parts, names)
  }
}

proof fn line_reads_true(found: Pattern, target: Target, line: [u8], names: [[u8]], kind: Kind) {
  require are_read_from_line(found, target, line)
  claim pattern_matches(found, target, names, kind)
    == syntax.line_matches(line, names, kind is :folder)

  if syntax.read_line(line) is some(meaning) and names.size > 0 {
    meaning_reads_true(found, target, meaning, names)
    meaning_reads_true(found, target, meaning, names[..names.size - 1])
  }
}

proof fn line_names_as_read(
  found: Pattern,
  target: Target,
  line: [u8],
  names: [[u8]],
  is_folder: Bool,
) {
  require are_read_from_line(found, target, line)
  claim syntax.line_names(line, names, is_folder)
    == if target is :contents {
      names.size > 0 and found.spans(names[..names.size - 1])
    } else {
      (is_folder or target is :anything) and found.spans(names)
    }

  claim target is :contents or not found.spans([])

  if syntax.read_line(line) is some(meaning) { meaning_reads_true(found, target, meaning, names) }
}

proof fn line_depth_as_read(
  found: Pattern,
  target: Target,
  line: [u8],
  names: [[u8]],
  is_folder: Bool,
) {
  require are_read_from_line(found, target, line), names.size > 0

  spec is_eligible = target is :anything or (target is :folder and is_folder)
  claim syntax.line_depth(line, names, is_folder)
    == pattern_depth(found, target, if is_eligible { names } else { names[..names.size - 1] })

  decreases names.size

  line_names_as_read(found, target, line, names, is_folder)
  if names.size > 1 {
    line_depth_as_read(found, target, line, names[..names.size - 1], true)
  }
}

// A final `*` fits any name, so it makes no difference to how far a line reaches.
proof fn a_final_star_always_reaches(others: [[u8]], names: [[u8]]) {
  claim syntax.parts_reach(others + ["*".bytes], names) == syntax.parts_reach(others, names)
  decreases names.size

  if names.size > 0 {
    star_matches_any(names[0])
    if others.size > 0 { a_final_star_always_reaches(others[1..], names[1..]) }
  }
}

proof fn line_settles_as_read(found: Pattern, target: Target, line: [u8], folder: [[u8]]) {
  require are_read_from_line(found, target, line)
  claim found.matches(folder) == syntax.line_closes(line, folder)
  claim found.reaches(folder) == syntax.line_reaches(line, folder)
  claim found.could_span_longer(folder, if target is :contents { 0 } else { 1 })
    == syntax.line_could_name_inside(line, folder)

  if syntax.read_line(line) is some(meaning) {
    meaning_reads_true(found, target, meaning, folder)
    meaning_reads_true(found, target, meaning, folder + ["any file".bytes])

    parts = spelled_out(meaning.parts)
    kept = if target is :contents { parts[..parts.size - 1] } else { parts }
    a_final_star_always_reaches(meaning.parts, folder)
    found.reads_true(kept, folder)
    found.is_as_long_as_read(kept, folder, if target is :contents { 0 } else { 1 })
  }
}
