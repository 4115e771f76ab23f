// The pattern and target that are read from a line match the paths that syntax.stet says it does.

part of rule

spec fn are_read_from_line(found: Pattern, target: Target, line: [u8]) -> Bool {
  opaque

  syntax.read_line(line) is some(meaning) and are_read_from(found, target, meaning)
}

// A final `*` or `**` is left out of the pattern, unless the line is for folders.
spec fn are_read_from(found: Pattern, target: Target, meaning: Meaning) -> Bool {
  last = meaning.parts.last() else return false
  others = meaning.parts[..meaning.parts.size - 1]
  if meaning.is_for_folders {
    target is :folder
      and found.is_read_from(others + [if syntax.is_any_depth(last) { "*".bytes } else { last }])
  } else if syntax.is_stars(last) {
    target is :contents and found.is_read_from(others)
  } else {
    target is :anything and found.is_read_from(meaning.parts)
  }
}

spec fn pattern_applies(found: Pattern, target: Target, names: [[u8]], kind: Kind) -> Bool {
  is_named = target is :anything or (target is :folder and kind is :folder)
  names.size > 0 and found.covers(if is_named { names } else { names[..names.size - 1] })
}

proof fn stars_are_readable_parts(parts: [[u8]]) {
  claim every part in parts {
    if syntax.is_any_depth(part) { syntax.read_pieces(part) is not none }
  } by {
    stars_are_readable(part)
  }

  claim syntax.read_pieces("*") is not none
}

proof fn stars_are_readable(part: [u8]) {
  claim if syntax.is_all_stars(part) { syntax.read_pieces(part) is not none }
  decreases part.size

  if part.size > 0 { stars_are_readable(part[1..]) }
}

proof fn star_matches_any(name: [u8]) {
  claim syntax.wildcard_matches("*", name)
  decreases name.size

  if name.size > 0 { star_matches_any(syntax.after_char(name)) }
}

// A final `*` or `**` matches any one name after what the other parts cover.
proof fn final_stars_need_a_name(others: [[u8]], stars: [u8], names: [[u8]]) {
  require syntax.is_stars(stars)
  claim syntax.parts_match(others + [stars], names)
    == (names.size > 0 and pattern.parts_cover(others, names[..names.size - 1]))
  decreases (others.size, names.size)

  if names.size > 0 {
    star_matches_any(names[0])
    if others.size > 0 {
      final_stars_need_a_name(others[1..], stars, names)
      final_stars_need_a_name(others[1..], stars, names[1..])
      final_stars_need_a_name(others, stars, names[1..])
    }
  }
}

proof fn covering_is_matching(parts: [[u8]], names: [[u8]]) {
  require parts.size == 0 or not syntax.is_any_depth(parts[parts.size - 1])
  claim pattern.parts_cover(parts, names) == syntax.parts_match(parts, names)
  decreases (parts.size, names.size)

  if parts.size > 0 {
    covering_is_matching(parts[1..], names)
    if names.size > 0 {
      covering_is_matching(parts, names[1..])
      covering_is_matching(parts[1..], names[1..])
    }
  }
}

proof fn meaning_reads_true(found: Pattern, target: Target, meaning: Meaning, names: [[u8]]) {
  require are_read_from(found, target, meaning)
  claim syntax.parts_match(meaning.parts, names)
    == if target is :contents {
      names.size > 0 and found.covers(names[..names.size - 1])
    } else {
      found.covers(names)
    }

  (others, last) = (meaning.parts[..meaning.parts.size - 1], meaning.parts[meaning.parts.size - 1])
  if syntax.is_stars(last) { final_stars_need_a_name(others, last, names) }
  if target is :contents {
    // The final stars were left out of the pattern.
    if names.size > 0 { found.reads_true(others, names[..names.size - 1]) }
  } else if syntax.is_any_depth(last) {
    // A final `**/` was read as `*/`.
    covering_is_matching(others + ["*".bytes], names)
  } else {
    found.reads_true(meaning.parts, names)
  }
}

proof fn line_reads_true(found: Pattern, target: Target, line: [u8], names: [[u8]], kind: Kind) {
  require are_read_from_line(found, target, line)
  claim pattern_applies(found, target, names, kind)
    == syntax.line_matches(line, names, kind is :folder)

  if syntax.read_line(line) is some(meaning) and names.size > 0 {
    meaning_reads_true(found, target, meaning, names)
  }
}

// A final `*` or `**` fits any name, so it makes no difference to how far a line reaches.
proof fn final_stars_always_reach(others: [[u8]], stars: [u8], names: [[u8]]) {
  require syntax.is_stars(stars)
  claim syntax.parts_reach(others + [stars], names) == syntax.parts_reach(others, names)
  decreases names.size

  if names.size > 0 {
    star_matches_any(names[0])
    if others.size > 0 { final_stars_always_reach(others[1..], stars, names[1..]) }
  }
}

proof fn line_settles_as_read(found: Pattern, target: Target, line: [u8], folder: [[u8]]) {
  require are_read_from_line(found, target, line)
  claim found.covers(folder) == syntax.line_closes(line, folder)
  claim found.reaches(folder) == syntax.line_reaches(line, folder)

  if syntax.read_line(line) is some(meaning) {
    meaning_reads_true(found, target, meaning, folder)

    (others, last) =
      (meaning.parts[..meaning.parts.size - 1], meaning.parts[meaning.parts.size - 1])
    if syntax.is_stars(last) {
      final_stars_always_reach(others, last, folder)
      found.reads_true(if target is :contents { others } else { others + ["*".bytes] }, folder)
    }
  }
}
