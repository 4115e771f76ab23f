// No shortcut loses a match: the marks, going back only to the latest star, or a plain name's key.

part of glob

// Says that the tokens match what's left of the name after one or more of its characters.
spec fn spells_later(tokens: [Token], name: [u8]) -> Bool {
  decreases name.size

  name.size > 0 and (spells(tokens, after_char(name)) or spells_later(tokens, after_char(name)))
}

proof fn steps_keep_later_match(tokens: [Token], name: [u8]) {
  claim if tokens.size > 0 and tokens[0] is :star {
    spells(tokens, name) == (spells(tokens[1..], name) or spells_later(tokens[1..], name))
      and (spells(tokens, name) or not spells_later(tokens, name))
  }

  claim if tokens.size > 0 and tokens[0] is not :star and spells_later(tokens, name) {
    name.size > 0 and spells_later(tokens[1..], after_char(name))
  }

  decreases name.size

  if name.size > 0 { steps_keep_later_match(tokens, after_char(name)) }
}

proof fn only_stars_spell_nothing(tokens: [Token]) {
  claim spells(tokens, []) == every token in tokens { token is :star }
}

proof fn marks_lose_no_name(tokens: [Token], name: [u8]) {
  claim if spells(tokens, name) { has_ends_of(tokens, marks.of_ends(name)) }

  last_literal_ends_name(tokens, name)
}

proof fn last_literal_ends_name(tokens: [Token], name: [u8]) {
  claim if spells(tokens, name) and tokens.last() is some(:literal(code)) and code < 128 {
    name.size > 0 and name[name.size - 1] == code
  }

  decreases (tokens.size, name.size)

  if tokens.size > 0 {
    last_literal_ends_name(tokens[1..], name)
    if name.size > 0 {
      last_literal_ends_name(tokens, after_char(name))
      last_literal_ends_name(tokens[1..], after_char(name))
    }
  }
}

// Gives none if one of the tokens is a wildcard.
spec fn with_tokens(key: Key, tokens: [Token]) -> Key? {
  decreases tokens.size

  if tokens.size == 0 { return key }
  :literal(code) = tokens[0] else return none
  with_tokens(keys.add(key, u64(code)), tokens[1..])
}

proof fn plain_tokens_spell_one_key(tokens: [Token], start: Key, name: [u8]) {
  claim if with_tokens(start, tokens) is some(key) and spells(tokens, name) {
    key == keys.with_chars(start, name)
  }

  decreases tokens.size

  if tokens.first() is some(:literal(code)) and name.size > 0 {
    plain_tokens_spell_one_key(tokens[1..], keys.add(start, u64(code)), after_char(name))
  }
}
