fn fits(pattern: [u8], name: [u8]) -> Bool { Glob.parse(pattern).matches(name) }

test "plain text matches the whole name, in the same case" {
  expect fits("core", "core")
  expect not fits("core", each("Core", "cor", "cores", "score", "corecore"))
}

test "a star matches any run of characters, even a leading dot" {
  expect fits("*.o", each("a.o", ".o", ".hidden.o", "a.o.o"))
  expect not fits("*.o", each("a.out", "o", "a.o~"))
  expect fits("a*b*c", each("abc", "a-b-c", "abcbc"))
  expect not fits("ab*ba", "aba")
}

test "a question mark matches one character, however many bytes it has" {
  expect fits("caf?", each("cafe", "café", "caf😀"))
  expect not fits("caf?", each("caf", "cafes"))
  expect not fits(each("??", "*??"), "€")
}

test "a byte that isn't UTF-8 is a character, and isn't found inside another" {
  expect fits(each("caf?", "caf*", "caf[!e]"), ['c', 'a', 'f', 0xe9])
  expect not fits("café", ['c', 'a', 'f', 0xe9])
  expect fits(['*', 0xa9], ['a', 0xa9])
  expect not fits(['*', 0xa9], "é")
  expect not fits([0xc3, '*'], "é")
}

test "a set matches one of its members" {
  expect fits("[a-cxé]", each("a", "b", "c", "x", "é"))
  expect not fits("[a-cxé]", each("d", "-", "è", "ab"))
  expect fits(each("[!a-c]", "[^a-c]"), "d")
  expect not fits(each("[!a-c]", "[^a-c]"), "b")
}

test "a set can hold its own punctuation" {
  expect fits(each("[]]", `[a\]]`), "]")
  expect fits(each("[a-]", "[-a]", `[a\-z]`), "-")
  expect not fits(`[a\-z]`, "b")
  expect fits("[[]", "[")
  expect not fits("[*]", "a")
}

test "a set can name a class" {
  expect fits("[[:digit:]_[:upper:]]", each("0", "9", "_", "Q"))
  expect not fits("[[:digit:]_[:upper:]]", each("q", ":", "É"))
}

test "each class has just the characters that POSIX gives it" {
  (digits, lower) = ("0123456789", "abcdefghijklmnopqrstuvwxyz")
  (upper, punctuation) = (lower.upper_ascii(), "!\"#$%&'()*+,-./:;<=>?@[\\]^_`\{|}~")
  controls = List.filled_by(32, code => u8(code)) + [127]
  members = Map<Text, List<u8>>.of_pairs([
    ("alnum", concat([digits, upper, lower])),
    ("alpha", concat([upper, lower])),
    ("blank", concat([" \t"])),
    ("cntrl", controls),
    ("digit", concat([digits])),
    ("graph", concat([digits, upper, lower, punctuation])),
    ("lower", concat([lower])),
    ("print", concat([digits, upper, lower, punctuation, " "])),
    ("punct", concat([punctuation])),
    ("space", concat([" \t\n\u{b}\u{c}\r"])),
    ("upper", concat([upper])),
    ("xdigit", concat([digits, "abcdefABCDEF"])),
  ])

  expect members.size == Class.all.size
  for class, wanted in members {
    for code in 0..256 {
      expect fits("[[:{class}:]]", [u8(code)]) == wanted.has(u8(code))
      expect fits("[![:{class}:]]", [u8(code)]) != wanted.has(u8(code))
    }

    expect not fits("[[:{class}:]]", "é")
  }
}

test "a backslash makes the next character plain" {
  expect fits(`\*\?\[\\`, `*?[\`)
  expect not fits(`\*`, "a")
}

test "a broken pattern is refused" {
  expect Glob.parse(each("[", "[]", "[!]", "[a", "[a-", `[a\`, "[[:digit:]")) fails :unclosed_set
  expect Glob.parse("[z-a]") fails :backward_range
  expect Glob.parse("[[:vowel:]]") fails :unknown_class
  expect Glob.parse(`a\`) fails :dangling_backslash
}

test "many stars don't take exponential time" {
  expect not fits("*a".repeat(50) + "*b*", "a".repeat(255))
}
