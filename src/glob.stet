// Matches one file name against a pattern such as `*.[ch]`.
//
// A name is bytes, since a file system doesn't promise UTF-8. Where it is UTF-8, a wildcard counts
// whole characters, and any other byte is a character of its own.

part proofs/matcher, proofs/reader

import ./keys { Key }
import ./marks { Marks }
import ./mistake { Mistake }
import ./syntax { Member, Piece, after_char, first_char }

// A Unicode code point, or `first_stray_byte` plus a byte that isn't part of one.
type Code = Int where 0 <= it < first_stray_byte + 256

const first_stray_byte = 0x11_0000

type Range { low: Code, high: Code }
type CharSet { ranges: List<Range>, is_negated: Bool }
type Token = literal(Code) | any_char | one_of(CharSet) | star

pub type Glob {
  tokens: List<Token>,
  pub readonly needs: Marks,  // Every name that matches has these.
}
  claim every present: Marks {
    if has_ends_of(@tokens, present) { marks.include(present, @needs) }
  }

pub fn Glob.parse(text: [u8]) -> Glob fails Mistake {
  claim succeeds == (syntax.read_pieces(text) is not none)
  claim if succeeds { result.is_read_from(text) }

  var reader = Reader { rest: text }, tokens = List<Token>()
  spec var pieces: [Piece] = []
  while not reader.rest.is_empty() {
    invariant stand_for(tokens, pieces)
    invariant if syntax.read_pieces(reader.rest) is some(others) {
      syntax.read_pieces(text) == pieces + others
    } else {
      syntax.read_pieces(text) is none
    }

    spec next = syntax.read_piece(reader.rest)
    tokens.push(reader.token())
    spec pieces = if next is some((piece, _)) { pieces + [piece] } else { pieces }
  }

  Glob { tokens, needs: needs_of(tokens) }
}

// Says that the glob was read from a wildcard. By `reads_true`, they then match the same names.
pub spec fn Glob.is_read_from(self, text: [u8]) -> Bool {
  opaque

  syntax.read_pieces(text) is some(pieces) and stand_for(@tokens, pieces)
}

fn needs_of(tokens: [Token]) -> Marks {
  claim every present: Marks {
    if has_ends_of(tokens, present) { marks.include(present, result) }
  }

  var first: Marks = 0, last: Marks = 0
  if tokens.first() is some(:literal(code)) and code < 128 { first = marks.first(u8(code)) }
  if tokens.last() is some(:literal(code)) and code < 128 { last = marks.last(u8(code)) }
  marks.join(first, last)
}

// Says that the marks have the first and the last token, where those are plain ASCII.
spec fn has_ends_of(tokens: [Token], present: Marks) -> Bool {
  every byte in u8(0)..128 {
    (tokens.first() != :literal(byte) or marks.include(present, marks.first(byte)))
      and (tokens.last() != :literal(byte) or marks.include(present, marks.last(byte)))
  }
}

// Returns the key of the one name that matches, or none if there's a wildcard.
pub fn Glob.key(self) -> Key? {
  claim every name: [u8] {
    if result is some(key) and @describes(name) { key == keys.of_name(name) }
  } by {
    plain_tokens_spell_one_key(@tokens, keys.empty_name, name)
  }

  var key = keys.empty_name
  for at, token in @tokens {
    invariant with_tokens(key, @tokens[at..]) == with_tokens(keys.empty_name, @tokens)

    :literal(code) = token else return none
    key = keys.add(key, u64(code))
  }

  key
}

pub fn key_of(name: [u8]) -> Key {
  claim result == keys.of_name(name)

  var key = keys.empty_name, at: Size = 0
  while at < name.size {
    decreases name.size - at

    // Adding the rest of the name gives the whole name's key.
    invariant at <= name.size and keys.with_chars(key, name[at..]) == keys.of_name(name)

    (code, size) = decode(name, at)
    (key, at) = (keys.add(key, u64(code)), at + size)
  }

  key
}

// Splits a pattern at its slashes, escaped or not, apart from those in a set such as `[^/]`.
pub fn split_at_slashes(text: [u8]) -> List<[u8]> fails Mistake {
  claim succeeds == (syntax.read_parts(text) is not none)
  claim if succeeds { syntax.read_parts(text) == result }

  var reader = Reader { rest: text }, parts = List<[u8]>(), part = text
  while not reader.rest.is_empty() {
    invariant syntax.from_slash(part) == syntax.from_slash(reader.rest)
    invariant if syntax.read_parts(part) is some(others) {
      syntax.read_parts(text) == parts + others
    } else {
      syntax.read_parts(text) is none
    }

    end = part.size - reader.rest.size
    if reader.skip("/") or reader.skip(`\/`) {
      parts.push(part[..end])
      part = reader.rest
    } else {
      _ = reader.token()
    }
  }

  parts.push(part)
  parts
}

pub fn Glob.matches(self, name: [u8]) -> Bool {
  claim never panics
  claim terminates
  claim result == @describes(name)

  marks.include(marks.of_name(name), @needs) and @matches_tokens(name)
}

pub spec fn Glob.describes(self, name: [u8]) -> Bool {
  opaque

  claim if result { marks.include(marks.of_ends(name), @needs) }

  proof marks_lose_no_name(@tokens, name)

  spells(@tokens, name)
}

// What it means to match: a star takes any number of characters, and each other token takes one.
spec fn spells(tokens: [Token], name: [u8]) -> Bool {
  decreases (tokens.size, name.size)

  if tokens.size == 0 { return name.size == 0 }
  if tokens[0] is :star and spells(tokens[1..], name) { return true }
  if name.size == 0 { return false }
  if tokens[0] is :star { return spells(tokens, after_char(name)) }
  tokens[0].admits(first_char(name)) and spells(tokens[1..], after_char(name))
}

spec fn Token.admits(self, code: Int) -> Bool {
  match self {
    :literal(wanted) => code == wanted
    :one_of(set) => is_in(set.ranges, code) != set.is_negated
    :any_char | :star => true
  }
}

spec fn is_in(ranges: [Range], code: Int) -> Bool {
  any range in ranges { range.low <= code <= range.high }
}

// On a mismatch only the latest star takes more of the name, so the time is at worst the name's
// size times the pattern's, however many stars there are.
fn Glob.matches_tokens(self, name: [u8]) -> Bool {
  claim result == spells(@tokens, name)

  var next: Size = 0, at: Size = 0
  var after_star: Size? = none, star_end: Size = 0
  while at < name.size {
    decreases (name.size - star_end, @tokens.size - next)

    // The name matches from here, or else once the latest star has taken more of it. In that case a
    // star that stood here would do as well, which is why an earlier star can be forgotten.
    invariant next <= @tokens.size and star_end <= at <= name.size

    spec could_retry =
      after_star is some(first) and spells_later(@tokens[first..], name[star_end..])

    invariant spells(@tokens, name) == (spells(@tokens[next..], name[at..]) or could_retry)
    invariant if could_retry { spells_later(@tokens[next..], name[at..]) }

    proof steps_keep_later_match(@tokens[next..], name[at..])
    (code, size) = decode(name, at)
    if @tokens.get(next) is some(:star) {
      next += 1
      (after_star, star_end) = (next, at)
    } else if @tokens.get(next) is some(token) and token.accepts(code) {
      (next, at) = (next + 1, at + size)
    } else {
      next = after_star else return false
      star_end += decode(name, star_end).1
      at = star_end
    }
  }

  proof only_stars_spell_nothing(@tokens[next..])
  @tokens[next..].all(token => token is :star)
}

fn Token.accepts(self, code: Code) -> Bool {
  claim result == @admits(code)

  match self {
    :literal(wanted) => code == wanted
    :one_of(set) => set.ranges.any(range => range.low <= code <= range.high) != set.is_negated
    :any_char | :star => true
  }
}

// Returns the character that begins at `at`, and its size in bytes.
fn decode(bytes: [u8], at: Size) -> (Code, Size) {
  require at < bytes.size
  claim 1 <= result.1 <= bytes.size - at
  claim result.0 == first_char(bytes[at..]) and bytes[at + result.1..] == after_char(bytes[at..])

  (char, size) = bytes.decode_char(at) else return (first_stray_byte + Int(bytes[at]), 1)
  (Int(char), size)
}

type Reader { rest: [u8] }

fn Reader.token(edit self) -> Token fails Mistake {
  claim succeeds == (syntax.read_piece(old @rest) is not none)
  claim if succeeds {
    syntax.read_piece(old @rest) is some((piece, rest))
      and @rest == rest
      and result.stands_for(piece)
  }

  if @skip("*") { return :star }
  if @skip("?") { return :any_char }
  if @skip("[") {
    is_negated = @skip("!") or @skip("^")
    return :one_of(CharSet { ranges: @members(), is_negated })
  }

  :literal(@literal() else fail :dangling_backslash)
}

// Reads the rest of a set. The first member may be a `]`, so a set is never empty.
fn Reader.members(edit self) -> List<Range> fails Mistake {
  spec whole = syntax.read_members(old @rest)

  claim succeeds == (whole is not none)
  claim if succeeds {
    whole is some((members, rest)) and @rest == rest and have_same_chars(result, members)
  }

  var ranges = List<Range>()
  loop {
    decreases @rest.size
    invariant if syntax.read_members(@rest) is some((others, rest)) {
      whole is some((members, end)) and end == rest and every code: Code {
        syntax.set_has(members, code) == (is_in(ranges, code) or syntax.set_has(others, code))
      }
    } else {
      whole is none
    }

    if @skip("[:") { ranges.append(@named_class()) } else { ranges.push(@range()) }
    if @skip("]") { return ranges }
  }
}

// Reads `a-z`, or just `a`.
fn Reader.range(edit self) -> Range fails Mistake {
  low = @literal() else fail :unclosed_set
  if @rest.starts_with("-]") or not @skip("-") { return Range { low, high: low } }

  high = @literal() else fail :unclosed_set
  if high < low { fail :backward_range }
  Range { low, high }
}

// Reads the rest of a class such as `[:digit:]`.
fn Reader.named_class(edit self) -> List<Range> fails Mistake {
  claim succeeds == (syntax.read_class(old @rest) is not none)
  claim if succeeds {
    syntax.read_class(old @rest) is some((member, rest))
      and @rest == rest
      and have_same_chars(result, [member])
  }

  end = @rest.find_or_end(':')
  class = class_named(@rest[..end]) else fail :unknown_class
  @rest = @rest[end..].strip_prefix(":]") else fail :unknown_class
  ranges_between(class.ends)
}

fn class_named(name: [u8]) -> Class? {
  claim every code: Code {
    syntax.class_has(name, code)
      == if result is some(class) { some(is_between(class.ends, code)) } else { none }
  }

  for class in Class.all {
    if class.name.bytes == name { return class }
  }

  none
}

fn ranges_between(ends: [u8]) -> List<Range> {
  claim every code: Code { is_in(result, code) == is_between(ends, code) }

  List.filled_by(ends.size / 2, i => Range { low: ends[2 * i], high: ends[2 * i + 1] })
}

// POSIX's classes, in ASCII. Each pair of characters is the two ends of a range.
table Class | ends: Str {
  alnum     | "09AZaz"
  alpha     | "AZaz"
  blank     | "\t\t  "
  cntrl     | "\u{0}\u{1f}\u{7f}\u{7f}"
  digit     | "09"
  graph     | "!~"
  lower     | "az"
  print     | " ~"
  punct     | "!/:@[`\{~"
  space     | "\t\r  "
  upper     | "AZ"
  xdigit    | "09AFaf"
}

// Reads one character, which may follow a backslash. Returns none if the text ends first.
fn Reader.literal(edit self) -> Code? {
  claim if syntax.read_char(old @rest) is some((char, rest)) {
    result == char and @rest == rest
  } else {
    result is none
  }

  _ = @skip(`\`)
  if @rest.is_empty() { return none }

  (code, size) = decode(@rest, 0)
  @rest = @rest[size..]
  code
}

fn Reader.skip(edit self, expected: [u8]) -> Bool {
  @rest = @rest.strip_prefix(expected) else return false
  true
}
