// Matches one file name against a pattern such as `*.[ch]`.
//
// A name is bytes, since a file system doesn't promise UTF-8. Where it is UTF-8, a wildcard counts
// whole characters, and any other byte is a character of its own.

import ./marks { Marks }
import ./mistake { Mistake }

// A Unicode code point, or `first_stray_byte` plus a byte that isn't part of one.
type Code = Int where 0 <= it < first_stray_byte + 256

const first_stray_byte = 0x11_0000

type Range { low: Code, high: Code }
type CharSet { ranges: List<Range>, is_negated: Bool }
type Token = literal(Code) | any_char | one_of(CharSet) | star

pub type Glob {
  tokens: List<Token>,
  pub readonly needs: Marks,  // Every name that matches has these.
}

pub fn Glob.parse(text: [u8]) -> Glob fails Mistake {
  var reader = Reader { rest: text }, tokens = List<Token>()
  while not reader.rest.is_empty() { tokens.push(reader.token()) }

  var needs: Marks = 0
  if tokens.first() is some(:literal(code)) and code < 128 { needs |= marks.first(u8(code)) }
  if tokens.last() is some(:literal(code)) and code < 128 { needs |= marks.last(u8(code)) }
  Glob { tokens, needs }
}

// Splits a pattern at its slashes, apart from those in a set such as `[^/]`.
pub fn split_at_slashes(text: [u8]) -> List<[u8]> fails Mistake {
  claim if succeeds { not result.is_empty() }

  var reader = Reader { rest: text }, parts = List<[u8]>(), part = text
  while not reader.rest.is_empty() {
    invariant reader.rest.size <= part.size

    if reader.skip("/") {
      parts.push(part[..part.size - reader.rest.size - 1])
      part = reader.rest
    } else {
      _ = reader.token()
    }
  }

  parts.push(part)
  parts
}

pub fn Glob.matches(self, name: [u8]) -> Bool {
  claim never panics
  claim terminates

  marks.include(marks.of_name(name), @needs) and @matches_tokens(name)
}

// This is `matches` for proofs, whose names may be too long for any memory.
pub spec fn Glob.describes(self, name: [u8]) -> Bool {
  opaque

  claim if result {
    name.size <= 1 << 48 and marks.include(marks.of_name(name), @needs)
  }

  name.size <= 1 << 48 and @matches(name)
}

// On a mismatch only the latest star takes more of the name, so the time is at worst the name's
// size times the pattern's, however many stars there are.
fn Glob.matches_tokens(self, name: [u8]) -> Bool {
  var next: Size = 0, at: Size = 0
  var after_star: Size? = none, star_end: Size = 0
  while at < name.size {
    decreases (name.size - star_end, @tokens.size - next)

    (code, size) = decode(name, at)
    if @tokens.get(next) is some(:star) {
      next += 1
      (after_star, star_end) = (next, at)
    } else if @tokens.get(next) is some(token) and token.accepts(code) {
      (next, at) = (next + 1, at + size)
    } else {
      next = after_star else return false
      star_end += decode(name, star_end).1
      at = star_end
    }
  }

  @tokens[next..].all(token => token is :star)
}

fn Token.accepts(self, code: Code) -> Bool {
  match self {
    :literal(wanted) => code == wanted
    :one_of(set) => set.ranges.any(range => range.low <= code <= range.high) != set.is_negated
    :any_char | :star => true
  }
}

// Returns the character that begins at `at`, and its size in bytes.
fn decode(bytes: [u8], at: Size) -> (Code, Size) {
  require at < bytes.size
  claim 1 <= result.1 <= bytes.size - at

  (char, size) = bytes.decode_char(at) else return (first_stray_byte + Int(bytes[at]), 1)
  (Int(char), size)
}

type Reader { rest: [u8] }

fn Reader.token(edit self) -> Token fails Mistake {
  claim if succeeds { @rest.size < old @rest.size }

  if @skip("*") { return :star }
  if @skip("?") { return :any_char }
  if @skip("[") { return :one_of(@char_set()) }
  :literal(@literal() else fail :dangling_backslash)
}

// Reads what follows a `[`. The first member may be a `]`, so a set is never empty.
fn Reader.char_set(edit self) -> CharSet fails Mistake {
  claim @rest.size <= old @rest.size

  is_negated = @skip("!") or @skip("^")
  var ranges = List<Range>()
  loop {
    if @skip("[:") { ranges.append(@named_class()) } else { ranges.push(@range()) }
    if @skip("]") { return CharSet { ranges, is_negated } }
  }
}

// Reads `a-z`, or just `a`.
fn Reader.range(edit self) -> Range fails Mistake {
  low = @literal() else fail :unclosed_set
  if @rest.starts_with("-]") or not @skip("-") { return Range { low, high: low } }

  high = @literal() else fail :unclosed_set
  if high < low { fail :backward_range }
  Range { low, high }
}

// Reads the rest of a class such as `[:digit:]`.
fn Reader.named_class(edit self) -> List<Range> fails Mistake {
  for class in Class.all {
    if @skip("{class.name}:]") {
      return class.ends.bytes.chunks(2)
        .map(pair => Range { low: pair[0], high: pair[pair.size - 1] })
    }
  }

  fail :unknown_class
}

// POSIX's classes, in ASCII. Each pair of characters is the two ends of a range.
table Class | ends: Str {
  alnum     | "09AZaz"
  alpha     | "AZaz"
  blank     | "\t\t  "
  cntrl     | "\u{0}\u{1f}\u{7f}\u{7f}"
  digit     | "09"
  graph     | "!~"
  lower     | "az"
  print     | " ~"
  punct     | "!/:@[`\{~"
  space     | "\t\r  "
  upper     | "AZ"
  xdigit    | "09AFaf"
}

// Reads one character, which may follow a backslash. Returns none if the text ends first.
fn Reader.literal(edit self) -> Code? {
  _ = @skip(`\`)
  if @rest.is_empty() { return none }

  (code, size) = decode(@rest, 0)
  @rest = @rest[size..]
  code
}

fn Reader.skip(edit self, expected: [u8]) -> Bool {
  @rest = @rest.strip_prefix(expected) else return false
  true
}
