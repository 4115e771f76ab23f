// The tokens that are read from a wildcard match the names that syntax.stet says it does.

part of glob

spec fn stand_for(tokens: [Token], pieces: [Piece]) -> Bool {
  tokens.size == pieces.size and every i in 0..tokens.size { tokens[i].stands_for(pieces[i]) }
}

spec fn Token.stands_for(self, piece: Piece) -> Bool {
  (self is :star) == (piece is :star)
    and every code: Code { @admits(code) == syntax.piece_has(piece, code) }
}

spec fn have_same_chars(ranges: [Range], members: [Member]) -> Bool {
  every code: Code { is_in(ranges, code) == syntax.set_has(members, code) }
}

spec fn is_between(ends: [u8], code: Int) -> Bool {
  any i in 0..ends.size / 2 { ends[2 * i] <= code <= ends[2 * i + 1] }
}

pub proof fn Glob.reads_true(self, text: [u8], name: [u8]) {
  require @is_read_from(text)
  claim @describes(name) == syntax.wildcard_matches(text, name)

  if syntax.read_pieces(text) is some(pieces) { tokens_match_as_pieces(@tokens, pieces, name) }
}

proof fn tokens_match_as_pieces(tokens: [Token], pieces: [Piece], name: [u8]) {
  require stand_for(tokens, pieces)
  claim spells(tokens, name) == syntax.pieces_match(pieces, name)
  decreases (tokens.size, name.size)

  if tokens.size > 0 {
    tokens_match_as_pieces(tokens[1..], pieces[1..], name)
    if name.size > 0 {
      tokens_match_as_pieces(tokens, pieces, after_char(name))
      tokens_match_as_pieces(tokens[1..], pieces[1..], after_char(name))
    }
  }
}
