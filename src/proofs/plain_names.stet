// A check on the definitions themselves, from the side of someone who lists a secret by its name.

part of syntax

spec fn is_plain(name: [u8]) -> Bool {
  every byte in name { byte is 'a'..='z' | 'A'..='Z' | '0'..='9' | '.' | '_' | '-' }
}

// A line such as `id_rsa` or `.env` is never refused or ignored. It matches each path that has that
// name in it, at any depth, and no other path.
pub proof fn a_plain_name_matches_just_itself(line: [u8], names: [[u8]], is_folder: Bool) {
  require is_name(line), is_plain(line)
  claim not is_bad_line(line) and not is_blank_or_comment(line) and not is_exception(line)
  claim line_matches(line, names, is_folder) == any name in names { name == line }

  plain_text_is_one_wildcard(line, [])
  plain_name_is_found(line, names)
}

proof fn plain_text_is_one_wildcard(text: [u8], name: [u8]) {
  require is_plain(text)
  claim from_slash(text) is some(rest) and rest.size == 0
  claim read_pieces(text) is some(pieces) and pieces_match(pieces, name) == (name == text)
  decreases text.size

  if text.size > 0 {
    prove read_piece(text) is some((:plain(char), rest)) and char == text[0] and rest == text[1..]
    plain_text_is_one_wildcard(text[1..], if name.size > 0 { after_char(name) } else { name })
  }
}

proof fn plain_name_is_found(line: [u8], names: [[u8]]) {
  require is_name(line), is_plain(line)
  claim parts_match(["**".bytes, line], names) == any name in names { name == line }
  decreases names.size

  if names.size > 0 {
    plain_text_is_one_wildcard(line, names[0])
    plain_name_is_found(line, names[1..])
  }
}
