// A check on the definitions themselves, from the side of someone whose tools add or drop the LF at
// the end of a file.

part of syntax

// A final LF changes no line of a list. At most it adds a blank one.
pub proof fn a_final_line_feed_changes_no_line(text: [u8]) {
  claim lines_of(text + ['\n']) == lines_of(text)
    or lines_of(text + ['\n']) == lines_of(text) + [[]]

  last_line_is_kept(if text.starts_with([0xef, 0xbb, 0xbf]) { text[3..] } else { text })
}

proof fn last_line_is_kept(text: [u8]) {
  spec lines = (if text.last() == '\r' { text[..text.size - 1] } else { text }).line_list()

  claim (text + ['\n']).line_list() == lines or (text + ['\n']).line_list() == lines + [[]]

  decreases text.size

  end = text.find_or_end('\n')
  if end < text.size { last_line_is_kept(text[end + 1..]) }
}
