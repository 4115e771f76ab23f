// A check on the definitions themselves, from the side of someone whose tools add or drop the LF at
// the end of a file.

part of syntax

// A final LF changes no line of a list. At most it adds a blank one.
pub proof fn a_final_line_feed_changes_no_line(text: [u8]) {
  claim lines_of(text + ['\n']) == lines_of(text)
    or lines_of(text + ['\n']) == lines_of(text) + [[]]
}
