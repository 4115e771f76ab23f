// Why a path or a list is refused.

pub table Mistake    | message: Str {
  unclosed_set       | "a [ has no ] before the end of the name"
  backward_range     | "a range such as [z-a] runs backward"
  unknown_class      | "a [: doesn't begin a known class such as [:digit:]"
  dangling_backslash | "a name ends in a backslash"
  bad_name           | "a name is empty, or is . or .."
  zero_byte          | "the line has a zero byte"
  empty_final        | "final: has no pattern after it"
  final_exception    | `final: is followed by !, but an exception can't be final (write \! for a name)`
  final_comment      | `final: is followed by #, but a comment can't be final (write \# for a name)`
}

// The first line of a list that couldn't be read. Lines are numbered from 1.
pub data BadLine { number: Int, mistake: Mistake }

// Why a call is refused.
pub type Refusal = bad_path | bad_line(BadLine)
