// A one-word summary of the bytes that some names begin and end with.
//
// Nearly every path fails nearly every pattern. `*.log` needs a name that ends in `g`, so one test
// of a path's marks usually rules it out. Bytes share bits, so marks never show that it does match.

pub type Marks = u64

pub fn first(byte: u8) -> Marks { u64(1) << (byte % 32) }
pub fn last(byte: u8) -> Marks { u64(1) << (32 + byte % 32) }

pub fn of_name(name: [u8]) -> Marks {
  claim result == of_ends(name)

  if name.is_empty() { 0 } else { first(name[0]) | last(name[name.size - 1]) }
}

// This is `of_name` for proofs, whose names may be too long for any memory.
pub spec fn of_ends(name: [u8]) -> Marks {
  claim if name.size > 0 {
    include(result, first(name[0])) and include(result, last(name[name.size - 1]))
  }

  if name.size == 0 { 0 } else { first(name[0]) | last(name[name.size - 1]) }
}

pub fn of_names(names: [[u8]]) -> Marks {
  claim include_all(result, names)

  union(names, of_name)
}

pub fn union<T>(items: [T], marks_of: fn(T) -> Marks) -> Marks {
  claim every item in items { include(result, marks_of(item)) }
  claim every other: Marks {
    if every item in items { include(other, marks_of(item)) } { include(other, result) }
  }

  var all: Marks = 0
  for item in items { all = join(all, marks_of(item)) }

  all
}

pub fn include(present: Marks, needed: Marks) -> Bool { (needed & ~present) == 0 }

pub fn join(a: Marks, b: Marks) -> Marks {
  claim include(result, b)
  claim every other: Marks {
    if include(a, other) { include(result, other) }
  }

  claim every other: Marks {
    if include(other, a) and include(other, b) { include(other, result) }
  }

  a | b
}

pub spec fn include_all(present: Marks, names: [[u8]]) -> Bool {
  every name in names { include(present, of_ends(name)) }
}
