// A one-word summary of the bytes that some names begin and end with.
//
// Nearly every path fails nearly every pattern. `*.log` needs a name that ends in `g`, so one test
// of a path's marks usually rules it out. Bytes share bits, so marks never show that it does match.

pub type Marks = u64

pub fn first(byte: u8) -> Marks { u64(1) << (byte % 32) }
pub fn last(byte: u8) -> Marks { u64(1) << (32 + byte % 32) }

pub fn of_name(name: [u8]) -> Marks {
  if name.is_empty() { 0 } else { first(name[0]) | last(name[name.size - 1]) }
}

pub fn of_names(names: [[u8]]) -> Marks { union(names, of_name) }

pub fn union<T>(items: [T], marks_of: fn(T) -> Marks) -> Marks {
  var all: Marks = 0
  for item in items { all |= marks_of(item) }
  all
}

pub fn include(present: Marks, needed: Marks) -> Bool { (needed & ~present) == 0 }
