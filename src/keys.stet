// The numbers that a long list files its lines under, so that a question only tries a few of them.
//
// A line that begins with plain names is filed under the key of that path, and one such as `a.txt`
// under the key of its last name. The rest are under `top`, which is on every path. Different paths
// may share a key, so keys never show that a line does match.

import ./syntax { after_char, first_char }

pub type Key = u64

pub const top: Key = 1         // The path that has no names.
pub const empty_name: Key = 2  // What a name's characters are added to.
pub const anywhere: Key = 3    // For an exception that could name something in any folder.

// Adds a character to a name's key, or a name's key to a path's.
pub fn add(key: Key, next: u64) -> Key { (key ^ next) *% 0x9e37_79b9_7f4a_7c15 }

// An exception is also filed under this, for each folder that its plain names lead through.
pub fn through(folder: Key) -> Key { ~folder }

pub spec fn of_name(name: [u8]) -> Key { with_chars(empty_name, name) }

pub spec fn with_chars(key: Key, text: [u8]) -> Key {
  decreases text.size

  if text.size == 0 {
    key
  } else {
    with_chars(add(key, u64(first_char(text))), after_char(text))
  }
}

// Gives the key of the first `count` names.
pub spec fn of_path(names: [[u8]], count: Int) -> Key {
  decreases max(count, 0)

  if 0 < count <= names.size {
    add(of_path(names, count - 1), of_name(names[count - 1]))
  } else {
    top
  }
}

// Says that these are the keys of the top, of the first name, of the first two, and so on, as far
// as both go.
pub spec fn lead_to(leading: [Key], names: [[u8]]) -> Bool {
  every count in 0..min(leading.size, names.size + 1) { leading[count] == of_path(names, count) }
}

// Says that a key is that of a path, a folder above it, or one of its names.
pub spec fn is_on(key: Key, names: [[u8]]) -> Bool {
  key == top
    or any at in 0..names.size { key == of_path(names, at + 1) or key == of_name(names[at]) }
}

// Says that a key is one for the exceptions that could name something in the last name's folder.
pub spec fn is_inward(key: Key, names: [[u8]]) -> Bool {
  key == anywhere or key == through(of_path(names, names.size - 1))
}
