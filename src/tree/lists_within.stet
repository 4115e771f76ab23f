// Searches the lists of a folder, and of those inside it, for something that holds it open.

part of pathskip

// What a list may have that holds open its own folder, and those above it.
type Holder = exception | list_file

// An ordinary line that closes a folder excludes all that's in it but the list files.
fn Tree.outlook_if_closed(self, prefix: [u8], closing: Line) -> Outlook {
  from closing

  if @includes_list_within(prefix) { return Outlook { is_safe_to_skip: false, line: none } }
  Outlook { is_safe_to_skip: true, line: closing }
}

// Returns a live exception from the list of a folder, or of any folder inside it. The lists of
// sealed folders don't count.
fn Tree.exception_within(self, prefix: [u8]) -> Line? {
  from self
  claim terminates
  claim (result is not none) == @has_exception_within(prefix)
  claim if result is some(line) {
    @is_exception_within(line, prefix) and @is_first_within(line, prefix)
  }

  key = try @first_list_with(:exception, prefix)
  @by_prefix.get(key)?.live_exception() else panic("each list in with_exceptions has one")
}

// Returns whether a folder, or any folder inside it, has a list file that's included.
fn Tree.includes_list_within(self, prefix: [u8]) -> Bool {
  claim terminates
  claim result == @has_list_file_within(prefix)

  not @list_name.is_empty() and @first_list_with(:list_file, prefix) is not none
}

// Says that there's a list under a key, and that it has an exception or a list file that counts.
spec fn Tree.list_has(self, holder: Holder, key: [u8]) -> Bool {
  list = @lists().get(key) else return false
  match holder {
    :exception => list.has_live_exception() and not @is_sealed(key)
    :list_file => @list_name.size > 0 and not @has_final(key + @list_name, :known(:file))
  }
}

// Returns the key of the first list in sorted order that has a holder, among those of a folder and
// of the folders inside it.
inline fn Tree.first_list_with(self, holder: Holder, prefix: [u8]) -> [u8]? {
  from self
  claim terminates
  claim if result is some(first) { prefix.is_prefix_of(first) and @list_has(holder, first) }
  claim every key, _ in @lists() {
    if prefix.is_prefix_of(key) and @list_has(holder, key) {
      result is some(first) and not key.less(first)
    }
  }

  candidates = if holder is :exception { @with_exceptions } else { @all_if_named }
  var later = candidates.iter().at_least(prefix)
  while later.next() is some(nearest) {
    decreases later.entries().size
    invariant later.is_valid() and not later.is_reversed()
    invariant every entry in later.entries() {
      candidates.has(entry.key) and not entry.key.less(prefix)
    }

    // No list that has been passed over has a holder.
    invariant every key, _ in @lists() {
      if prefix.is_prefix_of(key) and @list_has(holder, key) {
        any entry in later.entries() { entry.key == key }
      }
    }

    // So any that has one is this one, or sorts after it.
    prove every entry in later.entries() { not entry.key.less(nearest.key) }
    prove every key, _ in @lists() {
      if prefix.is_prefix_of(key) and @list_has(holder, key) {
        not key.less(nearest.key) and prefix.is_prefix_of(nearest.key)
      }
    } by {
      prefixed_keys_are_adjacent(prefix, nearest.key, key)
    }

    if not nearest.key.starts_with(prefix) { return none }
    if holder is :list_file and @includes_list_file(nearest.key) { return nearest.key }
    if @final_line(nearest.key, :any_entry) is none {
      if holder is :exception { return nearest.key }
    } else if @outermost_sealed(nearest.key) is some(folder) {
      // A sealed folder may have any number of lists in it, and none has a holder. They all sort
      // before its name and a `0`, which is the byte after a slash.
      proof passed_keys_are_sealed(self, folder, nearest.key)
      proof if holder is :list_file { sealed_list_files_are_final(self) }
      spec left = later.entries().size
      later = later.at_least(concat([folder, "0"]))
      prove later.entries().size <= left
    }
  }

  none
}

fn Tree.includes_list_file(self, key: [u8]) -> Bool {
  @final_line(concat([key, @list_name]), :known(:file)) is none
}

// Returns the shallowest sealed folder on a prefix's path, apart from the top of the tree. Those
// inside it are sealed too, so a binary search finds it.
fn Tree.outermost_sealed(self, prefix: [u8]) -> [u8]? {
  from prefix
  claim if result is some(folder) {
    @is_sealed(folder + ['/']) and (folder + ['/']).is_prefix_of(prefix)
  }

  var slashes = List<Size>()
  for at, byte in prefix {
    if byte == '/' { slashes.push(at) }
  }

  first = slashes.partition_point(at => @final_line(prefix[..at + 1], :any_entry) is none)
  prefix[..try slashes.get(first)]
}
