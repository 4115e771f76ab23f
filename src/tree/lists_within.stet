// Searches the lists of a folder, and of those inside it, for something that holds it open.

part of pathskip

// An ordinary line that closes a folder excludes all that's in it but the list files.
fn Tree.outlook_if_closed(self, prefix: [u8], closing: Line) -> Outlook {
  from closing

  if @includes_list_within(prefix) { return Outlook { is_safe_to_skip: false, line: none } }
  Outlook { is_safe_to_skip: true, line: closing }
}

// Returns a live exception from the list of a folder, or of any folder inside it. The lists of
// sealed folders don't count.
fn Tree.exception_within(self, prefix: [u8]) -> Line? {
  from self
  claim terminates
  claim (result is not none) == @has_exception_within(prefix)
  claim if result is some(line) {
    @is_exception_within(line, prefix) and @is_first_within(line, prefix)
  }

  var later = @with_exceptions.iter().at_least(prefix)
  while later.next() is some(nearest) {
    decreases later.entries().size
    invariant later.is_valid() and not later.is_reversed()
    invariant every entry in later.entries() {
      @with_exceptions.has(entry.key) and not entry.key.less(prefix)
    }

    // Each list that has been passed over is sealed.
    invariant every key, list in @lists() {
      if prefix.is_prefix_of(key) and list.has_live_exception() and not @is_sealed(key) {
        any entry in later.entries() { entry.key == key }
      }
    }

    // So any that counts is this one, or sorts after it.
    prove every entry in later.entries() { not entry.key.less(nearest.key) }
    prove every key, list in @lists() {
      if prefix.is_prefix_of(key) and list.has_live_exception() and not @is_sealed(key) {
        not key.less(nearest.key)
      }
    }

    prove every key, _ in @lists() {
      if prefix.is_prefix_of(key) and not key.less(nearest.key) { prefix.is_prefix_of(nearest.key) }
    } by {
      prefixed_keys_are_adjacent(prefix, nearest.key, key)
    }

    if not nearest.key.starts_with(prefix) { return none }
    if @final_line(nearest.key, :any_entry) is none {
      return @by_prefix.get(nearest.key)?.live_exception()
        else panic("each list in with_exceptions has one")
    }

    // A sealed folder may have any number of lists in it. They all sort before its name and a `0`,
    // which is the byte after a slash.
    if @outermost_sealed(nearest.key) is some(folder) {
      proof passed_keys_are_sealed(self, folder, nearest.key)
      spec left = later.entries().size
      later = later.at_least(concat([folder, "0"]))
      prove later.entries().size <= left
    }
  }

  none
}

// Returns whether a folder, or any folder inside it, has a list file that's included.
fn Tree.includes_list_within(self, prefix: [u8]) -> Bool {
  claim terminates
  claim result == @has_list_file_within(prefix)

  if @list_name.is_empty() { return false }

  var later = @with_list_files.iter().at_least(prefix)
  while later.next() is some(nearest) {
    decreases later.entries().size
    invariant later.is_valid() and not later.is_reversed()
    invariant every entry in later.entries() {
      @with_list_files.has(entry.key) and not entry.key.less(prefix)
    }

    // A final line matches each list file that has been passed over.
    invariant every key, _ in @lists() {
      if prefix.is_prefix_of(key) and not @has_final(key + @list_name, :known(:file)) {
        any entry in later.entries() { entry.key == key }
      }
    }

    // So any that's included is this one, or sorts after it.
    prove every entry in later.entries() { not entry.key.less(nearest.key) }
    prove every key, _ in @lists() {
      if prefix.is_prefix_of(key) and not @has_final(key + @list_name, :known(:file)) {
        not key.less(nearest.key) and prefix.is_prefix_of(nearest.key)
      }
    } by {
      prefixed_keys_are_adjacent(prefix, nearest.key, key)
    }

    if not nearest.key.starts_with(prefix) { return false }
    if @final_line(concat([nearest.key, @list_name]), :known(:file)) is none { return true }

    // As above, the lists in a sealed folder are all passed over at once.
    if @final_line(nearest.key, :any_entry) is not none
        and @outermost_sealed(nearest.key) is some(folder) {
      proof passed_keys_are_sealed(self, folder, nearest.key)
      proof sealed_list_files_are_final(self)
      spec left = later.entries().size
      later = later.at_least(concat([folder, "0"]))
      prove later.entries().size <= left
    }
  }

  false
}

// Returns the shallowest sealed folder on a prefix's path, apart from the top of the tree. Those
// inside it are sealed too, so a binary search finds it.
fn Tree.outermost_sealed(self, prefix: [u8]) -> [u8]? {
  from prefix
  claim if result is some(folder) {
    @is_sealed(folder + ['/']) and (folder + ['/']).is_prefix_of(prefix)
  }

  var slashes = List<Size>()
  for at, byte in prefix {
    if byte == '/' { slashes.push(at) }
  }

  first = slashes.partition_point(at => @final_line(prefix[..at + 1], :any_entry) is none)
  prefix[..try slashes.get(first)]
}
