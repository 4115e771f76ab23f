// Lemmas about the tree's sorted prefixes: which are next to each other, and how many there are.

part of pathskip

// In sorted order, the keys that begin with a prefix come straight after it.
proof fn prefixed_keys_are_adjacent(prefix: [u8], between: [u8], key: [u8]) {
  require prefix.is_prefix_of(key)
  claim not key.less(prefix)
  claim if not between.less(prefix) and not key.less(between) { prefix.is_prefix_of(between) }
}

// Only the keys inside a folder sort between its prefix and its name with a `0` after it.
proof fn keys_inside_sort_together(folder: [u8], first: [u8], key: [u8]) {
  require (folder + ['/']).is_prefix_of(first), not key.less(first), key.less(folder + ['0'])
  claim (folder + ['/']).is_prefix_of(key)
  decreases folder.size

  if folder.size > 0 { keys_inside_sort_together(folder[1..], first[1..], key[1..]) }
}

spec fn count_with_exceptions(lists: SpecMap<List<u8>, IgnoreList>) -> Int {
  lists.entry_list().count(entry => entry.value.has_live_exception())
}

proof fn a_removal_changes_the_count(lists: SpecMap<List<u8>, IgnoreList>, prefix: List<u8>) {
  claim count_with_exceptions(lists.without(prefix))
    == count_with_exceptions(lists)
      - if lists.get(prefix) is some(list) and list.has_live_exception() { 1 } else { 0 }
}

proof fn one_list_changes_the_count(
  lists: SpecMap<List<u8>, IgnoreList>,
  prefix: List<u8>,
  added: IgnoreList,
) {
  claim count_with_exceptions(lists.without(prefix).with_entry(prefix, added))
    == count_with_exceptions(lists)
      - (if lists.get(prefix) is some(list) and list.has_live_exception() { 1 } else { 0 })
      + (if added.has_live_exception() { 1 } else { 0 })
}
