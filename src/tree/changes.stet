// Helpers for the calls that change a tree.

part of pathskip

spec fn Tree.differs_only_at(self, folder: [u8], other: Tree) -> Bool {
  @list_name == other.list_name and every prefix: List<u8> {
    prefix == paths.prefix(folder) or identical(@lists().get(prefix), other.lists().get(prefix))
  }
}

// A SortedMap panics when it's full. The prover only rules that out from a function's `require`.
fn add_key(edit keys: SortedMap<List<u8>, ()>, key: [u8]) {
  require keys.size < 1 << 48
  claim never panics

  _ = keys.put(key, ())
}

fn sorted_prefixes(lists: ByteMap<IgnoreList>) -> SortedMap<List<u8>, ()> {
  claim result.is_valid() and result.size == lists.size
  claim every prefix: List<u8> { result.has(prefix) == lists.contents.has(prefix) }

  var prefixes = SortedMap<List<u8>, ()>.new()
  keys = lists.keys()
  for at, prefix in keys {
    invariant prefixes.is_valid() and prefixes.size == at
    invariant every key: List<u8> { prefixes.has(key) == keys[..at].has(key) }

    add_key(edit prefixes, prefix)
  }

  prefixes
}
