fn expect_same(map: ByteMap<Int>, model: Map<List<u8>, Int>, keys: [List<u8>]) {
  expect map.size == model.size
  expect map.keys().map(key => copy key).sorted() == model.keys().sorted()
  for key in keys { expect map.get(key) == model.get(key) }
}

// Sets every key, and then removes or replaces them in the order that's given.
fn compare_with_map(keys: [List<u8>], picks: [u16]) {
  var map = ByteMap<Int>.new(), model = Map<List<u8>, Int>()
  expect_same(map, model, keys)
  for at, key in keys {
    map.put(key, at)
    model[key] = at
  }

  for pick in picks {
    key = keys[Int(pick) / 2 % keys.size]
    if pick % 2 == 0 {
      map.remove(key)
      model.swap_remove(key)
    } else {
      map.put(key, pick)
      model[key] = pick
    }
  }

  expect_same(map, model, keys)
}

fn folders(count: Size) -> List<List<u8>> { List.filled_by(count, i => copy "p{i * i * i}/".bytes) }

test "a ByteMap holds what a Map would" (picks: List<u16>) {
  compare_with_map(folders(each(1, 7, 8, 200)), picks)
}

test "a ByteMap holds what a Map would when all its keys share a bucket" (picks: List<u16>) {
  keys = folders(1000).filter(key => place_of(hash_of(key), 32) == 0)
  expect few < keys.size < 4 * 32
  compare_with_map(keys, picks)
}

test "paths that only differ a little are spread over the buckets" {
  var map = ByteMap<()>.new()
  (before, after) = each(("", ""), ("home/user/project", "/"), ("a/", "/a/long/way/further/down/"))
  for number in 0..20_000 { map.put("{before}{number}{after}".bytes, ()) }
  expect map.buckets.all(bucket => bucket.entries.size <= 2 * few)
}
