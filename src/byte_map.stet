// A hash map whose keys are bytes, and that needs nothing from the system but memory.
//
// std's Map asks the system for a random seed, and stops the program if that's refused. This one's
// hash is fixed, so anyone can choose keys that share a bucket. Each bucket is therefore sorted,
// and a crowded one takes a binary search.

// Up to this many keys are quicker to try in turn than to hash or to bisect.
const few = 8

pub type ByteMap<V: Owned + Copy> {
  buckets: List<Bucket<V>>,
  // Has a bit set for each key's hash, so that most searches for another key needn't read a bucket.
  filter: List<u8>,
  pub readonly size: Size,
  // What the map holds, for claims. It's never built.
  pub readonly contents: ProofOnly<SpecMap<List<u8>, V>>,
}
  claim @size == @contents.size() and @size == size_of(@buckets)
  claim @buckets.is_empty() == @filter.is_empty()
  claim @size == 0 or @size < @filter.size
  claim every key: List<u8> {
    if @contents.has(key) { may_have(@filter, hash_of(key)) }
  }

  claim are_in_place(@buckets)
  claim every key: List<u8> { identical(@contents.get(key), value_in(@buckets, key)) }

type Bucket<V: Owned + Copy> { entries: List<Entry<V>> = [] }
  claim every j in 0..@entries.size {
    every i in 0..j { @entries[i].key.less(@entries[j].key) }
  }

type Entry<V: Owned + Copy> { hash: u64, key: List<u8>, value: V }
  claim @hash == hash_of(@key)

spec fn are_in_place<V: Owned + Copy>(buckets: [Bucket<V>]) -> Bool {
  every at, bucket in buckets {
    every entry in bucket.entries { place_of(entry.hash, buckets.size) == at }
  }
}

spec fn size_of<V: Owned + Copy>(buckets: [Bucket<V>]) -> Int {
  buckets.sum(bucket => bucket.entries.size)
}

spec fn value_in<V: Owned + Copy>(buckets: [Bucket<V>], key: List<u8>) -> V? {
  if buckets.size == 0 { none } else { buckets[place_of(hash_of(key), buckets.size)].value(key) }
}

spec fn Bucket.value(self, key: [u8]) -> V? {
  @entries[try @entries.find_where(entry => entry.key == key)].value
}

pub fn ByteMap.new() -> ByteMap<V> {
  claim result.contents.is_empty()

  ByteMap { buckets: [], filter: [], size: 0, contents: proof_only(SpecMap<List<u8>, V>()) }
}

pub inline fn ByteMap.get(self, key: [u8]) -> read V? {
  claim identical(result, @contents.get(key))

  if @size == 0 { return none }
  if @buckets.size == 1 {
    return (try @buckets[0].entries.first_where(entry => entry.key == key)).value
  }

  hash = hash_of(key)
  if not may_have(@filter, hash) { return none }
  bucket = @buckets[place_of(hash, @buckets.size)]
  bucket.entries[try bucket.find(hash, key)].value
}

pub inline fn ByteMap.has(self, key: [u8]) -> Bool {
  claim result == @contents.has(key)

  @get(key) is not none
}

pub fn ByteMap.put(edit self, take key: List<u8>, take value: V) {
  claim identical(@contents, (old @contents).without(key).with_entry(key, value))

  @remove(key)
  if @size + 1 >= @filter.size { @grow() }

  hash = hash_of(key)
  @contents = proof_only(@contents.with_entry(key, value))
  @size += 1
  add_to(edit @filter, hash)
  insert(edit @buckets, Entry { hash, key, value })
}

// The first few keys share one bucket. After that, a bucket has from one to four on average.
fn ByteMap.grow(edit self) {
  claim identical(@contents, old @contents) and @size + 1 < @filter.size

  room = max(4 * @filter.size, few)
  @buckets = spread(replace(edit @buckets, []), if room == few { 1 } else { room / 4 })
  @filter = filter_of(@buckets, room)
}

pub fn ByteMap.remove(edit self, key: [u8]) {
  claim identical(@contents, (old @contents).without(key))

  if @size == 0 { return }
  hash = hash_of(key)
  place = place_of(hash, @buckets.size)
  @buckets[place].remove(@buckets[place].find(hash, key) else return)
  @contents = proof_only(@contents.without(key))
  @size -= 1
}

pub fn ByteMap.keys(self) -> List<[u8]> {
  claim every key: List<u8> { result.has(key) == @contents.has(key) }
  claim result.size == @size and are_distinct(result)

  var keys = List<[u8]>()
  for at, bucket in @buckets {
    invariant keys.size == size_of(@buckets[..at]) and are_distinct(keys)
    invariant every key: List<u8> {
      keys.has(key) == (@contents.has(key) and is_before(@buckets, key, at, 0))
    }

    for index, entry in bucket.entries {
      invariant keys.size == size_of(@buckets[..at]) + index and are_distinct(keys)
      invariant every key: List<u8> {
        keys.has(key) == (@contents.has(key) and is_before(@buckets, key, at, index))
      }

      keys.push(entry.key)
    }
  }

  keys
}

pub spec fn are_distinct(keys: [[u8]]) -> Bool {
  every j in 0..keys.size {
    every i in 0..j { keys[i] != keys[j] }
  }
}

// Says that a key's place comes before a bucket's entry.
spec fn is_before<V: Owned + Copy>(
  buckets: [Bucket<V>],
  key: List<u8>,
  at: Int,
  index: Int,
) -> Bool {
  if buckets.size == 0 { return false }
  place = place_of(hash_of(key), buckets.size)
  place < at
    or (place == at
      and buckets[at].entries.find_where(entry => entry.key == key) is some(found)
      and found < index)
}

// Moves the entries into `count` new buckets.
fn spread<V: Owned + Copy>(take buckets: List<Bucket<V>>, count: Size) -> List<Bucket<V>> {
  require count > 0
  proved require are_in_place(buckets)
  claim result.size == count and are_in_place(result) and size_of(result) == size_of(buckets)
  claim every key: List<u8> { identical(value_in(result, key), value_in(buckets, key)) }

  var larger = List.filled_by(count, _ => Bucket<V> {})
  spec smaller = buckets
  for at, bucket in take buckets {
    invariant larger.size == count and are_in_place(larger)
    invariant size_of(larger) == size_of(smaller[..at])
    invariant every key: List<u8> {
      identical(
        value_in(larger, key),
        if is_before(smaller, key, at, 0) { value_in(smaller, key) } else { none },
      )
    }

    for index, entry in take bucket.entries {
      invariant larger.size == count and are_in_place(larger)
      invariant size_of(larger) == size_of(smaller[..at]) + index
      invariant every key: List<u8> {
        identical(
          value_in(larger, key),
          if is_before(smaller, key, at, index) { value_in(smaller, key) } else { none },
        )
      }

      insert(edit larger, entry)
    }
  }

  larger
}

fn insert<V: Owned + Copy>(edit buckets: [Bucket<V>], take entry: Entry<V>) {
  require buckets.size > 0
  proved require are_in_place(buckets), value_in(buckets, entry.key) is none
  claim are_in_place(buckets) and size_of(buckets) == size_of(old buckets) + 1
  claim every key: List<u8> {
    identical(
      value_in(buckets, key),
      if key == entry.key { some(entry.value) } else { value_in(old buckets, key) },
    )
  }

  buckets[place_of(entry.hash, buckets.size)].insert(entry)
}

inline fn Bucket.find(self, hash: u64, key: [u8]) -> Size? {
  proved require hash == hash_of(key)
  claim result == @entries.find_where(entry => entry.key == key)

  if @entries.size <= few {
    return @entries.find_where(entry => entry.hash == hash and entry.key == key)
  }

  at = @count_before(key)
  if at < @entries.size and @entries[at].key == key { at } else { none }
}

fn Bucket.insert(edit self, take entry: Entry<V>) {
  proved require @value(entry.key) is none
  claim @entries.size == old @entries.size + 1
  claim every key: List<u8> {
    identical(@value(key), if key == entry.key { some(entry.value) } else { (old self).value(key) })
  }

  claim every each in @entries {
    each.hash == entry.hash or any other in old @entries { other.hash == each.hash }
  }

  at = @count_before(entry.key)
  @entries.insert(at, entry)
}

fn Bucket.remove(edit self, at: Size) {
  require at < @entries.size
  claim @entries.size == old @entries.size - 1
  claim every key: List<u8> {
    identical(@value(key), if key == old @entries[at].key { none } else { (old self).value(key) })
  }

  claim every each in @entries {
    any other in old @entries { other.hash == each.hash }
  }

  _ = @entries.remove(at)
}

fn Bucket.count_before(self, key: [u8]) -> Size {
  claim result <= @entries.size
  claim every at, entry in @entries { entry.key.less(key) == (at < result) }

  @entries.partition_point(entry => entry.key.less(key))
}

fn filter_of<V: Owned + Copy>(buckets: [Bucket<V>], size: Size) -> List<u8> {
  require size > 0
  claim result.size == size
  claim every bucket in buckets {
    every entry in bucket.entries { may_have(result, entry.hash) }
  }

  var filter = List.filled(size, u8(0))
  for bucket in buckets {
    for entry in bucket.entries { add_to(edit filter, entry.hash) }
  }

  filter
}

fn add_to(edit filter: [u8], hash: u64) {
  require filter.size > 0
  claim may_have(filter, hash)
  claim every other: u64 {
    if may_have(old filter, other) { may_have(filter, other) }
  }

  filter[place_of(hash, filter.size)] |= bit_of(hash)
}

fn may_have(filter: [u8], hash: u64) -> Bool {
  filter.size > 0 and (filter[place_of(hash, filter.size)] & bit_of(hash)) != 0
}

fn bit_of(hash: u64) -> u8 { u8(1) << (hash >> 61) }

// The keys are only spread evenly if `count` is a power of two.
fn place_of(hash: u64, count: Size) -> Size {
  require count > 0
  claim result < count

  Int(hash >> 8) & (count - 1)
}

// Takes eight bytes at a time. The last eight may overlap those before them.
fn hash_of(key: [u8]) -> u64 {
  var hash = u64(key.size)
  if key.size < 8 {
    for byte in key { hash = (hash <<% 8) | byte }
  } else {
    for at in 0..key.size - 8 by 8 { hash = mix(hash ^ word_at(key, at)) }
    hash ^= word_at(key, key.size - 8)
  }

  mix(mix(hash))
}

fn word_at(key: [u8], at: Size) -> u64 {
  require at + 8 <= key.size

  key.le64(at) else panic("eight bytes are left")
}

fn mix(word: u64) -> u64 {
  product = word *% 0x9e37_79b9_7f4a_7c15
  product ^ (product >> 32)
}
