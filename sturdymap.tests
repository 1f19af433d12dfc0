// Most tests are in tests/, where they see only what a user does. These need private fields.

test "a reseed scatters keys that were chosen by someone who knew the seed" {
  var map = SturdyMap<Int, Int>.new(hash_int, 1)
  hostile =
    List.filled_by(10_000, key => key).filter(key => map.hasher.hash(key).low % 64 == 0)[..101]
  for key in hostile[..100] { _ = map.put(key, -key) }
  expect map.load() == Load { entries: 100, buckets: 64, crowded: 100 }

  map.add_seed(2)
  _ = map.put(hostile[100], -hostile[100])
  expect map.load() == Load { entries: 101, buckets: 64, crowded: 0 }
  expect map.keys() == hostile and hostile.all(key => map.get(key) == -key)
}

test "a bucket that a shrink crowds becomes a tree, as part of that line" {
  var map = SturdyMap<Int, Int>.new(hash_int, 1)
  keys = List.filled_by(2000, key => key)
  (kept, others) = (
    keys.filter(key => map.hasher.hash(key).low % 16 == 0)[..15],
    keys.filter(key => map.hasher.hash(key).low % 16 != 0)[..50],
  )
  for key in others + kept { _ = map.put(key, -key) }
  for key in others { _ = map.remove(key) }

  before = Load { entries: 15, buckets: 64, crowded: 0 }
  after = Load { entries: 15, buckets: 16, crowded: 15 }
  expect map.health().decisions.last()
    == Decision { cause: :mostly_empty, load: before, outcome: :shrank(after) }
  expect map.health().trees == 1 and kept.all(key => map.get(key) == -key)
}

// test/real_comparisons.py measures the work of `look_up`. Its keys differ only in their last byte,
// and are so long that comparing them is nearly all of that work.
fn long_key(number: Int) -> List<u8> { List.filled(40_000, u8(0)) + [u8(number)] }

// Under seed 1, the short keys' bucket is in the same group as the long keys'.
fn long_or_short(key: List<u8>, _seed: u64) -> u64 {
  if key.size > 1 { 0 } else { 5 }
}

// Seven short keys, and then the odd numbers below twice `size`, which all have the same hash.
fn map_of_long_keys(size: Int) -> SturdyMap<List<u8>, Int> {
  var map = SturdyMap<List<u8>, Int>.new(long_or_short, 1)
  for n in 0..7 { _ = map.put([u8(n)], n) }
  for n in 0..size { _ = map.put(long_key(2 * n + 1), n) }
  map
}

test "five long keys are packed, six are spilled, and nine make a tree" {
  expect map_of_long_keys(5).index.spills.is_empty()
  expect map_of_long_keys(6).index.spills is [spill] and spill.bucket.size() == 6
  expect map_of_long_keys(9).health().trees == 1
}

type Lookup = nothing | get | has | put | get_or_insert | remove | by_hand

// Returns the comparisons that the map says a lookup takes. `by_hand` makes just that many.
fn look_up(size: Int, number: Int, lookup: Lookup) -> Int {
  var map = map_of_long_keys(size)
  (key, other) = (long_key(number), long_key(255))
  count = map.comparisons(key)
  match lookup {
    :nothing => {}
    :get => _ = map.get(key)
    :has => _ = map.has(key)
    :put => _ = map.put(key, 0)
    :get_or_insert => map.get_or_insert(key, 0) += 1
    :remove => _ = map.remove(key)
    // A tree asks which key is less, and ends with one test for equality unless none is as large.
    :by_hand => for left in reverse 0..count {
      asks_order = size > 8 and (left > 0 or number >= 2 * size)
      expect if asks_order { key < other } else { key != other }
    }
  }

  count
}

test look_up {
  5, 5, :by_hand  => 3
  6, 0, :by_hand  => 6
  9, 5, :by_hand  => 4
  9, 18, :by_hand => 4
}
