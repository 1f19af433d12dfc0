fn hash_to(bucket: Int) -> Hash { Hash { low: u32(bucket), tag: 0 } }

fn index_of(count: Int, hash: fn(Int) -> Hash) -> KeyIndex<Int> {
  var index = KeyIndex<Int>.new()
  for key in 0..count { index.push(key, hash(key)) }
  index
}

fn expect_finds_all(index: KeyIndex<Int>, hash: fn(Int) -> Hash) {
  for position, key in index.keys {
    expect index.search(key, hash(key)).position == u32(position)
  }
}

test "the last key takes a removed key's position" {
  homes = each(1, 2, 4)
  removed = each(0..18)
  var index = index_of(18, key => hash_to(key % homes))
  expect index.swap_remove(removed, hash_to(removed % homes)) == u32(removed)
  expect index.swap_remove(removed, hash_to(removed % homes)) is none
  expect index.keys == List.filled_by(17, key => if key == removed { 17 } else { key })
  expect_finds_all(index, key => hash_to(key % homes))
}

test "the count of crowded entries follows a bucket into a tree and out again" {
  var index = index_of(8, _ => hash_to(0))
  expect index.crowded == 0
  index.push(8, hash_to(0))
  expect index.crowded == 9
  index.push(9, hash_to(1))
  expect index.crowded == 9
  _ = index.swap_remove(3, hash_to(0))
  expect index.crowded == 0
}

test "growing splits crowded buckets" {
  var index = index_of(40, key => hash_to(key))
  expect index.crowded == 40
  index.grow()
  expect index.buckets.size == 8 and index.crowded == 0
  expect_finds_all(index, key => hash_to(key))
}

test "rehashing spreads keys over the same number of buckets" {
  var index = index_of(20, _ => hash_to(0))
  index.rehash(List.filled_by(20, key => hash_to(key)))
  expect index.buckets.size == 4 and index.crowded == 0
  expect_finds_all(index, key => hash_to(key))
}

test "the count of flooded buckets follows additions, removals and rebuilds" {
  var index = index_of(129, key => hash_to(key % 2))
  expect index.flooded_buckets == 1 and index.largest_bucket() == 65
  index.push(129, hash_to(5))
  expect index.flooded_buckets == 2
  _ = index.swap_remove(0, hash_to(0))
  expect index.flooded_buckets == 1
  index.grow()
  expect index.flooded_buckets == 0 and index.largest_bucket() == 64
  index.rehash(List.filled(129, hash_to(0)))
  expect index.flooded_buckets == 1 and index.largest_bucket() == 129
}
