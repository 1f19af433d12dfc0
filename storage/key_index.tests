fn index_of(count: Int, hash: fn(Int) -> u64) -> KeyIndex<Int> {
  var index = KeyIndex<Int>.new()
  for key in 0..count { index.push(key, hash(key)) }
  index
}

fn expect_finds_all(index: KeyIndex<Int>, hash: fn(Int) -> u64) {
  for position, key in index.keys {
    expect index.search(key, hash(key)).position == u32(position)
  }
}

test "the last key takes a removed key's position" {
  homes = each(1, 2, 4)
  removed = each(0..18)
  var index = index_of(18, key => u64(key % homes))
  expect index.swap_remove(removed, u64(removed % homes)) == u32(removed)
  expect index.swap_remove(removed, u64(removed % homes)) is none
  expect index.keys == List.filled_by(17, key => if key == removed { 17 } else { key })
  expect_finds_all(index, key => u64(key % homes))
}

test "the count of crowded entries follows a bucket into a tree and out again" {
  var index = index_of(8, _ => 0)
  expect index.crowded == 0
  index.push(8, 0)
  expect index.crowded == 9
  index.push(9, 1)
  expect index.crowded == 9
  _ = index.swap_remove(3, 0)
  expect index.crowded == 0
}

test "growing splits crowded buckets" {
  var index = index_of(40, key => u64(key))
  expect index.crowded == 40
  index.grow()
  expect index.buckets.size == 8 and index.crowded == 0
  expect_finds_all(index, key => u64(key))
}

test "rehashing spreads keys over the same number of buckets" {
  var index = index_of(20, _ => 0)
  index.rehash(List.filled_by(20, key => u64(key)))
  expect index.buckets.size == 4 and index.crowded == 0
  expect_finds_all(index, key => u64(key))
}

test "the count of flooded buckets follows additions, removals and rebuilds" {
  var index = index_of(129, key => u64(key % 2))
  expect index.flooded_buckets == 1 and index.largest_bucket() == 65
  index.push(129, 5)
  expect index.flooded_buckets == 2
  _ = index.swap_remove(0, 0)
  expect index.flooded_buckets == 1
  index.grow()
  expect index.flooded_buckets == 0 and index.largest_bucket() == 64
  index.rehash(List.filled(129, u64(0)))
  expect index.flooded_buckets == 1 and index.largest_bucket() == 129
}
