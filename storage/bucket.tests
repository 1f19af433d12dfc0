// With so few tags, different keys often share one.
type Tag = u8 where it < 3

test "a bucket is a tree only while it's crowded, and finds its keys either way" (tags: [Tag; 12]) {
  keys = [5, 11, 0, 7, 3, 9, 1, 10, 4, 8, 2, 6]
  hashes = tags.map(tag => Hash { low: 0, tag })
  var bucket = Bucket.flat(Flat.empty())

  for added, hash in hashes {
    bucket.add(keys, u32(added), hash)
    expect_holds(bucket, keys, hashes, 0, added + 1)
  }

  for removed, key in keys {
    bucket.remove(hashes, bucket.search(keys, key, hashes[removed]).spot)
    expect_holds(bucket, keys, hashes, removed + 1, keys.size)
  }
}

fn expect_holds(bucket: Bucket, keys: [Int], hashes: [Hash], start: Int, end: Int) {
  expect bucket.size() == end - start
  expect (bucket is :tree(_)) == (end - start > 8)
  for at, key in keys {
    expected: Position? = if start <= at < end { u32(at) } else { none }
    expect bucket.search(keys, key, hashes[at]).position == expected
  }
}
