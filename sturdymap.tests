// Most tests are in tests/, where they see only what a user does. This one needs the private hash.

test "a reseed scatters keys that were chosen by someone who knew the seed" {
  var map = SturdyMap<Int, Int>.new(hash_int, 1)
  hostile =
    List.filled_by(10_000, key => key).filter(key => map.hasher.hash(key).low % 64 == 0)[..101]
  for key in hostile[..100] { _ = map.put(key, -key) }
  expect map.load() == Load { entries: 100, buckets: 64, crowded: 100 }

  map.add_seed(2)
  _ = map.put(hostile[100], -hostile[100])
  expect map.load() == Load { entries: 101, buckets: 64, crowded: 0 }
  expect map.keys() == hostile and hostile.all(key => map.get(key) == -key)
}
