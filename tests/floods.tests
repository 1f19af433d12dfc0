// These maps are so large that their colliding keys stay within the limit on the total of crowded
// entries. Only the size of one bucket shows the attack.
import sturdymap { LargestBucket, Reseeding }
import ./helpers/hashes { all_of_them }
import ./helpers/maps { flooded_map }
import ./helpers/reports { largest_buckets, last_line, reseeds }

test "a flood that no seed scatters is put down to a weak hash" {
  map = flooded_map(100_000, colliding: 6000, lasting: all_of_them)
  expect reseeds(map) == [false, false, false]
  expect map.reseeding() == Reseeding { spare_seeds: 1, failures: 3, max_failures: 3 }
  expect map.health().diagnosis == :weak_hash and map.load().buckets == 65_536
  for key in 1..=100_000 { expect map.get(key) == key }
  for key in 1..=6000 { expect map.get(-key) == -key }
}

test "a flood that a new seed scatters takes one reseed" {
  map = flooded_map(100_000, colliding: 6000, lasting: 0)
  expect reseeds(map) == [true]
  expect map.reseeding() == Reseeding { spare_seeds: 3, failures: 0, max_failures: 3 }
  expect largest_buckets(map) == [LargestBucket { before: 65, after: 9 }]
}

// Under seed 1, two positive keys share the bucket of the negative ones, here and below.
test "a bucket of 64 may be chance, and one of 65 isn't" {
  var map = flooded_map(10_000, colliding: 62, lasting: 0)
  expect map.health().diagnosis == :chance and map.reseeding().spare_seeds == 4
  _ = map.put(-63, -63)
  expect reseeds(map) == [true]
  expect last_line(map) == """
    - At 10,063 entries in 8,192 buckets, 65 crowded: the table has room, so the seed is suspect. Reseeded, which helped (0 left crowded, largest bucket 65 before and 7 after).
    """
}

test "a flood is undetermined if there's no seed to try, until it's removed" {
  var map = flooded_map(10_000, colliding: 100, lasting: all_of_them, spares: [])
  expect map.health().diagnosis == :undetermined
  for key in 41..=100 {
    _ = map.remove(-key)
    left_in_bucket = 142 - key
    expect map.health().diagnosis == if left_in_bucket > 64 { :undetermined } else { :chance }
  }
}

test "a seed that comes after a flood is used at the next new key, in whatever bucket" {
  var map = flooded_map(10_000, colliding: 100, lasting: 0, spares: [])
  map.add_seed(2)
  expect map.health().diagnosis == :unlucky_seed and map.reseeding().spare_seeds == 1
  expect map.put(-1, 0) == -1 and map.remove(-2) == -2
  expect reseeds(map).is_empty()
  _ = map.put(10_001, 10_001)
  expect reseeds(map) == [true]
}

test "a reseed that leaves part of a flood has failed, though what's left may be chance" {
  map = flooded_map(10_000, colliding: 100, lasting: 40)
  expect reseeds(map) == [false]
  expect largest_buckets(map) == [LargestBucket { before: 65, after: 40 }]
  expect map.reseeding() == Reseeding { spare_seeds: 3, failures: 1, max_failures: 3 }
  expect map.health().diagnosis == :chance
}

test "a reseed's line gives the largest bucket, wherever the new key went, with commas" {
  var map = flooded_map(30_000, colliding: 1500, lasting: 1200, spares: [])
  map.add_seed(2)
  _ = map.put(30_001, 30_001)
  expect last_line(map) == """
    - At 31,501 entries in 16,384 buckets, 1,529 crowded: the table has room, so the seed is suspect. Reseeded, which didn't help (1,219 left crowded, largest bucket 1,502 before and 1,200 after).
    """
}

test "ordinary keys alone use no seed" {
  map = flooded_map(100_000, colliding: 0, lasting: 0)
  expect map.reseeding().spare_seeds == 4 and map.health().diagnosis == :chance
}
