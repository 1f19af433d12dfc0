// These maps are so large that their colliding keys stay within the limit on the total of crowded
// entries. Only the size of one bucket shows the attack.
import sturdymap { LargestBucket, Reseeding, SturdyMap, hash_int }
import ./hashes { last_line, reseeds }

// Every negative key hashes to 0 under seed 1, and the first `lasting` of them do under any seed.
fn flood_hash(key: Int, seed: u64, lasting: Int) -> u64 {
  if key < 0 and (seed == 1 or key >= -lasting) { 0 } else { hash_int(key, seed) }
}

const all_of_them = Int.max_value()

// A map that starts with seed 1, and is given the keys 1 to `ordinary`, then -1 to `-colliding`.
fn flooded_map(
  ordinary: Int,
  colliding: Int,
  lasting: Int,
  spares: [u64] = [2, 3, 4, 5],
) -> SturdyMap<Int, Int> {
  var map = SturdyMap<Int, Int>.new(flood_hash(_, _, lasting), 1)
  for seed in spares { map.add_seed(seed) }
  for key in 1..=ordinary { _ = map.put(key, key) }
  for key in 1..=colliding { _ = map.put(-key, -key) }
  map
}

// The largest bucket around each reseed so far.
fn largest_buckets(map: SturdyMap<Int, Int>) -> List<LargestBucket> {
  map.health().decisions.filter_map(decision => {
    if decision.outcome is :reseeded(_, _, largest) { some(largest) } else { none }
  })
}

test "a flood that no seed scatters is put down to a weak hash" {
  map = flooded_map(100_000, colliding: 6000, lasting: all_of_them)
  expect reseeds(map) == [false, false, false]
  expect map.reseeding() == Reseeding { spare_seeds: 1, failures: 3, max_failures: 3 }
  expect map.health().diagnosis == :weak_hash and map.load().buckets == 65_536
  for key in 1..=100_000 { expect map.get(key) == key }
  for key in 1..=6000 { expect map.get(-key) == -key }
}

test "a flood that a new seed scatters takes one reseed" {
  map = flooded_map(100_000, colliding: 6000, lasting: 0)
  expect reseeds(map) == [true]
  expect map.reseeding() == Reseeding { spare_seeds: 3, failures: 0, max_failures: 3 }
  expect largest_buckets(map) == [LargestBucket { before: 65, after: 9 }]
}

// Under seed 1, two positive keys share the bucket of the negative ones, here and below.
test "a bucket of 64 may be chance, and one of 65 isn't" {
  var map = flooded_map(10_000, colliding: 62, lasting: 0)
  expect map.health().diagnosis == :chance and map.reseeding().spare_seeds == 4
  _ = map.put(-63, -63)
  expect reseeds(map) == [true]
  expect last_line(map) == """
    At 10,063 entries in 8,192 buckets, 65 crowded: the table has room, so the seed is suspect. Reseeded, which helped (0 left crowded, largest bucket 65 before and 7 after).
    """
}

test "a flood is undetermined if there's no seed to try, until it's removed" {
  var map = flooded_map(10_000, colliding: 100, lasting: all_of_them, spares: [])
  expect map.health().diagnosis == :undetermined
  for key in 41..=100 {
    _ = map.remove(-key)
    left_in_bucket = 142 - key
    expect map.health().diagnosis == if left_in_bucket > 64 { :undetermined } else { :chance }
  }
}

test "a seed that comes after a flood is used at the next new key, in whatever bucket" {
  var map = flooded_map(10_000, colliding: 100, lasting: 0, spares: [])
  map.add_seed(2)
  expect map.health().diagnosis == :unlucky_seed and map.reseeding().spare_seeds == 1
  expect map.put(-1, 0) == -1 and map.remove(-2) == -2
  expect reseeds(map).is_empty()
  _ = map.put(10_001, 10_001)
  expect reseeds(map) == [true]
}

test "a reseed that leaves part of a flood has failed, though what's left may be chance" {
  map = flooded_map(10_000, colliding: 100, lasting: 40)
  expect reseeds(map) == [false]
  expect largest_buckets(map) == [LargestBucket { before: 65, after: 40 }]
  expect map.reseeding() == Reseeding { spare_seeds: 3, failures: 1, max_failures: 3 }
  expect map.health().diagnosis == :chance
}

// Under seed 2, no positive key joins the colliding ones.
test "a reseed may leave a bucket of 32, but not one of 33" {
  expect reseeds(flooded_map(10_000, colliding: 64, lasting: 32)) == [true]
  expect reseeds(flooded_map(10_000, colliding: 64, lasting: 33)) == [false]
}

test "the map's own reseed may leave only half the crowding that's put down to chance" {
  var map = flooded_map(0, colliding: 0, lasting: 40, spares: [2])
  for key in 29..=46 { _ = map.put(-key, -key) }
  expect map.reseeding().failures == 1
  expect last_line(map) == """
    At 18 entries in 16 buckets, 18 crowded: the table has room, so the seed is suspect. Reseeded, which didn't help (12 left crowded, largest bucket 18 before and 12 after).
    """
}

// Whether a change of seed helped, with the crowded entries and the largest bucket that it left.
fn change_seed_of_flooded_map(ordinary: Int, colliding: Int) -> (Bool, Int, Int) {
  var map = flooded_map(ordinary, colliding, lasting: all_of_them, spares: [])
  map.add_seed(2)
  map.change_seed()
  :reseeded(after, helped, largest) = (map.health().decisions.last() else never).outcome else never
  expect map.reseeding().failures == Int(not helped)
  (helped, after.crowded, largest.after)
}

test change_seed_of_flooded_map {
  0, 17    => (true, 17, 17)
  0, 18    => (false, 18, 18)
  1000, 31 => (true, 32, 32)
  1000, 32 => (false, 33, 33)
}

test "a reseed's line gives the largest bucket, wherever the new key went, with commas" {
  var map = flooded_map(30_000, colliding: 1500, lasting: 1200, spares: [])
  map.add_seed(2)
  _ = map.put(30_001, 30_001)
  expect last_line(map) == """
    At 31,501 entries in 16,384 buckets, 1,529 crowded: the table has room, so the seed is suspect. Reseeded, which didn't help (1,219 left crowded, largest bucket 1,502 before and 1,200 after).
    """
}

test "ordinary keys alone use no seed" {
  map = flooded_map(100_000, colliding: 0, lasting: 0)
  expect map.reseeding().spare_seeds == 4 and map.health().diagnosis == :chance
}
