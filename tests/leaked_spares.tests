// Someone who knows the spare seeds chooses the keys.
import sturdymap { Health, RepeatedSeed, Reseeding, SturdyMap, hash_int }
import ./helpers/maps { empty_map, put_range }
import ./helpers/plain_map { bucket_of }
import ./helpers/reports { last_line }

// These are README.md's steps, up to the new spares.
fn replace_leaked_seeds(edit map: SturdyMap<Int, Int>, fresh: u64) {
  map.discard_spare_seeds()
  map.add_seed(fresh)
  map.change_seed()
}

// Puts the next keys above `after` that land in the first bucket under a seed. Returns the last.
fn put_aimed_keys(edit map: SturdyMap<Int, Int>, seed: u64, count: Int, after: Int) -> Int {
  buckets = map.load().buckets
  var key = after
  for _ in 0..count {
    key += 1
    while bucket_of(hash_int(key, seed), seed, buckets) != 0 { key += 1 }
    expect map.put(key, -key) is none
  }

  key
}

test "the steps for leaked spares end on the fresh seed, though keys were aimed at the spares" {
  var map = empty_map(:good, spares: [2, 3, 4, 5])
  for key in 1..=10_000 { _ = map.put(-key, key) }
  expect put_aimed_keys(edit map, seed: 2, count: 33, after: 0) == 258_427
  expect put_aimed_keys(edit map, seed: 3, count: 33, after: 258_427) == 598_812
  expect put_aimed_keys(edit map, seed: 4, count: 33, after: 598_812) == 795_959

  replace_leaked_seeds(edit map, fresh: 987_654_321)
  expect map.reseeding() == Reseeding { spare_seeds: 0, failures: 0, max_failures: 3 }
  expect last_line(map) == """
    - At 10,099 entries in 8,192 buckets, 0 crowded: a new seed was asked for. Reseeded, which helped (0 left crowded, largest bucket 7 before and 7 after).
    """

  _ = put_aimed_keys(edit map, seed: 4, count: 40, after: 795_959)
  expect map.load().crowded == 0
}

test "discarding changes only the spares, which are still refused as repeats" {
  var map = empty_map(:good, spares: [2, 3])
  put_range(edit map, 1, 100)
  before = map.health()
  keys = List.filled_by(100, n => n + 1)
  for _ in 0..2 {
    map.discard_spare_seeds()
    expect map.health()
      == Health { ..before, reseeding: Reseeding { spare_seeds: 0, failures: 0, max_failures: 3 } }
    expect map.keys() == keys and keys.all(key => map.get(key) == -key)
  }

  expect map.change_seed() fails :no_spare_seed
  expect map.add_seed(each(2, 3)) fails RepeatedSeed {}
  map.add_seed(4)
  expect map.reseeding().spare_seeds == 1
}

test "spares can be discarded once reseeding has stopped, which wins back no failure" {
  limit = each(0, 3)
  var map = empty_map(:constant, spares: [2, 3, 4, 5], max_failed_reseeds: limit)
  put_range(edit map, 0, 39)
  map.reserve(1000)
  before = map.health()
  map.discard_spare_seeds()
  expect map.health() == Health {
    ..before,
    reseeding: Reseeding { spare_seeds: 0, failures: limit, max_failures: limit },
  }
}

test "a crowded map doesn't reseed itself with a seed that was discarded" {
  var map = empty_map(:fickle, seed: 2)
  put_range(edit map, 0, 39)
  map.add_seed(3)
  expect map.health().diagnosis == :unlucky_seed
  map.discard_spare_seeds()
  expect map.health().diagnosis == :undetermined
  put_range(edit map, 40, 40)
  expect map.load().crowded == 41
}

test "once reseeding has stopped, the steps for leaked spares leave the fresh seed unused" {
  var map = empty_map(:constant, spares: [2, 3, 4, 5, 6])
  put_range(edit map, 1, 40)
  expect map.reseeding() == Reseeding { spare_seeds: 2, failures: 3, max_failures: 3 }
  expect replace_leaked_seeds(edit map, fresh: 7) fails :reseeding_stopped(3)
  expect map.reseeding().spare_seeds == 1

  put_range(edit map, 41, 41)
  expect map.reseeding().spare_seeds == 1 and map.health().diagnosis == :weak_hash
}
