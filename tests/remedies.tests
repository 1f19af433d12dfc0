import random
import sturdymap { Decision, Load, Reseeding }
import ./helpers/hashes { Quality }
import ./helpers/maps { empty_map, put_range }
import ./helpers/reports { last_line, reseeds }

test "the table doubles when it's full and at no other time, whatever the hash" {
  var map = empty_map(each(Quality.all), seed: 2, spares: [4, 6, 7]), grew_at = List<Int>()
  for key in 0..200 {
    buckets = map.load().buckets
    _ = map.put(key, key)
    if map.load().buckets != buckets { grew_at.push(map.size()) }
  }

  expect grew_at == [9, 17, 33, 65, 129] and map.load().buckets == 128
  reported = map.health().decisions.filter(decision => decision.cause == :full_table)
  expect reported.map(decision => Int(decision.load.entries)) == grew_at
}

test "an unlucky seed is replaced, and the trees go with it" {
  var map = empty_map(:fickle, seed: 2, spares: [4, 5, 6])
  put_range(edit map, 0, 99)
  expect reseeds(map) == [false, true]
  expect map.reseeding() == Reseeding { spare_seeds: 1, failures: 1, max_failures: 3 }
  expect map.health().trees == 0 and map.health().diagnosis is none
  for key in 0..100 { expect map.get(key) == -key }
}

test "reseeding stops after the set number of failures, though seeds are left" {
  limit = each(0..=4)
  var map = empty_map(
    each(Quality.coarse, :constant),
    spares: [2, 3, 4, 5, 6, 7],
    max_failed_reseeds: limit,
  )
  put_range(edit map, 0, 199)
  expect reseeds(map) == List.filled(limit, false)
  expect map.reseeding().spare_seeds == 6 - limit
  expect map.health().diagnosis == if limit == 0 { :undetermined } else { :weak_hash }
  for key in 0..200 { expect map.get(key) == -key }
}

test "emptying a map doesn't start reseeding again" {
  var map = empty_map(:constant, spares: [2, 3], max_failed_reseeds: 1)
  put_range(edit map, 0, 49)
  for key in 0..50 { _ = map.remove(key) }
  expect map.health().diagnosis is none and map.health().trees == 0
  for key in 0..50 { _ = map.put(key, key) }
  expect reseeds(map) == [false]
}

test "a map that ran out of seeds doesn't blame the hash, and uses a seed that comes later" {
  var map = empty_map(:fickle, seed: 2, spares: [4])
  put_range(edit map, 0, 99)
  expect map.health().diagnosis == :undetermined
  map.add_seed(5)
  _ = map.put(100, 0)
  expect reseeds(map) == [false, true] and map.health().diagnosis is none
}

// The seeds are fixed, since a rare one really is unlucky.
test "a good hash isn't blamed for the crowding that chance causes" {
  seed = u64(each(0..30))

  // This is as full as the table gets, and its keys are replaced many times over.
  var map = empty_map(:good, seed: seed, spares: [seed + 1]), rng = random.new(seed)
  put_range(edit map, 0, 255)
  for key in 256..3000 {
    _ = map.remove(map.keys()[rng.below(256)])
    _ = map.put(key, key)
  }

  expect map.health().decisions.all(decision => decision.cause is :full_table | :chance)
}

test "making one tree over and over doesn't lengthen the history" {
  var map = empty_map(:constant)
  put_range(edit map, 0, 8)
  for _ in 0..500 {
    _ = map.remove(0)
    _ = map.put(0, 0)
  }

  load = Load { entries: 9, buckets: 8, crowded: 9 }
  expect map.health().decisions == [
    Decision { cause: :full_table, load: Load { ..load, buckets: 4 }, outcome: :grew(load) },
    Decision { cause: :chance, load, outcome: :treeified(500) },
  ]
}

test "a key that fills the table only grows it, and a spare seed waits for the next" {
  var map = empty_map(:constant)
  put_range(edit map, 1, 32)
  map.add_seed(2)
  put_range(edit map, 33, 33)
  expect map.reseeding().spare_seeds == 1
  expect last_line(map) == """
    - At 33 entries in 16 buckets, 33 crowded: the table is full. Grew to 32 buckets (33 left crowded).
    """

  put_range(edit map, 34, 34)
  expect map.reseeding().spare_seeds == 0
  expect last_line(map) == """
    - At 34 entries in 32 buckets, 34 crowded: the table has room, so the seed is suspect. Reseeded, which didn't help (34 left crowded, largest bucket 34 before and 34 after).
    """
}
