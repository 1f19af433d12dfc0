import sturdymap { CannotChangeSeed, Decision, LargestBucket, Load, RepeatedSeed, Reseeding }
import sturdymap { SturdyMap }
import ./helpers/hashes { flood_hash }
import ./helpers/maps { empty_map, put_range }
import ./helpers/reports { history_lines, last_line, reseeds, shrinks }

test "changing the seed keeps the entries and the buckets, and is reported as a reseed" {
  var map = empty_map(:good)
  put_range(edit map, 1, 100)
  for seed in [2, 3] { map.add_seed(u64(seed)) }
  map.change_seed()

  keys = List.filled_by(100, n => n + 1)
  expect map.keys() == keys and map.values() == keys.map(key => -key)
  expect keys.all(key => map.get(key) == -key)
  expect map.load().buckets == 64 and map.reseeding().spare_seeds == 1
  expect last_line(map) == """
    - At 100 entries in 64 buckets, 0 crowded: a new seed was asked for. Reseeded, which helped (0 left crowded, largest bucket 5 before and 5 after).
    """

  load = Load { entries: 100, buckets: 64, crowded: 0 }
  largest = LargestBucket { before: 5, after: 5 }
  expect map.health().decisions.last()
    == Decision { cause: :requested, load, outcome: :reseeded(load, true, largest) }
}

test "even an empty map changes its seed, but each change needs a spare" {
  var map = empty_map(:good)
  before = map.health()
  expect map.change_seed() fails :no_spare_seed
  expect map.health() == before

  map.add_seed(2)
  map.change_seed()
  expect history_lines(map).join("\n") == """
    - At 0 entries in 4 buckets, 0 crowded: a new seed was asked for. Reseeded, which helped (0 left crowded, largest bucket 0 before and 0 after).
    """

  expect map.change_seed() fails :no_spare_seed
  expect map.add_seed(each(1, 2)) fails RepeatedSeed {}
}

test "a new seed scatters an attack that was too quiet to set off a reseed" {
  var map = SturdyMap<Int, Int>.new(flood_hash(_, _, 0), 1)
  map.add_seed(2)
  put_range(edit map, 1, 900)
  for key in 1..=40 { _ = map.put(-key, key) }
  expect map.health().trees == 1 and map.health().diagnosis == :chance
  expect map.reseeding().spare_seeds == 1

  map.change_seed()
  expect map.health().trees == 0 and map.health().diagnosis is none
  expect last_line(map) == """
    - At 940 entries in 512 buckets, 44 crowded: a new seed was asked for. Reseeded, which helped (0 left crowded, largest bucket 44 before and 6 after).
    """
}

test "changing the seed keeps the reserved room" {
  var map = empty_map(:good)
  map.reserve(1000)
  put_range(edit map, 1, 10)
  map.add_seed(2)
  map.change_seed()
  expect map.load().buckets == 512
  expect "{map.health()}".lines()[1] == "Reserved: room for 1,000 entries"
}

test "the oldest spare seed is the one that's taken" {
  var map = empty_map(:fickle)
  put_range(edit map, 1, 100)
  for seed in [3, 4] { map.add_seed(u64(seed)) }
  map.change_seed()
  expect map.load().crowded == 0 and map.reseeding().spare_seeds == 1
}

test "old changes of seed are added up as helpful reseeds" {
  var map = empty_map(:good)
  put_range(edit map, 1, 8)
  for seed in 2..=71 {
    map.add_seed(u64(seed))
    map.change_seed()
  }

  lines = history_lines(map)
  expect lines[0] == "- Earlier: 0 growths, 0 shrinks, 6 helpful reseeds, 0 trees."
  expect lines.size == 1 + 64 and lines[1..].all(line => line.contains("a new seed was asked for"))
}

test "a change that doesn't help keeps its seed, counts as a failure and never drops out" {
  var map = empty_map(:fickle, spares: [2])
  put_range(edit map, 0, 99)
  map.change_seed()
  expect map.reseeding() == Reseeding { spare_seeds: 0, failures: 1, max_failures: 3 }
  expect map.health().trees == 1 and map.health().diagnosis == :undetermined
  line = last_line(map)
  expect line == """
    - At 100 entries in 64 buckets, 0 crowded: a new seed was asked for. Reseeded, which didn't help (100 left crowded, largest bucket 5 before and 100 after).
    """

  for n in 1..=70 {
    map.add_seed(u64(2 * n + 1))
    map.change_seed()
  }

  expect history_lines(map)[1] == line and map.health().decisions.size == 1 + 64
  expect map.reseeding().failures == 1 and map.health().diagnosis is none
}

test "changes of seed stop at the limit on failures, whether or not a seed is spare" {
  (limit, spares) = (each(0..=3), each(0, 1))
  var map = empty_map(:constant, max_failed_reseeds: limit)
  put_range(edit map, 0, 39)
  for n in 0..limit + spares { map.add_seed(u64(2 + n)) }
  for _ in 0..limit { map.change_seed() }
  expect reseeds(map) == List.filled(limit, false)

  before = map.health()
  expect map.change_seed() fails :reseeding_stopped(max_failures) and max_failures == limit
  expect map.health() == before and before.reseeding.spare_seeds == spares
}

test "the map's own failed reseeds stop a change of seed too, even once it's empty" {
  var map = empty_map(:constant, spares: [2, 3, 4, 5])
  put_range(edit map, 0, 39)
  for key in 0..40 { _ = map.remove(key) }
  expect map.change_seed() fails :reseeding_stopped(3)
}

test "a change that leaves only what may be chance has helped" {
  var map = empty_map(:good, spares: [275])
  put_range(edit map, 1, 31)
  map.change_seed()
  expect map.reseeding().failures == 0
  expect last_line(map) == """
    - At 31 entries in 16 buckets, 0 crowded: a new seed was asked for. Reseeded, which helped (9 left crowded, largest bucket 3 before and 9 after).
    """
}

test "ten years of nightly changes cost a healthy small map no failure" {
  var map = empty_map(:good)
  put_range(edit map, 1, 31)
  for seed in 2..=3651 {
    map.add_seed(u64(seed))
    map.change_seed()
  }

  expect map.reseeding().failures == 0
}

test "a refusal says why, and gives away no seed" {
  expect "{CannotChangeSeed.no_spare_seed}" == "can't change the seed, since the map has no spare"
  expect "{CannotChangeSeed.reseeding_stopped(3)}"
    == "can't change the seed, since reseeding has stopped, with 3 of 3 allowed failures used"
}

test "the smallest and largest seeds are like any others" {
  var map = empty_map(:good, seed: 0)
  put_range(edit map, 1, 100)
  map.add_seed(u64.max_value())
  expect map.add_seed(0) fails RepeatedSeed {}
  map.change_seed()
  expect last_line(map) == """
    - At 100 entries in 64 buckets, 0 crowded: a new seed was asked for. Reseeded, which helped (0 left crowded, largest bucket 5 before and 6 after).
    """

  expect map.add_seed(u64.max_value()) fails RepeatedSeed {}
}
