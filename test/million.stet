// Checks the rules on a million keys, which is more than the ordinary tests have time for.
import sturdymap { Cause, SturdyMap, hash_int, hash_text }

const key_count = 1 << 20

fn constant_hash(_key: Int, _seed: u64) -> u64 { 0 }

fn insist(holds: Bool, rule: Str) {
  if not holds { panic("expected that {rule}") }
}

fn check_rules(take hash: fn(Int, u64) -> u64, expected_reseeds: Int) {
  var map = SturdyMap<Int, Int>.new(hash, 0)
  for seed in 1..=5 { map.add_seed(u64(seed)) }
  for key in 0..key_count { _ = map.put(key, -key) }

  insist(map.load().buckets == key_count / 2, "the table grew only when it was full")
  insist(map.reseeding().spare_seeds == 5 - expected_reseeds, "no seed was wasted")
  insist(map.health().trees > 0, "a table this large has a crowded bucket, whatever the hash")

  // The tallest AVL tree of this size has 28 levels.
  for key in 0..=key_count {
    insist(map.comparisons(key) <= 29, "a lookup is logarithmic")
  }

  for key in 0..key_count { insist(map.remove(key) == -key, "no entry was lost") }
  insist(map.is_empty() and map.health().trees == 0, "nothing is left")
}

// Negative keys all collide under any seed below `first_good_seed`.
fn hash_bad_at_first(key: Int, seed: u64, first_good_seed: u64) -> u64 {
  if key < 0 and seed < first_good_seed { 0 } else { hash_int(key, seed) }
}

// This flood is within the limit on the total of crowded entries. Under seeds 2 to 4, chance
// crowds no other bucket.
fn check_flood(first_good_seed: u64, expected_reseeds: Int, expected_cause: Cause?) {
  flood_size = 60_000
  var map = SturdyMap<Int, Int>.new(hash_bad_at_first(_, _, first_good_seed), 1)
  for seed in 2..=5 { map.add_seed(u64(seed)) }
  for key in 1..=1_000_000 { _ = map.put(key, key) }
  for key in 1..=flood_size { _ = map.put(-key, key) }

  insist(map.reseeding().spare_seeds == 4 - expected_reseeds, "a flood uses the seeds it needs")
  insist(map.health().diagnosis == expected_cause, "what's left of a flood has the right cause")

  for key in 1..=flood_size {
    insist(map.remove(-key) == key, "no colliding entry was lost")
  }

  insist(map.health().diagnosis is none, "a flood that's gone isn't held against the hash")
}

fn check_shrinking() {
  var map = SturdyMap<Text, Int>.new(hash_text, 1), shrank_to = List<Int>()
  for n in 0..1000 { _ = map.put("user-{n}", n) }
  for n in 0..1_000_000 { _ = map.put("stranger-{n}", n) }
  for n in 0..1_000_000 {
    buckets = map.load().buckets
    insist(map.remove("stranger-{n}") == n, "no stranger's entry was lost")
    if map.load().buckets != buckets { shrank_to.push(map.load().buckets) }
  }

  insist(shrank_to == [131_072, 32_768, 8192, 2048], "the table shrank as it emptied")
  insist(map.size() == 1000, "only the first keys are left")
  for n in 0..1000 {
    insist(map.get("user-{n}") == n, "the first keys kept their values")
  }
}

// The flood collides under seeds 1 and 2, so the first change fails to help and the second helps.
fn check_changing_seed() {
  var map = SturdyMap<Int, Int>.new(hash_bad_at_first(_, _, 3), 1)
  keys = List.filled_by(key_count, n => n - 60_000)
  for key in keys { _ = map.put(key, -key) }
  for seed in 2..=3 {
    map.add_seed(u64(seed))
    map.change_seed()
    insist(map.load().buckets == key_count / 2, "a new seed keeps the number of buckets")
    insist(map.keys() == keys, "a new seed keeps the keys in their order")
    insist(keys.all(key => map.get(key) == -key), "a new seed keeps the values")
    insist(map.reseeding().failures == 1, "only the seed that left the flood counts as a failure")
  }

  insist(map.load().crowded < 60_000, "the flood is scattered")
}

fn main() {
  check_rules(hash_int, 0)
  check_rules(constant_hash, 3)
  check_flood(first_good_seed: 2, expected_reseeds: 1, expected_cause: none)
  check_flood(first_good_seed: 6, expected_reseeds: 3, expected_cause: :weak_hash)
  check_shrinking()
  check_changing_seed()
}
