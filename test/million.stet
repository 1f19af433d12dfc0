// Checks the rules on a million keys, which is more than the ordinary tests have time for.
import sturdymap { SturdyMap, hash_int }

const key_count = 1 << 20

fn constant_hash(_key: Int, _seed: u64) -> u64 { 0 }

fn insist(holds: Bool, rule: Str) {
  if not holds { panic("expected that {rule}") }
}

fn check_rules(take hash: fn(Int, u64) -> u64, expected_reseeds: Int) {
  var map = SturdyMap<Int, Int>.new(hash, 0)
  for seed in 1..=5 { map.add_seed(u64(seed)) }
  for key in 0..key_count { _ = map.put(key, -key) }

  insist(map.load().buckets == key_count / 2, "the table grew only when it was full")
  insist(map.reseeding().spare_seeds == 5 - expected_reseeds, "no seed was wasted")
  insist(map.health().trees > 0, "a table this large has a crowded bucket, whatever the hash")

  // The tallest AVL tree of this size has 28 levels.
  for key in 0..=key_count {
    insist(map.comparisons(key) <= 29, "a lookup is logarithmic")
  }

  for key in 0..key_count { insist(map.remove(key) == -key, "no entry was lost") }
  insist(map.is_empty() and map.health().trees == 0, "nothing is left")
}

fn main() {
  check_rules(hash_int, 0)
  check_rules(constant_hash, 3)
}
