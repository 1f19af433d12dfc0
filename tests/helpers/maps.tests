// Makes and fills the maps that tests use.
import sturdymap { SturdyMap }
import ./hashes { Quality, flood_hash, hash_with }

pub fn empty_map(
  quality: Quality,
  seed: u64 = 1,
  spares: [u64] = [],
  max_failed_reseeds: Size = 3,
) -> SturdyMap<Int, Int> {
  var map = SturdyMap<Int, Int>.new(hash_with(_, _, quality), seed, max_failed_reseeds)
  for spare in spares { map.add_seed(spare) }
  map
}

// Adds the keys from `first` to `last`, with both included. Each value is its key's negative.
pub fn put_range(edit map: SturdyMap<Int, Int>, first: Int, last: Int) {
  for key in first..=last { expect map.put(key, -key) is none }
}

// Undoes `put_range`. It removes the last key first, so that the others keep their places.
pub fn remove_range(edit map: SturdyMap<Int, Int>, first: Int, last: Int) {
  for key in reverse first..last + 1 { expect map.remove(key) == -key }
}

// A map that starts with seed 1, and is given the keys 1 to `ordinary`, then -1 to `-colliding`.
pub fn flooded_map(
  ordinary: Int,
  colliding: Int,
  lasting: Int,
  spares: [u64] = [2, 3, 4, 5],
) -> SturdyMap<Int, Int> {
  var map = SturdyMap<Int, Int>.new(flood_hash(_, _, lasting), 1)
  for seed in spares { map.add_seed(seed) }
  for key in 1..=ordinary { _ = map.put(key, key) }
  for key in 1..=colliding { _ = map.put(-key, -key) }
  map
}
