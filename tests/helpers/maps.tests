// Makes and fills the maps that tests use.
import sturdymap { SturdyMap }
import ./hashes { Quality, flood_hash, hash_with }

// A map of the keys 0..count. It starts with the first seed, and has the others as spares.
pub fn filled_map(
  quality: Quality,
  seeds: [u64],
  count: Int,
  max_failed_reseeds: Size = 3,
) -> SturdyMap<Int, Int> {
  var map = SturdyMap<Int, Int>.new(hash_with(_, _, quality), seeds[0], max_failed_reseeds)
  for seed in seeds[1..] { map.add_seed(seed) }
  for key in 0..count { _ = map.put(key, -key) }
  map
}

// A map that starts with seed 1, and is given the keys 1 to `ordinary`, then -1 to `-colliding`.
pub fn flooded_map(
  ordinary: Int,
  colliding: Int,
  lasting: Int,
  spares: [u64] = [2, 3, 4, 5],
) -> SturdyMap<Int, Int> {
  var map = SturdyMap<Int, Int>.new(flood_hash(_, _, lasting), 1)
  for seed in spares { map.add_seed(seed) }
  for key in 1..=ordinary { _ = map.put(key, key) }
  for key in 1..=colliding { _ = map.put(-key, -key) }
  map
}

pub fn put_range(edit map: SturdyMap<Int, Int>, first: Int, last: Int) {
  for key in first..=last { expect map.put(key, -key) is none }
}

// Removes the last key first, so that the others keep their places.
pub fn remove_range(edit map: SturdyMap<Int, Int>, first: Int, last: Int) {
  for key in reverse first..last + 1 { expect map.remove(key) == -key }
}
