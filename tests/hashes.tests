// Hash functions for tests, from good to hopeless, and maps that use them.
import sturdymap { SturdyMap }

pub fn constant_hash(_key: Int, _seed: u64) -> u64 { 7 }

// Gives only three different hashes, whatever the seed.
pub fn coarse_hash(key: Int, _seed: u64) -> u64 { u64(key.floor_mod(3)) }

// Good under an odd seed, and constant under an even one.
pub fn fickle_hash(key: Int, seed: u64) -> u64 {
  if seed % 2 == 1 { sturdymap.hash_int(key, seed) } else { 7 }
}

pub type Quality = good | fickle | coarse | constant

pub fn hash_with(key: Int, seed: u64, quality: Quality) -> u64 {
  match quality {
    :good => sturdymap.hash_int(key, seed)
    :fickle => fickle_hash(key, seed)
    :coarse => coarse_hash(key, seed)
    :constant => constant_hash(key, seed)
  }
}

// A map of the keys 0..count. It starts with the first seed, and has the others as spares.
pub fn filled_map(
  quality: Quality,
  seeds: [u64],
  count: Int,
  max_failed_reseeds: Size = 3,
) -> SturdyMap<Int, Int> {
  var map = SturdyMap<Int, Int>.new(hash_with(_, _, quality), seeds[0], max_failed_reseeds)
  for seed in seeds[1..] { map.add_seed(seed) }
  for key in 0..count { _ = map.put(key, -key) }
  map
}

// Whether each reseed so far helped.
pub fn reseeds(map: SturdyMap<Int, Int>) -> List<Bool> {
  map.health().decisions.filter_map(decision => {
    if decision.outcome is :reseeded(_, helped, _) { some(helped) } else { none }
  })
}

pub fn history_lines(map: SturdyMap<Int, Int>) -> List<Text> {
  "{map.health()}".lines().filter(line => line.starts_with("- ")).map(line => "{line}")
}

pub fn last_line(map: SturdyMap<Int, Int>) -> Text {
  "{map.health().decisions.last() else panic("there has been no remedy")}"
}

// The entries at each shrink so far, and the buckets that it left.
pub fn shrinks(map: SturdyMap<Int, Int>) -> List<(Int, Int)> {
  map.health().decisions.filter_map(decision => {
    :shrank(after) = decision.outcome else return none
    some((Int(after.entries), Int(after.buckets)))
  })
}

pub fn put_range(edit map: SturdyMap<Int, Int>, first: Int, last: Int) {
  for key in first..=last { expect map.put(key, -key) is none }
}

// Removes the last key first, so that the others keep their places.
pub fn remove_range(edit map: SturdyMap<Int, Int>, first: Int, last: Int) {
  for key in reverse first..last + 1 { expect map.remove(key) == -key }
}
