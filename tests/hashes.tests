// Hash functions for tests, from good to hopeless.
import sturdymap

pub fn constant_hash(_key: Int, _seed: u64) -> u64 { 7 }

// Gives only three different hashes, whatever the seed.
pub fn coarse_hash(key: Int, _seed: u64) -> u64 { u64(key.floor_mod(3)) }

// Good under an odd seed, and constant under an even one.
pub fn fickle_hash(key: Int, seed: u64) -> u64 {
  if seed % 2 == 1 { sturdymap.hash_int(key, seed) } else { 7 }
}

pub type Quality = good | fickle | coarse | constant

pub fn hash_with(key: Int, seed: u64, quality: Quality) -> u64 {
  match quality {
    :good => sturdymap.hash_int(key, seed)
    :fickle => fickle_hash(key, seed)
    :coarse => coarse_hash(key, seed)
    :constant => constant_hash(key, seed)
  }
}
