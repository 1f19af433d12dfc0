// Hash functions for tests, from good to hopeless.
import sturdymap { hash_int }

pub fn constant_hash(_key: Int, _seed: u64) -> u64 { 7 }

// Gives only three different hashes, whatever the seed.
pub fn coarse_hash(key: Int, _seed: u64) -> u64 { u64(key.floor_mod(3)) }

// Good under an odd seed, and constant under an even one.
pub fn fickle_hash(key: Int, seed: u64) -> u64 {
  if seed % 2 == 1 { hash_int(key, seed) } else { 7 }
}

pub type Quality = good | fickle | coarse | constant

pub fn hash_with(key: Int, seed: u64, quality: Quality) -> u64 {
  match quality {
    :good => hash_int(key, seed)
    :fickle => fickle_hash(key, seed)
    :coarse => coarse_hash(key, seed)
    :constant => constant_hash(key, seed)
  }
}

// Every negative key hashes to 0 under seed 1, and the first `lasting` of them do under any seed.
pub fn flood_hash(key: Int, seed: u64, lasting: Int) -> u64 {
  if key < 0 and (seed == 1 or key >= -lasting) { 0 } else { hash_int(key, seed) }
}

pub const all_of_them = Int.max_value()
