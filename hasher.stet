// The caller's hash function, and the seed that it's being used with.

import splitmix

pub data Hasher<K: Owned> { function: fn(K, u64) -> u64, seed: u64 }

// Mixing spreads hashes that differ in only a few bits. The seed goes in as well, so that a new one
// moves the keys even if the caller's function ignores it.
pub fn Hasher.hash(self, key: K) -> u64 {
  splitmix.mix(@function(key, @seed) ^ splitmix.mix(@seed))
}
