// The caller's hash function, and the seed that it's being used with.

import splitmix
import ./storage/bucket { Hash }

pub type Hasher<K: Owned> { function: fn(K, u64) -> u64, pub readonly seed: u64, mixed_seed: u64 }
  claim @mixed_seed == splitmix.mix(@seed)

pub fn Hasher.new(take function: fn(K, u64) -> u64, seed: u64) -> Hasher<K> {
  Hasher { function, seed, mixed_seed: splitmix.mix(seed) }
}

pub fn Hasher.reseed(edit self, seed: u64) {
  @seed = seed
  @mixed_seed = splitmix.mix(seed)
}

// Mixing spreads hashes that differ in only a few bits. The seed goes in as well, so that a new one
// moves the keys even if the caller's function ignores it.
pub inline fn Hasher.hash(self, key: K) -> Hash {
  Hash.of(splitmix.mix(@function(key, @seed) ^ @mixed_seed))
}
