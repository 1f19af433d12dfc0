// The caller's hash function, and the seed that it's being used with.

import splitmix
import ./storage/bucket { Hash }

// An arbitrary number. Without it, a caller's function that used `splitmix.mix(seed)` could cancel
// the map's seed.
const own_salt: u64 = 0xc2b6_5f1d_8e47_a939

pub type Hasher<K: Owned> { function: fn(K, u64) -> u64, pub readonly seed: u64, mixed_seed: u64 }
  claim @mixed_seed == mix_seed(@seed)

pub fn Hasher.new(take function: fn(K, u64) -> u64, seed: u64) -> Hasher<K> {
  Hasher { function, seed, mixed_seed: mix_seed(seed) }
}

pub fn Hasher.reseed(edit self, seed: u64) {
  @seed = seed
  @mixed_seed = mix_seed(seed)
}

// Mixing spreads hashes that differ in only a few bits. The seed goes in as well, so that a new one
// moves the keys even if the caller's function ignores it. It takes two rounds, since some
// differences between hashes leave the low bits of one round alike, whatever the seed.
pub inline fn Hasher.hash(self, key: K) -> Hash {
  once = splitmix.mix(@function(key, @seed) ^ @mixed_seed)
  Hash.of(splitmix.mix(once ^ @mixed_seed))
}

fn mix_seed(seed: u64) -> u64 { splitmix.mix(seed ^ own_salt) }
