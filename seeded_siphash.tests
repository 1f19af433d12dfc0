import random
import siphash

fn plain_hash(bytes: [u8], seed: u64) -> u64 {
  var key = [u8(0); 16]
  key[..8].copy_from(seed.le_bytes())
  key[8..].copy_from(splitmix.mix(seed).le_bytes())
  siphash.siphash13(key, 0, bytes)
}

test "it's std's SipHash-1-3" (bytes: List<u8>, seed: u64) {
  expect hash(bytes, seed) == plain_hash(bytes, seed)
}

// The last word holds the size's low byte, so these go past 256.
test "it's std's SipHash-1-3 at every size" {
  var rng = random.new(1)
  for size in 0..600 {
    (bytes, seed) = (rng.bytes(size), rng.next())
    expect hash(bytes, seed) == plain_hash(bytes, seed)
  }
}
