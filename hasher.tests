// No choice of keys may beat chance, unless their hashes are the same or the seed is known. Any
// crowd is made of pairs, so these count the seeds under which two keys share one of 16 buckets.
import random

// What a caller's function might make of its seed, and how it might put that into a key.
type Salt = unused | plain | mixed | mixed_twice | next | rotated | inverted
type Join = xor | add | subtract

fn salted_hash(key: u64, seed: u64, salt: Salt, join: Join) -> u64 {
  bits = match salt {
    :unused => 0
    :plain => seed
    :mixed => splitmix.mix(seed)
    :mixed_twice => splitmix.mix(splitmix.mix(seed))
    :next => splitmix.mix(seed +% splitmix.increment)
    :rotated => seed.rotate_left(32)
    :inverted => ~seed
  }

  match join {
    :xor => key ^ bits
    :add => key +% bits
    :subtract => key -% bits
  }
}

fn hashers(count: Size, salt: Salt, join: Join) -> List<Hasher<u64>> {
  var rng = random.new(1)
  List.filled_by(count, _ => Hasher.new(salted_hash(_, _, salt, join), rng.next()))
}

fn times_together(hashers: [Hasher<u64>], a: u64, b: u64) -> Int {
  hashers.count(hasher => hasher.hash(a).low % 16 == hasher.hash(b).low % 16)
}

// Chance gives 8 of 128 on average, and more than 32 about once in 10^12.
test "hashes that differ in any one, two or three bits share a bucket only by chance" {
  all = hashers(128, :unused, :xor)
  high = each(0..64)
  for middle in 0..=high {
    for low in 0..=middle {
      difference = (u64(1) << high) | (u64(1) << middle) | (u64(1) << low)
      expect times_together(all, 0, difference) <= 32
    }
  }
}

// Chance gives 64 of 1,024 on average, and is outside this range about once in 10^12.
test "two keys share a bucket only by chance, however the caller's function uses the seed" (
  key: u64,
  difference: u64,
  salt: Salt,
  join: Join,
) {
  all = hashers(1024, salt, join)
  together = times_together(all, key, key ^ difference)
  expect if difference == 0 { together == 1024 } else { 16 <= together <= 128 }
}
