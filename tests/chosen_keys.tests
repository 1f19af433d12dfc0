// A stranger who has read this package's source chooses the keys, but doesn't know the seeds. No
// two of these keys have the same hash.
import random
import splitmix
import sturdymap { SturdyMap, hash_int }
import ./hashes { reseeds }

// Each four in a row differ only in their top two bits once splitmix has taken its first step.
fn aimed_at_splitmix(n: Int) -> Int {
  top = u64(n % 4) << 62
  Int.wrap((u64(n / 4) << 4) ^ top ^ (top >> 30) ^ (top >> 60))
}

test "a stranger can't use up the reseeds of a small map of Ints" {
  var rng = random.new(u64(each(0..3)))
  var map = SturdyMap<Int, Int>.new(hash_int, rng.next())
  for n in 0..50_000 {
    if map.reseeding().spare_seeds == 0 { map.add_seed(rng.next()) }
    if n >= 32 { _ = map.remove(aimed_at_splitmix(n - 32)) }
    _ = map.put(aimed_at_splitmix(n), n)
  }

  expect map.reseeding().failures == 0
  expect reseeds(map).is_empty()
}

fn salted_hash(key: Int, seed: u64) -> u64 { splitmix.mix(seed) ^ u64.wrap(key) }

test "a hash function that mixes the seed itself doesn't let a stranger choose the bucket" {
  var rng = random.new(u64(each(0..3)))
  var map = SturdyMap<Int, Int>.new(salted_hash, rng.next())
  for _ in 0..4 { map.add_seed(rng.next()) }
  for key in 0..30_000 {
    if splitmix.mix(u64(key)) % 128 == 0 { _ = map.put(key, key) }
  }

  expect map.size() > 200
  expect reseeds(map) == []
  expect map.health().diagnosis is none or map.health().diagnosis == :chance
}
