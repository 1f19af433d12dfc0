// A stranger who has read this package's source chooses the keys, but doesn't know the seeds. No
// two of these keys have the same hash.
import random
import splitmix
import sturdymap { SturdyMap, hash_int }
import ./helpers/reports { reseeds }

// Each four in a row differ only in their top two bits once splitmix has taken its first step.
fn aimed_at_splitmix(n: Int) -> Int {
  top = u64(n % 4) << 62
  Int.wrap((u64(n / 4) << 4) ^ top ^ (top >> 30) ^ (top >> 60))
}

// The number that splitmix.mix turns into this one.
fn unmix(mixed: Int) -> Int {
  var bits = u64.wrap(mixed)
  bits = (bits ^ (bits >> 31) ^ (bits >> 62)) *% 0x3196_42b2_d24d_8ec3
  bits = (bits ^ (bits >> 27) ^ (bits >> 54)) *% 0x96de_1b17_3f11_9089
  Int.wrap(bits ^ (bits >> 30) ^ (bits >> 60))
}

test "unmix undoes splitmix" (n: Int) { expect splitmix.mix(u64.wrap(unmix(n))) == u64.wrap(n) }

fn salted_hash(key: Int, seed: u64) -> u64 { splitmix.mix(seed) ^ u64.wrap(key) }

// A map that has held the latest 32 of many keys, and has always had a spare seed.
fn churned_map(
  take hash: fn(Int, u64) -> u64,
  nth_key: fn(Int) -> Int,
  trial: Int,
) -> SturdyMap<Int, Int> {
  var rng = random.new(u64(trial))
  var map = SturdyMap<Int, Int>.new(hash, rng.next())
  for n in 0..50_000 {
    if map.reseeding().spare_seeds == 0 { map.add_seed(rng.next()) }
    if n >= 32 { _ = map.remove(nth_key(n - 32)) }
    _ = map.put(nth_key(n), n)
  }

  map
}

test "a stranger can't use up the reseeds of a small map of Ints" {
  map = churned_map(hash_int, aimed_at_splitmix, trial: each(0..3))
  expect map.reseeding().failures == 0
  expect reseeds(map).is_empty()
}

test "a hash function that mixes the seed itself doesn't leave the second round open to attack" {
  map = churned_map(salted_hash, n => unmix(aimed_at_splitmix(n)), trial: each(0..3))
  expect reseeds(map) == []
}

test "a hash function that mixes the seed itself doesn't let a stranger choose the bucket" {
  var rng = random.new(u64(each(0..3)))
  var map = SturdyMap<Int, Int>.new(salted_hash, rng.next())
  for _ in 0..4 { map.add_seed(rng.next()) }
  for key in 0..30_000 {
    if splitmix.mix(u64(key)) % 128 == 0 { _ = map.put(key, key) }
  }

  expect map.size() > 200
  expect reseeds(map) == []
  expect map.health().diagnosis is none or map.health().diagnosis == :chance
}
