// Counts the same visitors under three hash functions, and prints what each map made of them.
import sturdymap { SturdyMap, hash_text }

// Under seed 0, every name has the same hash. Any other seed is likely to be fine.
fn multiplying_hash(name: Text, seed: u64) -> u64 {
  var hash: u64 = 0
  for byte in name.bytes { hash = (hash +% u64(byte)) *% seed }
  hash
}

// No seed can rescue this one.
fn length_hash(name: Text, _seed: u64) -> u64 { u64(name.size) }

fn fresh_seed() -> u64 { u64(Random.below(Int.max_value())) }

fn count_visits(title: Str, take hash: fn(Text, u64) -> u64, seed: u64) {
  var visits = SturdyMap<Text, Int>.new(hash, seed)
  for _ in 0..4 { visits.add_seed(fresh_seed()) }
  for visit in 0..300 { visits.get_or_insert("visitor-{visit % 60}", 0) += 1 }

  count = visits.get("visitor-7") else panic("visitor-7 was counted above")
  Console.print("{title}: visitor-7 came {count} times\n{visits.health()}")

  _ = visits.remove("visitor-7")
  Console.print("Without visitor-7, there are {visits.size()} visitors\n")
}

fn main() {
  count_visits("A good hash", hash_text, fresh_seed())
  count_visits("An unlucky seed", multiplying_hash, 0)
  count_visits("A weak hash", length_hash, fresh_seed())
}
