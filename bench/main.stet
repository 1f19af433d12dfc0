// Times a million keys in a SturdyMap, with hashes from good to hopeless, beside the built-in Map.
import splitmix
import sturdymap { SturdyMap, hash_int, hash_text }

const key_count = 1_000_000

fn constant_hash(_key: Int, _seed: u64) -> u64 { 0 }

// Returns the nanoseconds for each key. `works` says whether the map gave the right answer.
fn time_each<K>(keys: [K], works: fn(K) -> Bool) -> Int {
  start = Clock.monotonic()
  for key in keys {
    if not works(key) { panic("the map gave a wrong answer") }
  }

  (Clock.monotonic() - start).micros() * 1000 / keys.size
}

fn print_row(name: Str, times: [Int]) {
  Console.print(name.pad_end(28) + times.map(time => "{time}".pad_start(8)).join(""))
}

// The keys to store, the same ones in another order, and as many that are never stored.
data Workload<K> { stored: List<K>, shuffled: List<K>, absent: List<K> }

fn workload<K: Copy + Owned>(to_key: fn(u64) -> K) -> Workload<K> {
  stored = List.filled_by(key_count, n => to_key(splitmix.mix(u64(n))))
  absent = List.filled_by(key_count, n => to_key(splitmix.mix(u64(key_count + n))))
  shuffled = List.filled_by(key_count, n => copy stored[n * 618_031 % key_count])
  Workload { stored, shuffled, absent }
}

fn time_sturdy<K: Key + Ordered + Owned + Copy>(
  name: Str,
  keys: Workload<K>,
  take hash: fn(K, u64) -> u64,
) {
  var map = SturdyMap<K, Int>.new(hash, 1)
  print_row(name, [
    time_each(keys.stored, key => map.put(key, 1) is none),
    time_each(keys.shuffled, key => map.get(key) == 1),
    time_each(keys.absent, key => map.get(key) is none),
    time_each(keys.shuffled, key => map.remove(key) == 1),
  ])
}

fn time_built_in<K: Key + Owned + Copy>(name: Str, keys: Workload<K>) {
  var map = Map<K, Int>()
  print_row(name, [
    time_each(keys.stored, key => map.put(key, 1) is none),
    time_each(keys.shuffled, key => map.get(key) == 1),
    time_each(keys.absent, key => map.get(key) is none),
    time_each(keys.shuffled, key => map.swap_remove(key) == 1),
  ])
}

fn main() {
  Console.print("ns for each key                  put     hit    miss  remove")
  numbers = workload(bits => Int.wrap(bits))
  time_built_in("Int, built-in Map", numbers)
  time_sturdy("Int, hash_int", numbers, hash_int)
  time_sturdy("Int, one hash for all", numbers, constant_hash)

  names = workload(bits => "user-{bits}")
  time_built_in("Text, built-in Map", names)
  time_sturdy("Text, hash_text", names, hash_text)
}
