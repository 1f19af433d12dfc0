// Times a service's traffic through three maps of a million keys, one of which is flooded.
//
// The times go to standard error, and the maps' answers to standard output. Pass a number to fix
// the seeds, so that two builds can be compared.
import io
import random { Rng }
import sturdymap { SturdyMap, hash_int, hash_text }

const key_count = 1_000_000
const flood_size = 100_000
const call_count = 5_000_000
const calls_per_report = 1_000_000

// The keys that aren't stored at first. Misses ask for them, and new keys are taken from them.
const unstored_count = 750_000

fn weak_hash(key: Text, seed: u64) -> u64 {
  var hash = seed
  for byte in key.bytes { hash = hash *% 31 +% u64(byte) }
  hash
}

fn random_text(edit rng: Rng, alphabet: Str, size: Int) -> Text {
  List.filled_by(size, _ => alphabet[rng.below(alphabet.size)]).into_text_lossy()
}

const letters = "abcdefghijklmnopqrstuvwxyz"
const folders: List<Text> = ["/api/v1/users", "/api/v2/orders", "/static/img", "/blog"]

// A user name, a session id or a URL path, of 8 to 40 bytes. The number makes it unique.
fn text_key(edit rng: Rng, number: Int) -> Text {
  match rng.below(3) {
    0 => "{random_text(edit rng, letters, rng.between(1, 12))}{number.zero_pad(7)}"
    1 => "{random_text(edit rng, "0123456789abcdef", 26)}{number.hex(6)}"
    else => {
      folder = folders[rng.below(folders.size)]
      "{folder}/{number}/{random_text(edit rng, letters, rng.between(1, 17))}"
    }
  }
}

// "Aa" and "BB" add the same to `weak_hash`, so any 18 of them in a row collide under every seed.
fn colliding_key(number: Int) -> Text {
  List.filled_by(18, bit => if ((number >> bit) & 1) == 0 { "Aa" } else { "BB" }).join("")
}

fn text_keys(edit rng: Rng, colliding: Int) -> List<Text> {
  var flood = List.filled_by(colliding, number => number)
  rng.shuffle(edit flood)
  List.filled_by(key_count + colliding + unstored_count, number => {
    if flood.get(number - key_count) is some(bits) { return colliding_key(bits) }
    text_key(edit rng, number)
  })
}

fn ids(edit rng: Rng) -> List<Int> {
  List.filled_by(key_count + unstored_count, number => {
    if number % 2 == 0 { number / 2 } else { Int.wrap(rng.next()) }
  })
}

type Action = hit | miss | count | remove | add

table action_at(percentile: Int) -> Action {
  0..=59  => :hit
  60..=74 => :miss
  75..=89 => :count
  90..=94 => :remove
  else    => :add
}

// A key is given by its index in the list of keys.
data Call { action: Action, key: u32 }

// The traffic is drawn beforehand, so that only the map is timed.
data Plan { calls: List<Call>, keys_left: List<u32> }

fn plan_traffic(edit rng: Rng, stored_count: Int) -> Plan {
  var stored = List.filled_by(stored_count, at => u32(at))
  var unstored = List.filled_by(unstored_count, at => u32(stored_count + at))
  calls = List.filled_by(call_count, _ => {
    action = action_at(rng.below(100))
    key = match action {
      :hit | :count => stored[rng.below(stored.size)]
      :miss => unstored[rng.below(unstored.size)]
      :remove => stored.swap_remove(rng.below(stored.size))
      :add => unstored.swap_remove(rng.below(unstored.size))
    }

    if action is :add { stored.push(key) }
    Call { action, key }
  })

  rng.shuffle(edit stored)
  Plan { calls, keys_left: stored }
}

// Returns the time that the map took.
fn serve<K: Key + Ordered + Owned + Copy>(
  name: Str,
  keys: [K],
  take hash: fn(K, u64) -> u64,
  edit rng: Rng,
) -> Duration {
  stored_count = keys.size - unstored_count
  plan = plan_traffic(edit rng, stored_count)

  start = Clock.monotonic()
  var map = SturdyMap<K, Int>.new(hash, rng.next())
  for _ in 0..4 { map.add_seed(rng.next()) }
  for at, key in keys[..stored_count] { _ = map.put(key, at) }
  filled = Clock.monotonic()

  var total = 0
  for calls in plan.calls.chunks(calls_per_report) {
    for call in calls {
      key = keys[call.key]
      match call.action {
        :hit => total += map.get(key) else panic("a key was lost")
        :miss => if map.has(key) { panic("a key was made up") }
        :count => map.get_or_insert(key, 0) += 1
        :remove => total += map.remove(key) else panic("a key was lost")
        :add => if map.put(key, 1) is not none { panic("a key was made up") }
      }
    }

    Console.print("{map.health()}")
  }

  served = Clock.monotonic()
  for key in plan.keys_left { total += map.remove(keys[key]) else panic("a key was lost") }
  emptied = Clock.monotonic()

  Console.print("{name}: the values came to {total}, and {map.size()} keys are left")
  times = [filled - start, served - filled, emptied - served, emptied - start]
  io.print_error("{name.pad_end(24)}{times.map(time => "{time.ms()}".pad_start(8)).join("")}")
  emptied - start
}

fn main() {
  var rng = random.new(Env.args().first()?.to_int() else Random.below(Int.max_value()))
  io.print_error("ms                          fill   calls   empty     all")
  var total = serve("Text, hash_text", text_keys(edit rng, 0), hash_text, edit rng)
  total += serve("Int, hash_int", ids(edit rng), hash_int, edit rng)
  total += serve("Text, weak and flooded", text_keys(edit rng, flood_size), weak_hash, edit rng)
  io.print_error("{total.ms()} ms in all")
}
