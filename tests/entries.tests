import sturdymap { SturdyMap, hash_bytes, hash_int, hash_text }
import ./helpers/maps { empty_map }

test "a value can be stored, replaced, edited and removed" {
  var stock = SturdyMap<Text, Int>.new(hash_text, 1)
  expect stock.is_empty() and stock.get("tea") is none and stock.remove("tea") is none
  expect stock.put("tea", 1) is none
  expect stock.put("tea", 2) == 1
  if edit stock.get("tea") is some(count) { count += 10 }
  stock.get_or_insert("tea", 0) += 100
  stock.get_or_insert("", 5) += 1
  expect stock.keys() == ["tea", ""] and stock.values() == [112, 6]
  expect stock.remove("tea") == 112
  expect not stock.has("tea") and stock.has("") and not stock.is_empty()
}

unique type Ticket { number: Int }

test "a value needn't be copyable" {
  var tickets = SturdyMap<List<u8>, Ticket>.new(hash_bytes, 1)
  _ = tickets.put([1, 2], Ticket { number: 12 })
  expect tickets.remove([1, 2]) is some(ticket) and ticket.number == 12
}

test "the hashes of text and bytes depend on both the key and the seed" {
  expect Set.of([hash_text("a", 1), hash_text("b", 1), hash_text("b", 2)]).size == 3
  expect Set.of([hash_bytes([], 1), hash_bytes([0], 1), hash_bytes([0], 2)]).size == 3
}

test "no two Ints have the same hash" (a: Int, b: Int, seed: u64) {
  expect (hash_int(a, seed) == hash_int(b, seed)) == (a == b)
}

// This is README.md's function.
fn hash_id(id: Int, seed: u64) -> u64 { hash_bytes(u64.wrap(id).le_bytes(), seed) }

test "whole numbers can be hashed by SipHash" {
  expect hash_id(-2, 7) == hash_bytes([254, 255, 255, 255, 255, 255, 255, 255], 7)
  var map = SturdyMap<Int, Int>.new(hash_id, 1)
  for id in -100..100 { _ = map.put(id, -id) }
  for id in -100..100 { expect map.get(id) == -id }
}

// These are README.md's key and its hash.
data Session { user: Text, number: u64 }
Session is Ordered

fn hash_session(session: Session, seed: u64) -> u64 {
  hash_text(session.user, seed) ^ session.number
}

fn always_zero(_session: Session, _seed: u64) -> u64 { 0 }

// Returns the load and the number of trees, once the map has given the right answers.
fn store_sessions(take hash: fn(Session, u64) -> u64) -> (Text, Int) {
  var map = SturdyMap<Session, Int>.new(hash, 1)
  for n in 1..=50 { _ = map.put(Session { user: "ann", number: u64(n) }, n) }
  for n in 1..=50 { _ = map.put(Session { user: "bo", number: u64(n) }, -n) }
  expect map.get(Session { user: "ann", number: 7 }) == 7
  expect map.get(Session { user: "bo", number: 7 }) == -7
  expect map.get(Session { user: "ann", number: 51 }) is none
  ("{map.load()}", map.health().trees)
}

test "a record can be a key, whatever its hash" {
  expect store_sessions(hash_session) == ("100 entries in 64 buckets, 0 crowded", 0)
  expect store_sessions(always_zero) == ("100 entries in 64 buckets, 100 crowded", 1)
}

test "the extreme Ints go into a tree and come out again" {
  var map = empty_map(:constant)
  keys = [Int.max_value(), Int.min_value(), -4, -3, -2, -1, 0, 1, 2, 3, 4]
  for key in keys { _ = map.put(key, key) }
  expect keys.all(key => map.get(key) == key)
  expect map.load().crowded == 11 and map.health().trees == 1

  for key in [Int.min_value(), 0] { expect map.remove(key) == key }
  expect map.load().crowded == 9
  expect map.remove(4) == 4
  expect map.load().crowded == 0 and map.health().trees == 0
  expect map.keys() == [Int.max_value(), 2, -4, -3, -2, -1, 3, 1]
}

test "a copy shares no entries or seeds with the original" {
  var original = empty_map(:good, spares: [2, 3])
  for key in 1..=100 { _ = original.put(key, key) }
  before = original.health()

  var copied = copy original
  expect copied.put(1, 0) == 1 and copied.remove(2) == 2
  copied.change_seed()
  copied.discard_spare_seeds()
  copied.add_seed(4)
  expect copied.size() == 99 and copied.reseeding().spare_seeds == 1

  expect original.health() == before and original.get(1) == 1 and original.get(2) == 2
  original.add_seed(4)
  expect original.reseeding().spare_seeds == 3
}
