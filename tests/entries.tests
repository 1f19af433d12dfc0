import sturdymap { SturdyMap, hash_bytes, hash_int, hash_text }

test "a value can be stored, replaced, edited and removed" {
  var stock = SturdyMap<Text, Int>.new(hash_text, 1)
  expect stock.is_empty() and stock.get("tea") is none and stock.remove("tea") is none
  expect stock.put("tea", 1) is none
  expect stock.put("tea", 2) == 1
  if edit stock.get("tea") is some(count) { count += 10 }
  stock.get_or_insert("tea", 0) += 100
  stock.get_or_insert("", 5) += 1
  expect stock.keys() == ["tea", ""] and stock.values() == [112, 6]
  expect stock.remove("tea") == 112
  expect not stock.has("tea") and stock.has("") and not stock.is_empty()
}

unique type Ticket { number: Int }

test "a value needn't be copyable" {
  var tickets = SturdyMap<List<u8>, Ticket>.new(hash_bytes, 1)
  _ = tickets.put([1, 2], Ticket { number: 12 })
  expect tickets.remove([1, 2]) is some(ticket) and ticket.number == 12
}

test "the hashes of text and bytes depend on both the key and the seed" {
  expect Set.of([hash_text("a", 1), hash_text("b", 1), hash_text("b", 2)]).size == 3
  expect Set.of([hash_bytes([], 1), hash_bytes([0], 1), hash_bytes([0], 2)]).size == 3
}

test "no two Ints have the same hash" (a: Int, b: Int, seed: u64) {
  expect (hash_int(a, seed) == hash_int(b, seed)) == (a == b)
}

// This is README.md's function.
fn hash_id(id: Int, seed: u64) -> u64 { hash_bytes(u64.wrap(id).le_bytes(), seed) }

test "whole numbers can be hashed by SipHash" {
  expect hash_id(-2, 7) == hash_bytes([254, 255, 255, 255, 255, 255, 255, 255], 7)
  var map = SturdyMap<Int, Int>.new(hash_id, 1)
  for id in -100..100 { _ = map.put(id, -id) }
  for id in -100..100 { expect map.get(id) == -id }
}
