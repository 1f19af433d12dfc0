import sturdymap { SturdyMap }
import ./helpers/hashes { constant_hash }

type Order = rising | falling | zigzag | scattered

// A permutation of 0..1000.
fn nth_key(order: Order, n: Int) -> Int {
  match order {
    :rising => n
    :falling => 999 - n
    :zigzag => if n % 2 == 0 { n / 2 } else { 999 - n / 2 }
    :scattered => n * 617 % 1000
  }
}

// The tallest AVL trees of 1,000 and of 50 entries have 14 and 7 levels, and a lookup ends with one
// test for equality.
test "lookups are logarithmic when every key has the same hash" {
  order = each(Order.all)
  var map = SturdyMap<Int, Int>.new(constant_hash, 1)
  for n in 0..1000 { _ = map.put(nth_key(order, n), n) }
  for n in 0..1000 { expect map.get(nth_key(order, n)) == n }
  for key in -1..=1000 { expect map.comparisons(key) <= 15 }

  for n in 0..950 { expect map.remove(nth_key(order, n)) == n }
  for key in -1..=1000 { expect map.comparisons(key) <= 8 }
}

fn high_bits_only(key: Int, _seed: u64) -> u64 { u64(key) << 32 }

test "hashes that differ only in their high bits don't crowd" {
  var map = SturdyMap<Int, Int>.new(high_bits_only, 1)
  for key in 0..1000 { _ = map.put(key, key) }
  expect map.keys().sum(key => map.comparisons(key)) < 1020
}
