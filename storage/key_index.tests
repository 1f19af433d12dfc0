import random
import splitmix
import ./plain_index { PlainIndex }

fn hash_to(bucket: Int) -> Hash { Hash { low: u32(bucket), tag: 0 } }

fn index_of(count: Int, hash: fn(Int) -> Hash) -> KeyIndex<Int> {
  var index = KeyIndex<Int>.new()
  for key in 0..count { index.push(key, hash(key)) }
  index
}

fn expect_finds_all(index: KeyIndex<Int>, hash: fn(Int) -> Hash) {
  for position, key in index.keys {
    expect index.search(key, hash(key)).position == u32(position)
  }
}

test "the last key takes a removed key's position" {
  homes = each(1, 2, 4)
  removed = each(0..18)
  var index = index_of(18, key => hash_to(key % homes))
  expect index.swap_remove(removed, hash_to(removed % homes)) == u32(removed)
  expect index.swap_remove(removed, hash_to(removed % homes)) is none
  expect index.keys == List.filled_by(17, key => if key == removed { 17 } else { key })
  expect_finds_all(index, key => hash_to(key % homes))
}

test "the count of crowded entries follows a bucket into a tree and out again" {
  var index = index_of(8, _ => hash_to(0))
  expect index.crowded == 0
  index.push(8, hash_to(0))
  expect index.crowded == 9
  index.push(9, hash_to(1))
  expect index.crowded == 9
  _ = index.swap_remove(3, hash_to(0))
  expect index.crowded == 0
}

test "growing splits crowded buckets" {
  var index = index_of(40, key => hash_to(key))
  expect index.crowded == 40
  index.resize(8)
  expect index.bucket_count() == 8 and index.crowded == 0
  expect_finds_all(index, key => hash_to(key))
}

test "rehashing spreads keys over the same number of buckets" {
  var index = index_of(20, _ => hash_to(0))
  index.rehash(key => hash_to(key))
  expect index.bucket_count() == 4 and index.crowded == 0
  expect_finds_all(index, key => hash_to(key))
}

test "the count of flooded buckets follows additions, removals and rebuilds" {
  var index = index_of(129, key => hash_to(key % 2))
  expect index.flooded_buckets == 1 and index.largest_bucket() == 65
  index.push(129, hash_to(5))
  expect index.flooded_buckets == 2
  _ = index.swap_remove(0, hash_to(0))
  expect index.flooded_buckets == 1
  index.resize(8)
  expect index.flooded_buckets == 0 and index.largest_bucket() == 64
  index.rehash(_ => hash_to(0))
  expect index.flooded_buckets == 1 and index.largest_bucket() == 129
}

fn expect_same(index: KeyIndex<Int>, plain: PlainIndex, key_count: Int, hash: fn(Int) -> Hash) {
  expect index.keys == plain.keys and index.bucket_count() == plain.buckets.size
  expect index.crowded == plain.buckets.sum(each => each.crowded())
  expect index.flooded_buckets == plain.buckets.count(each => each.size() > 64)
  expect index.tree_count() == plain.buckets.count(each => each.size() > 8)
  expect index.largest_bucket() == plain.buckets.map(each => each.size()).max()
  expect index.max_comparisons() == plain.buckets.map(each => each.max_comparisons()).max()
  for key in 0..key_count {
    (found, expected) = (index.search(key, hash(key)), plain.search(key, hash(key)))
    expect found.position == expected.position and found.comparisons == expected.comparisons
    expect index.bucket_size(hash(key)) == plain.buckets[plain.home(hash(key))].size()
  }
}

// Leads to at most `homes` buckets, and has so few tags that the order within a bucket shows.
fn poor_hash(key: Int, seed: u64, homes: u64) -> Hash {
  bits = splitmix.mix(u64(key) ^ splitmix.mix(seed))
  Hash { low: u32(bits % homes), tag: u8(bits >> 62) }
}

type Homes = u64 where 1 <= it <= 40

// A run touches that many keys, which are drawn at random.
type Run = Int where 1 <= it <= 60
type Step = push(Run) | remove(Run) | grow | shrink | rehash

test "it gives the plain index's answers" (homes: Homes, first_seed: u8, steps: List<Step>) {
  key_count = 100
  var index = KeyIndex<Int>.new(), plain = PlainIndex.new()
  var seed = u64(first_seed), rng = random.new(first_seed)
  for step in steps {
    match step {
      :push(run) => for _ in 0..run {
        key = rng.below(key_count)
        if plain.keys.has(key) { continue }
        index.push(key, poor_hash(key, seed, homes))
        plain.push(key, poor_hash(key, seed, homes))
      }
      :remove(run) => for _ in 0..run {
        key = rng.below(key_count)
        hash = poor_hash(key, seed, homes)
        expect index.swap_remove(key, hash) == plain.swap_remove(key, hash)
      }
      :grow => if plain.buckets.size < 64 {
        index.resize(plain.buckets.size * 2)
        plain.rebuild(plain.buckets.size * 2)
      }
      :shrink => {
        buckets = max(plain.buckets.size / 4, 4)
        index.resize(buckets)
        plain.rebuild(buckets)
      }
      :rehash => {
        seed += 1
        plain.hashes = plain.keys.map(key => poor_hash(key, seed, homes))
        index.rehash(key => poor_hash(key, seed, homes))
        plain.rebuild(plain.buckets.size)
      }
    }

    expect_same(index, plain, key_count, key => poor_hash(key, seed, homes))
  }
}

fn good_hash(key: Int) -> Hash { Hash.of(splitmix.mix(u64(key))) }

test "a full table gives the plain answers as keys come and go, and few buckets stay spilled" {
  // About half of the keys are there at any time, which is two for each bucket.
  key_count = 4096
  var index = KeyIndex<Int>.new(), plain = PlainIndex.new(), rng = random.new(1)
  index.resize(1024)
  plain.rebuild(1024)
  for _ in 0..20 {
    for _ in 0..5000 {
      key = rng.below(key_count)
      removed = plain.swap_remove(key, good_hash(key))
      expect index.swap_remove(key, good_hash(key)) == removed
      if removed is none {
        index.push(key, good_hash(key))
        plain.push(key, good_hash(key))
      }
    }

    expect_same(index, plain, key_count, good_hash)
    expect 0 < index.spills.size < 64
  }

  for key in plain.keys { _ = index.swap_remove(key, good_hash(key)) }
  expect index.keys.is_empty() and index.spills.is_empty()
}
