// A dense list of distinct keys, and a table of buckets that finds each key's position in it.
//
// The buckets hold only positions, so growing or rehashing builds new buckets and never moves a
// key. This module decides nothing: its caller supplies the hashes, and says when to grow.

import ./bucket { Bucket }
import ./tree { Position, Search }

// This and every later count of buckets is a power of two, so that a mask chooses a bucket.
pub const first_bucket_count = 4

pub type KeyIndex<K: Key + Ordered + Owned> {
  pub readonly keys: List<K>,
  pub readonly hashes: List<u64>,
  pub readonly buckets: List<Bucket>,
  // The number of entries that are in crowded buckets.
  pub readonly crowded: Size,
}

pub fn KeyIndex.new() -> KeyIndex<K> {
  KeyIndex { keys: [], hashes: [], buckets: empty_buckets(first_bucket_count), crowded: 0 }
}

pub fn KeyIndex.search(self, key: K, hash: u64) -> Search {
  @buckets[@home(hash)].search(@keys, key, hash)
}

// The number of entries in the bucket that a hash leads to.
pub fn KeyIndex.bucket_size(self, hash: u64) -> Size { @buckets[@home(hash)].size() }

// An upper bound on the comparisons of any search.
pub fn KeyIndex.max_comparisons(self) -> Int {
  var most = 0
  for bucket in @buckets { most = max(most, bucket.max_comparisons()) }
  most
}

// Adds a key that isn't here yet, at the end of the list.
pub fn KeyIndex.push(edit self, take key: K, hash: u64) {
  position = Position.of(@keys.size) else panic("a map can't hold more than 2^32 entries")
  @keys.push(key)
  @hashes.push(hash)
  @link(position)
}

// Removes a key and returns its position, which the last key then takes.
pub fn KeyIndex.swap_remove(edit self, key: K, hash: u64) -> Position? {
  search = @search(key, hash)
  position = try search.position
  @unlink(@home(hash), search.rank)

  last = @keys.size - 1
  if position != last {
    rank = @search(@keys[last], @hashes[last]).rank
    @buckets[@home(@hashes[last])].set(rank, position)
  }

  _ = @keys.swap_remove(position)
  _ = @hashes.swap_remove(position)
  position
}

pub fn KeyIndex.grow(edit self) { @rebuild(@buckets.size * 2) }

// Gives each key a new hash, and keeps the number of buckets.
pub fn KeyIndex.rehash(edit self, take hashes: List<u64>) {
  require hashes.size == @keys.size

  @hashes = hashes
  @rebuild(@buckets.size)
}

fn KeyIndex.rebuild(edit self, bucket_count: Size) {
  @buckets = empty_buckets(bucket_count)
  @crowded = 0
  for position in 0..@keys.size { @link(Position(position)) }
}

fn KeyIndex.link(edit self, position: Position) {
  hash = @hashes[position]
  edit bucket = @buckets[@home(hash)]
  was_crowded = bucket.crowded()
  bucket.add(@keys, position, hash)
  @crowded += bucket.crowded() - was_crowded
}

fn KeyIndex.unlink(edit self, home: Size, rank: Size) {
  edit bucket = @buckets[home]
  was_crowded = bucket.crowded()
  bucket.remove(@hashes, rank)
  @crowded -= was_crowded - bucket.crowded()
}

fn KeyIndex.home(self, hash: u64) -> Size { Int(hash & u64(@buckets.size - 1)) }

fn empty_buckets(count: Size) -> List<Bucket> { List.filled_by(count, _ => Bucket.empty()) }
