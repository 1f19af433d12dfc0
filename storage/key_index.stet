// A dense list of distinct keys, and a table of buckets that finds each key's position in it.
//
// The buckets hold only positions, so growing or rehashing builds new buckets and never moves a
// key. This module decides nothing: its caller supplies the hashes, and says when to grow.

import ./bucket { Bucket, Hash, is_logarithmic, searches_are_logarithmic }
import ./tree { Position, Search }

// This and every later count of buckets is a power of two, so that a mask chooses a bucket.
pub const first_bucket_count = 4

pub type KeyIndex<K: Key + Ordered + Owned> {
  pub readonly keys: List<K>,
  pub readonly hashes: List<Hash>,
  pub readonly buckets: List<Bucket>,
  // The number of entries that are in crowded buckets.
  pub readonly crowded: Size,
  // This is counted as entries come and go, so that a diagnosis needn't visit every bucket.
  pub readonly flooded_buckets: Size,
}

pub fn KeyIndex.new() -> KeyIndex<K> {
  claim result.is_valid() and result.keys.is_empty() and result.buckets.size == first_bucket_count

  KeyIndex {
    keys: [],
    hashes: [],
    buckets: empty_buckets(first_bucket_count),
    crowded: 0,
    flooded_buckets: 0,
  }
}

pub fn KeyIndex.search(self, key: K, hash: Hash) -> Search {
  proved require @is_consistent()
  claim if @fits(key, hash) {
    result.is_right(@buckets[@home(hash)].positions(), @keys, key)
  }

  claim if @is_valid() and @fits(key, hash) {
    if result.position is some(position) { @keys.get(position) == key } else { not @keys.has(key) }
  }

  claim result.comparisons <= @buckets[@home(hash)].max_comparisons()
  claim is_logarithmic(result.comparisons, @keys.size)

  proof searches_are_logarithmic(@buckets[@home(hash)], @keys)
  @buckets[@home(hash)].search(@keys, key, hash)
}

// The number of entries in the bucket that a hash leads to.
pub fn KeyIndex.bucket_size(self, hash: Hash) -> Size {
  proved require @buckets.size > 0

  @buckets[@home(hash)].size()
}

// The number of entries in the largest bucket. This visits every bucket.
pub fn KeyIndex.largest_bucket(self) -> Size {
  claim every bucket in @buckets { bucket.size() <= result }
  claim result == 0 or any bucket in @buckets { bucket.size() == result }

  var most: Size = 0
  for bucket in @buckets { most = max(most, bucket.size()) }
  most
}

// An upper bound on the comparisons of any search.
pub fn KeyIndex.max_comparisons(self) -> Int {
  claim every bucket in @buckets { bucket.max_comparisons() <= result }

  var most = 0
  for bucket in @buckets { most = max(most, bucket.max_comparisons()) }
  most
}

// Adds a key that isn't here yet, at the end of the list.
pub fn KeyIndex.push(edit self, take key: K, hash: Hash) {
  proved require @is_valid() and not @keys.has(key)
  claim @is_valid() and @buckets.size == old @buckets.size
  claim @keys == old @keys + [old key] and @hashes == old @hashes + [hash]

  position = Position.of(@keys.size) else panic("a map can't hold more than 2^32 entries")
  @keys.push(key)
  @hashes.push(hash)
  @link(position)
}

// Removes a key and returns its position, which the last key then takes.
pub fn KeyIndex.swap_remove(edit self, key: K, hash: Hash) -> Position? {
  proved require @is_valid() and @fits(key, hash)
  claim @is_valid() and @buckets.size == old @buckets.size
  claim if result is some(position) {
    (old @keys).get(position) == key
      and is_swap_removal(old @keys, @keys, position)
      and is_swap_removal(old @hashes, @hashes, position)
  } else {
    not @keys.has(key) and identical(self, old self)
  }

  search = @search(key, hash)
  position = try search.position
  @unlink(@home(hash), search.rank)

  last = @keys.size - 1
  if position != last {
    rank = @search(@keys[last], @hashes[last]).rank
    @buckets[@home(@hashes[last])].set(rank, position)
  }

  _ = @keys.swap_remove(position)
  _ = @hashes.swap_remove(position)
  position
}

pub fn KeyIndex.grow(edit self) {
  proved require @is_valid()
  claim @is_valid() and @buckets.size == 2 * old @buckets.size
  claim @keys == old @keys and @hashes == old @hashes

  @rebuild(@buckets.size * 2)
}

// Gives each key a new hash, and keeps the number of buckets.
pub fn KeyIndex.rehash(edit self, take hashes: List<Hash>) {
  require hashes.size == @keys.size
  proved require @is_valid()
  claim @is_valid() and @buckets.size == old @buckets.size
  claim @keys == old @keys and @hashes == old hashes

  @hashes = hashes
  @rebuild(@buckets.size)
}

fn KeyIndex.rebuild(edit self, bucket_count: Size) {
  proved require @has_sound_lists() and bucket_count > 0
  claim @is_valid() and @buckets.size == bucket_count
  claim @keys == old @keys and @hashes == old @hashes

  @buckets = empty_buckets(bucket_count)
  @crowded = 0
  @flooded_buckets = 0
  for position in 0..@keys.size {
    invariant @is_consistent() and @buckets.size == bucket_count
    invariant every other: Position { @is_linked(other) == (other < position) }

    @link(Position(position))
  }
}

fn KeyIndex.link(edit self, position: Position) {
  proved require @is_consistent() and position < @keys.size and not @is_linked(position)
  claim @is_consistent() and @buckets.size == old @buckets.size
  claim @keys == old @keys and @hashes == old @hashes
  claim every other: Position {
    @is_linked(other) == (other == position or (old self).is_linked(other))
  }

  hash = @hashes[position]
  edit bucket = @buckets[@home(hash)]
  was_crowded = bucket.crowded()
  was_flooded = bucket.is_flooded()
  bucket.add(@keys, position, hash)
  @crowded += bucket.crowded() - was_crowded
  if bucket.is_flooded() and not was_flooded { @flooded_buckets += 1 }
}

fn KeyIndex.unlink(edit self, home: Size, rank: Size) {
  proved require @is_consistent() and home < @buckets.size and rank < @buckets[home].size()
  claim @is_consistent() and @buckets.size == old @buckets.size
  claim @keys == old @keys and @hashes == old @hashes
  claim every other: Position {
    @is_linked(other)
      == (other != (old @buckets)[home].positions()[rank] and (old self).is_linked(other))
  }

  edit bucket = @buckets[home]
  was_crowded = bucket.crowded()
  was_flooded = bucket.is_flooded()
  bucket.remove(@hashes, rank)
  @crowded -= was_crowded - bucket.crowded()
  if was_flooded and not bucket.is_flooded() { @flooded_buckets -= 1 }
}

fn KeyIndex.home(self, hash: Hash) -> Size {
  proved require @buckets.size > 0
  claim result < @buckets.size

  Int(hash.low) & (@buckets.size - 1)
}

fn empty_buckets(count: Size) -> List<Bucket> { List.filled_by(count, _ => Bucket.empty()) }

// The claims above are written in terms of these definitions.

// Every key is in the bucket that its hash leads to, and the buckets hold nothing else.
pub spec fn KeyIndex.is_valid(self) -> Bool {
  @is_consistent() and every position: Position { @is_linked(position) == (position < @keys.size) }
}

// All that makes an index valid, except that some keys may not be in a bucket yet.
pub spec fn KeyIndex.is_consistent(self) -> Bool {
  @has_sound_lists()
    and @buckets.size > 0
    and @crowded == @buckets.sum(bucket => bucket.crowded())
    and @flooded_buckets == @buckets.count(bucket => bucket.is_flooded())
    and every home, bucket in @buckets {
      bucket.is_sound(@keys)
        and bucket.has_tags_of(@hashes)
        and every position in bucket.positions() { @home(@hashes[position]) == home }
    }
}

spec fn KeyIndex.has_sound_lists(self) -> Bool {
  @hashes.size == @keys.size <= 1 << 32 and every j in 0..@keys.size {
    every i in 0..j { @keys[i] != @keys[j] }
  }
}

spec fn KeyIndex.is_linked(self, position: Position) -> Bool {
  position < @hashes.size
    and @buckets.size > 0
    and @buckets[@home(@hashes[position])].positions().has(position)
}

// If the key is here, this is its hash.
pub spec fn KeyIndex.fits(self, key: K, hash: Hash) -> Bool {
  every position, stored in @keys { stored != key or @hashes.get(position) == hash }
}

// `after` is `before` without the item at `position`, whose place the last item has taken.
pub spec fn is_swap_removal<T>(before: [T], after: [T], position: Position) -> Bool {
  position < before.size and after.size == before.size - 1 and every at, item in after {
    identical(item, before[if at == position { after.size } else { at }])
  }
}
