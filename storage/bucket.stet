// The entries whose hashes lead to one place in the table. A few sit in a flat array, which needs
// no allocation. Any more than that go in a balanced tree.
//
// In both forms an entry has a rank, which a search returns and an edit takes. A tree ranks its
// entries by key, and a flat bucket by when they came.

import ./compare { comparisons_made, is_same }
import ./search { Position, Search }
import ./tree { Tree, are_in_order, has_gained, height_is_logarithmic, is_new_key }

// A bucket with more entries than this is crowded.
pub const flat_capacity = 8

// A bucket with more entries than this is flooded.
pub const flood_threshold = 64

// The five bytes of a hash that the table uses. The low bits choose a bucket, and the tag rules out
// most other keys there without reading them. 2^32 entries never need more than 2^31 buckets.
pub data Hash { low: u32, tag: u8 }

pub fn Hash.of(bits: u64) -> Hash { Hash { low: u32.wrap(bits), tag: u8(bits >> 56) } }

pub type Bucket = flat(Flat) | tree(Tree)

pub type Flat {
  pub readonly size: FlatSize = 0,
  pub readonly tags: [u8; flat_capacity] = [0; flat_capacity],
  pub readonly positions: [Position; flat_capacity] = [0; flat_capacity],
}

pub type FlatSize = u8 where it <= flat_capacity

pub fn Bucket.size(self) -> Size {
  match self {
    :flat(flat) => flat.size
    :tree(root) => root.size()
  }
}

// How many of its entries count as crowded, which is all of them or none.
pub fn Bucket.crowded(self) -> Size {
  if self is :tree(root) { root.size() } else { 0 }
}

pub fn Bucket.is_flooded(self) -> Bool { @size() > flood_threshold }

pub fn Bucket.max_comparisons(self) -> Int {
  match self {
    :flat(flat) => flat.size
    :tree(root) => root.height() + 1
  }
}

pub fn Bucket.search<K: Ordered>(self, keys: [K], key: K, hash: Hash) -> Search {
  proved require @is_sound(keys)
  claim if @has_tags_for(keys, key, hash) { result.is_right(@positions(), keys, key) }
  claim if result.position is none { @belongs_at(keys, result.spot, key) }
  claim result.comparisons <= @max_comparisons()
  claim comparisons_made() == result.comparisons

  match self {
    :flat(flat) => flat.search(keys, key, hash)
    :tree(root) => root.search(keys, key)
  }
}

// Adds an entry whose key isn't in the bucket yet.
pub fn Bucket.add<K: Ordered>(edit self, keys: [K], position: Position, hash: Hash) {
  proved require @is_sound(keys) and is_new_key(keys, @positions(), position)
  claim @is_sound(keys) and has_gained(old @positions(), @positions(), position)
  claim every hashes: List<Hash> {
    if (old self).has_tags_of(hashes) and hashes.get(position) == hash { @has_tags_of(hashes) }
  }

  match edit self {
    :tree(root) => root.add(keys, position)
    :flat(flat) if flat.size < flat_capacity => flat.push(position, hash.tag)
    :flat(flat) => {
      var root = flat.to_tree(keys)
      root.add(keys, position)
      self = :tree(root)
    }
  }
}

pub fn Bucket.remove(edit self, hashes: [Hash], rank: Size) {
  proved require @is_well_formed() and rank < @size()
  proved require every position in @positions() { position < hashes.size }
  claim @is_well_formed() and @positions() == (old @positions()).without(rank)
  claim if (old self).has_tags_of(hashes) { @has_tags_of(hashes) }
  claim if self is :tree(_) { old self is :tree(_) }

  match edit self {
    :flat(flat) => flat.remove(rank)
    :tree(root) => {
      _ = root.remove(rank)
      if root.size() <= flat_capacity { self = :flat(Flat.of_tree(root, hashes)) }
    }
  }
}

// Records that an entry has moved to another position.
pub fn Bucket.set(edit self, rank: Size, position: Position) {
  proved require @is_well_formed() and rank < @size()
  claim @is_well_formed() and @positions() == (old @positions()).with_item_at(rank, position)
  claim @tags() == old @tags() and (self is :tree(_)) == (old self is :tree(_))

  match edit self {
    :flat(flat) => flat.positions[rank] = position
    :tree(root) => root.set(rank, position)
  }
}

fn Flat.search<K: Ordered>(self, keys: [K], key: K, hash: Hash) -> Search {
  proved require every rank in 0..@size { @positions[rank] < keys.size }
  claim if @has_tags_for(keys, key, hash) { result.is_right(@positions[..@size], keys, key) }
  claim if result.position is none { result.spot == @size }
  claim result.comparisons <= @size
  claim comparisons_made() == result.comparisons

  var comparisons: Size = 0
  for rank in 0..Int(@size) {
    if @tags[rank] != hash.tag { continue }
    comparisons += 1
    position = @positions[rank]
    if is_same(keys[position], key) { return Search { position, spot: rank, comparisons } }
  }

  Search { position: none, spot: @size, comparisons }
}

pub fn Flat.empty() -> Flat { Flat {} }

pub fn Flat.push(edit self, position: Position, tag: u8) {
  require @size < flat_capacity
  claim every p: Position, t: u8 {
    @has(p, t) == ((old self).has(p, t) or (p == position and t == tag))
  }

  @tags[@size] = tag
  @positions[@size] = position
  @size += 1
}

fn Flat.remove(edit self, rank: Size) {
  require rank < @size
  claim @size == old @size - 1
  claim @tags[..@size] == (old @tags[..@size]).without(rank)
  claim @positions[..@size] == (old @positions[..@size]).without(rank)

  @size -= 1
  for at in rank..Int(@size) {
    @tags[at] = @tags[at + 1]
    @positions[at] = @positions[at + 1]
  }
}

fn Flat.to_tree<K: Ordered>(self, keys: [K]) -> Tree {
  proved require have_distinct_keys(keys, @positions[..@size])
  claim result.is_balanced() and are_in_order(keys, result.positions()) and result.size() == @size
  claim every position: Position {
    result.positions().has(position) == @positions[..@size].has(position)
  }

  var root = Tree.leaf
  for position in @positions[..@size] { root.add(keys, position) }

  root
}

fn Flat.of_tree(root: Tree, hashes: [Hash]) -> Flat {
  proved require root.is_balanced() and root.size() <= flat_capacity
  proved require every position in root.positions() { position < hashes.size }
  claim result.positions[..result.size] == root.positions() and result.has_tags_of(hashes)

  var flat = Flat {}
  for rank in 0..root.size() {
    position = root.at(rank)
    flat.push(position, hashes[position].tag)
  }

  flat
}

// The claims above are written in terms of these definitions.

// The entries, in order of rank.
pub spec fn Bucket.positions(self) -> [Position] {
  match self {
    :flat(flat) => flat.positions[..flat.size]
    :tree(root) => root.positions()
  }
}

pub spec fn Bucket.tags(self) -> [u8] {
  if self is :flat(flat) { flat.tags[..flat.size] } else { [] }
}

pub spec fn Flat.has(self, position: Position, tag: u8) -> Bool {
  any rank in 0..@size { @positions[rank] == position and @tags[rank] == tag }
}

pub spec fn Flat.has_no_repeats(self) -> Bool {
  every j in 0..@size {
    every i in 0..j { @positions[i] != @positions[j] }
  }
}

pub spec fn Bucket.is_well_formed(self) -> Bool {
  claim if result { @positions().size == @size() }

  if self is :tree(root) { root.is_balanced() and root.size() > flat_capacity } else { true }
}

pub spec fn Bucket.is_sound<K: Ordered>(self, keys: [K]) -> Bool {
  @is_well_formed()
    and have_distinct_keys(keys, @positions())
    and (self is :flat(_) or are_in_order(keys, @positions()))
}

// A new key goes at the end of a flat bucket, and just after the smaller keys of a tree.
pub spec fn Bucket.belongs_at<K: Ordered>(self, keys: [K], rank: Size, key: K) -> Bool {
  if self is :flat(flat) { return rank == flat.size }
  rank <= @size() and every at, position in @positions() {
    position < keys.size and (keys[position] < key) == (at < rank)
  }
}

// Every tag comes from its entry's hash.
pub spec fn Bucket.has_tags_of(self, hashes: [Hash]) -> Bool {
  if self is :flat(flat) { flat.has_tags_of(hashes) } else { true }
}

spec fn Flat.has_tags_of(self, hashes: [Hash]) -> Bool {
  every rank in 0..@size {
    @positions[rank] < hashes.size and @tags[rank] == hashes[@positions[rank]].tag
  }
}

// No tag would make a search pass over this key.
pub spec fn Bucket.has_tags_for<K: Ordered>(self, keys: [K], key: K, hash: Hash) -> Bool {
  if self is :flat(flat) { flat.has_tags_for(keys, key, hash) } else { true }
}

spec fn Flat.has_tags_for<K: Ordered>(self, keys: [K], key: K, hash: Hash) -> Bool {
  every rank in 0..@size {
    @positions[rank] < keys.size and (keys[@positions[rank]] != key or @tags[rank] == hash.tag)
  }
}

spec fn have_distinct_keys<K: Ordered>(keys: [K], positions: [Position]) -> Bool {
  (every position in positions { position < keys.size }) and every j in 0..positions.size {
    every i in 0..j { keys[positions[i]] != keys[positions[j]] }
  }
}

// At most 8 comparisons, or 2 * log2(entries + 1) + 2 if that's more.
pub spec fn is_logarithmic(comparisons: Int, entries: Int) -> Bool {
  comparisons <= 8 or 1 << ((comparisons - 1) / 2) <= entries + 1
}

pub proof fn searches_are_logarithmic<K: Ordered>(bucket: Bucket, keys: [K]) {
  require bucket.is_sound(keys)
  claim every comparisons in 0..=bucket.max_comparisons() { is_logarithmic(comparisons, keys.size) }

  if bucket is :tree(root) {
    pigeonhole_in_range(root.positions(), position => Int(position), 0, keys.size)
    height_is_logarithmic(root)
  }
}

pub proof fn flat_lists_its_entries(flat: Flat) {
  claim every rank in 0..flat.size { flat.has(flat.positions[rank], flat.tags[rank]) }
  claim every position: Position, tag: u8 {
    if flat.has(position, tag) { flat.positions[..flat.size].has(position) }
  }
}
