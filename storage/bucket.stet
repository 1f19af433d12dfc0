// The entries whose hashes lead to one place in the table. A few sit in a flat array, which needs
// no allocation. Any more than that go in a balanced tree.
//
// In both forms an entry has a rank, which a search returns and an edit takes. A tree ranks its
// entries by key, and a flat bucket by when they came.

import ./tree { Position, Search, Tree }

// A bucket with more entries than this is crowded.
pub const flat_capacity = 8

pub type Bucket = flat(Flat) | tree(Tree)

// A tag is one byte of an entry's hash. It rules out most other keys without reading them.
pub type Flat {
  size: FlatSize = 0,
  tags: [u8; flat_capacity] = [0; flat_capacity],
  positions: [Position; flat_capacity] = [0; flat_capacity],
}

type FlatSize = u8 where it <= flat_capacity

// The low bits of a hash choose the bucket, so only its high bits tell neighbors apart.
fn tag_of(hash: u64) -> u8 { u8(hash >> 56) }

pub fn Bucket.empty() -> Bucket { :flat(Flat {}) }

pub fn Bucket.size(self) -> Size {
  match self {
    :flat(flat) => flat.size
    :tree(root) => root.size()
  }
}

// How many of its entries count as crowded, which is all of them or none.
pub fn Bucket.crowded(self) -> Size {
  if self is :tree(root) { root.size() } else { 0 }
}

pub fn Bucket.max_comparisons(self) -> Size {
  match self {
    :flat(flat) => flat.size
    :tree(root) => root.height() + 1
  }
}

pub fn Bucket.search<K: Ordered>(self, keys: [K], key: K, hash: u64) -> Search {
  match self {
    :flat(flat) => flat.search(keys, key, hash)
    :tree(root) => root.search(keys, key)
  }
}

// Adds an entry whose key isn't in the bucket yet.
pub fn Bucket.add<K: Ordered>(edit self, keys: [K], position: Position, hash: u64) {
  match edit self {
    :tree(root) => root.add(keys, position)
    :flat(flat) if flat.size < flat_capacity => flat.push(position, hash)
    :flat(flat) => {
      var root = flat.to_tree(keys)
      root.add(keys, position)
      self = :tree(root)
    }
  }
}

pub fn Bucket.remove(edit self, hashes: [u64], rank: Size) {
  match edit self {
    :flat(flat) => flat.remove(rank)
    :tree(root) => {
      _ = root.remove(rank)
      if root.size() <= flat_capacity { self = :flat(Flat.of_tree(root, hashes)) }
    }
  }
}

// Records that an entry has moved to another position.
pub fn Bucket.set(edit self, rank: Size, position: Position) {
  match edit self {
    :flat(flat) => flat.positions[rank] = position
    :tree(root) => root.set(rank, position)
  }
}

fn Flat.search<K: Ordered>(self, keys: [K], key: K, hash: u64) -> Search {
  var comparisons: Size = 0
  for rank in 0..Int(@size) {
    if @tags[rank] != tag_of(hash) { continue }
    comparisons += 1
    position = @positions[rank]
    if keys[position] == key { return Search { position, rank, comparisons } }
  }

  Search { position: none, rank: @size, comparisons }
}

fn Flat.push(edit self, position: Position, hash: u64) {
  require @size < flat_capacity

  @tags[@size] = tag_of(hash)
  @positions[@size] = position
  @size += 1
}

fn Flat.remove(edit self, rank: Size) {
  require rank < @size

  @size -= 1
  for at in rank..Int(@size) {
    @tags[at] = @tags[at + 1]
    @positions[at] = @positions[at + 1]
  }
}

fn Flat.to_tree<K: Ordered>(self, keys: [K]) -> Tree {
  var root = Tree.leaf
  for position in @positions[..@size] { root.add(keys, position) }
  root
}

fn Flat.of_tree(root: Tree, hashes: [u64]) -> Flat {
  var flat = Flat {}
  for rank in 0..root.size() {
    position = root.at(rank)
    flat.push(position, hashes[position])
  }

  flat
}
