// A balanced (AVL) tree that holds the entries of one crowded bucket.
//
// It stores positions in the map's list of keys, and not the keys. Only a search compares keys. It
// returns a rank, which counts the smaller keys, and every edit finds its place by that rank.

import ./compare { comparisons_made, is_less, is_same }
import ./search { Position, Search, lacks_key }

// A smaller tree is likely to be in the cache already, so prefetching would only slow it down.
const prefetch_threshold = 4096

pub type Tree = leaf | branch(Box<Node>)

// A node takes 32 bytes, so it never straddles two cache lines.
pub type Node {
  left: Tree,
  right: Tree,
  position: Position,
  height: u8,
  // Only an item of a slice can be prefetched, so this stands in for the node. It's never read.
  prefetch_target: [u8; 1] = [0],
  size: Size,
}

pub fn Tree.size(self) -> Size {
  if self is :branch(node) { node.size } else { 0 }
}

pub fn Tree.height(self) -> Size {
  if self is :branch(node) { node.height } else { 0 }
}

// Makes one comparison on each level, and tests for equality only once, at the bottom.
pub fn Tree.search<K: Ordered>(self, keys: [K], key: K) -> Search {
  proved require @is_balanced() and are_in_order(keys, @positions())
  claim result.spot <= @size()
  claim every rank, position in @positions() { (keys[position] < key) == (rank < result.spot) }
  claim result.is_right(@positions(), keys, key)
  claim result.comparisons <= @height() + 1
  claim comparisons_made() == result.comparisons

  is_large = @size() > prefetch_threshold
  var rest: read Tree = self
  var rank: Size = 0, comparisons: Size = 0
  var candidate: Position? = none
  while rest is :branch(node) {
    spec end = rank + rest.size()

    invariant rest.is_balanced() and comparisons + rest.height() <= @height()
    invariant end <= @size() and rest.positions() == @positions()[rank..end]
    invariant every at in 0..rank { keys[@positions()[at]] < key }
    invariant every at in end..@size() { not (keys[@positions()[at]] < key) }
    invariant candidate == @positions().get(end)
    invariant comparisons_made() == comparisons

    if is_large {
      node.left.prefetch(keys)
      node.right.prefetch(keys)
    }

    comparisons += 1
    if is_less(keys[node.position], key) {
      rank += node.left.size() + 1
      rest = node.right
    } else {
      candidate = node.position
      rest = node.left
    }
  }

  position = candidate else return Search { position: none, spot: rank, comparisons }
  comparisons += 1
  found: Position? = if is_same(keys[position], key) { position } else { none }
  Search { position: found, spot: rank, comparisons }
}

// Starts to load what a search would read if it came this way, while it waits for the key above.
inline fn Tree.prefetch<K>(self, keys: [K]) {
  :branch(node) = self else return
  keys.prefetch(node.position)
  if node.left is :branch(child) { child.prefetch_target.prefetch(0) }
  if node.right is :branch(child) { child.prefetch_target.prefetch(0) }
}

pub fn Tree.at(self, rank: Size) -> Position {
  require rank < @size()
  proved require @is_balanced()
  claim result == @positions()[rank]
  decreases @height()

  :branch(node) = self else never
  before = node.left.size()
  if rank < before {
    node.left.at(rank)
  } else if rank == before {
    node.position
  } else {
    node.right.at(rank - before - 1)
  }
}

pub fn Tree.set(edit self, rank: Size, position: Position) {
  require rank < @size()
  proved require @is_balanced()
  claim @is_balanced() and @height() == old @height()
  claim @positions() == (old @positions()).with_item_at(rank, position)
  decreases @height()

  :branch(node) = edit self else never
  before = node.left.size()
  if rank < before {
    node.left.set(rank, position)
  } else if rank == before {
    node.position = position
  } else {
    node.right.set(rank - before - 1, position)
  }
}

fn Tree.insert(edit self, rank: Size, position: Position) {
  require rank <= @size()
  proved require @is_balanced() and @size() <= 1 << 32
  claim @is_balanced() and 0 <= @height() - old @height() <= 1
  claim @positions() == (old @positions())[..rank] + [position] + (old @positions())[rank..]
  decreases @height()

  :branch(node) = edit self else {
    self = :branch(Box.of(Node { left: :leaf, position, right: :leaf, height: 1, size: 1 }))
    return
  }

  before = node.left.size()
  if rank <= before {
    node.left.insert(rank, position)
  } else {
    node.right.insert(rank - before - 1, position)
  }

  @rebalance()
}

// Inserts an entry where its key belongs.
pub fn Tree.add<K: Ordered>(edit self, keys: [K], position: Position) {
  proved require @is_balanced() and are_in_order(keys, @positions())
  proved require is_new_key(keys, @positions(), position)
  claim @is_balanced() and are_in_order(keys, @positions())
  claim has_gained(old @positions(), @positions(), position)

  proof pigeonhole_in_range(@positions(), each => Int(each), 0, 1 << 32)
  @insert(@search(keys, keys[position]).spot, position)
}

pub fn Tree.remove(edit self, rank: Size) -> Position {
  require rank < @size()
  proved require @is_balanced()
  claim @is_balanced() and 0 <= old @height() - @height() <= 1
  claim result == (old @positions())[rank] and @positions() == (old @positions()).without(rank)
  decreases @height()

  :branch(node) = edit self else never
  before = node.left.size()
  if rank == before and node.right is :leaf {
    position = node.position
    self = replace(edit node.left, :leaf)
    return position
  }

  removed = if rank < before {
    node.left.remove(rank)
  } else if rank == before {
    successor = node.right.remove(0)
    replace(edit node.position, successor)
  } else {
    node.right.remove(rank - before - 1)
  }

  @rebalance()
  removed
}

// Repairs the root after one of its subtrees has gained or lost an entry.
fn Tree.rebalance(edit self) {
  proved require self is :branch(root) and root.has_balanced_sides() and -2 <= root.lean() <= 2
  proved require self is :branch(root) and root.left.size() + root.right.size() < 1 << 56
  claim @is_balanced() and @positions() == old @positions()
  claim if old self is :branch(root) {
    spec taller = max(root.left.height(), root.right.height())
    @height() == taller + 1 or (@height() == taller and root.lean().abs() == 2)
  }

  :branch(node) = edit self else return
  proof height_is_small(node.left)
  proof height_is_small(node.right)
  if node.lean() > 1 {
    if node.right is :branch(right) and right.lean() < 0 { node.right.rotate_right() }
    @rotate_left()
  } else if node.lean() < -1 {
    if node.left is :branch(left) and left.lean() > 0 { node.left.rotate_left() }
    @rotate_right()
  } else {
    node.recount()
  }
}

fn Tree.rotate_left(edit self) {
  proved require self is :branch(root)
    and root.right is :branch(right)
    and fit_under_two_nodes(root.left, right.left, right.right)

  :branch(node) = edit self else never
  var raised = replace(edit node.right, :leaf)
  :branch(top) = edit raised else never
  swap(edit node.right, edit top.left)
  node.recount()
  swap(edit top.left, edit self)
  top.recount()
  self = raised
}

fn Tree.rotate_right(edit self) {
  proved require self is :branch(root)
    and root.left is :branch(left)
    and fit_under_two_nodes(left.left, left.right, root.right)

  :branch(node) = edit self else never
  var raised = replace(edit node.left, :leaf)
  :branch(top) = edit raised else never
  swap(edit node.left, edit top.right)
  node.recount()
  swap(edit top.right, edit self)
  top.recount()
  self = raised
}

// How much taller the right subtree is than the left.
fn Node.lean(self) -> Int { @right.height() - @left.height() }

fn Node.recount(edit self) {
  proved require max(@left.height(), @right.height()) < 255
  proved require @left.size() + @right.size() < 1 << 56

  @height = u8(max(@left.height(), @right.height()) + 1)
  @size = @left.size() + 1 + @right.size()
}

// The claims above are written in terms of these definitions.

// The entries, in order of rank.
pub spec fn Tree.positions(self) -> [Position] {
  :branch(node) = self else return []
  node.left.positions() + [node.position] + node.right.positions()
}

// Every node has the right height and size, and its sides differ in height by at most one.
pub spec fn Tree.is_balanced(self) -> Bool {
  claim if result { @positions().size == @size() }

  :branch(node) = self else return true
  node.left.is_balanced()
    and node.right.is_balanced()
    and -1 <= node.lean() <= 1
    and node.height == max(node.left.height(), node.right.height()) + 1
    and node.size == node.left.size() + 1 + node.right.size()
}

spec fn Node.has_balanced_sides(self) -> Bool { @left.is_balanced() and @right.is_balanced() }

// However a rotation arranges these, no height or size will overflow.
spec fn fit_under_two_nodes(a: Tree, b: Tree, c: Tree) -> Bool {
  max(a.height(), max(b.height(), c.height())) + 2 <= 255
    and a.size() + b.size() + c.size() + 2 <= 1 << 56
}

pub spec fn are_in_order<K: Ordered>(keys: [K], positions: [Position]) -> Bool {
  (every position in positions { position < keys.size }) and every j in 0..positions.size {
    every i in 0..j { keys[positions[i]] < keys[positions[j]] }
  }
}

// None of these positions has the same key as `position`.
pub spec fn is_new_key<K: Ordered>(keys: [K], positions: [Position], position: Position) -> Bool {
  position < keys.size and lacks_key(keys, positions, keys[position])
}

// `after` has all that `before` has, and `position`, in any order.
pub spec fn has_gained(before: [Position], after: [Position], position: Position) -> Bool {
  after.size == before.size + 1
    and every other: Position { after.has(other) == (other == position or before.has(other)) }
}

// A balanced tree's height is logarithmic in its size.
pub proof fn height_is_logarithmic(tree: Tree) {
  require tree.is_balanced()
  claim 1 << (tree.height() / 2) <= tree.size() + 1

  if tree is :branch(node) {
    height_is_logarithmic(node.left)
    height_is_logarithmic(node.right)
  }
}

// So its height fits in a byte, and a recursion down it can't go deep.
proof fn height_is_small(tree: Tree) {
  require tree.is_balanced()
  claim tree.height() < 114

  height_is_logarithmic(tree)
}
