// A balanced (AVL) tree that holds the entries of one crowded bucket.
//
// It stores positions in the map's list of keys, and not the keys. Only a search compares keys. It
// returns a rank, which counts the smaller keys, and every edit finds its place by that rank.

// Where an entry is in the map's lists of keys, hashes and values.
pub type Position = u32

pub type Tree = leaf | branch(Box<Node>)

pub type Node { left: Tree, position: Position, right: Tree, height: Size, size: Size }

// What a search found. `rank` is where the key is in the bucket, or else where it belongs.
pub data Search { position: Position?, rank: Size, comparisons: Size }

pub fn Tree.size(self) -> Size {
  if self is :branch(node) { node.size } else { 0 }
}

pub fn Tree.height(self) -> Size {
  if self is :branch(node) { node.height } else { 0 }
}

// Makes one comparison on each level, and tests for equality only once, at the bottom.
pub fn Tree.search<K: Ordered>(self, keys: [K], key: K) -> Search {
  var rest: read Tree = self
  var rank: Size = 0, comparisons: Size = 0
  var candidate: Position? = none
  while rest is :branch(node) {
    comparisons += 1
    if keys[node.position] < key {
      rank += node.left.size() + 1
      rest = node.right
    } else {
      candidate = node.position
      rest = node.left
    }
  }

  position = candidate else return Search { position: none, rank, comparisons }
  comparisons += 1
  Search { position: if keys[position] == key { position } else { none }, rank, comparisons }
}

pub fn Tree.at(self, rank: Size) -> Position {
  require rank < @size()

  :branch(node) = self else never
  before = node.left.size()
  if rank < before {
    node.left.at(rank)
  } else if rank == before {
    node.position
  } else {
    node.right.at(rank - before - 1)
  }
}

pub fn Tree.set(edit self, rank: Size, position: Position) {
  require rank < @size()

  :branch(node) = edit self else never
  before = node.left.size()
  if rank < before {
    node.left.set(rank, position)
  } else if rank == before {
    node.position = position
  } else {
    node.right.set(rank - before - 1, position)
  }
}

fn Tree.insert(edit self, rank: Size, position: Position) {
  require rank <= @size()

  :branch(node) = edit self else {
    self = :branch(Box.of(Node { left: :leaf, position, right: :leaf, height: 1, size: 1 }))
    return
  }

  before = node.left.size()
  if rank <= before {
    node.left.insert(rank, position)
  } else {
    node.right.insert(rank - before - 1, position)
  }

  @rebalance()
}

// Inserts an entry where its key belongs.
pub fn Tree.add<K: Ordered>(edit self, keys: [K], position: Position) {
  @insert(@search(keys, keys[position]).rank, position)
}

pub fn Tree.remove(edit self, rank: Size) -> Position {
  require rank < @size()

  :branch(node) = edit self else never
  before = node.left.size()
  if rank == before and node.right is :leaf {
    position = node.position
    self = replace(edit node.left, :leaf)
    return position
  }

  removed = if rank < before {
    node.left.remove(rank)
  } else if rank == before {
    successor = node.right.remove(0)
    replace(edit node.position, successor)
  } else {
    node.right.remove(rank - before - 1)
  }

  @rebalance()
  removed
}

// Repairs the root after one of its subtrees has gained or lost an entry.
fn Tree.rebalance(edit self) {
  :branch(node) = edit self else return
  if node.lean() > 1 {
    if node.right is :branch(right) and right.lean() < 0 { node.right.rotate_right() }
    @rotate_left()
  } else if node.lean() < -1 {
    if node.left is :branch(left) and left.lean() > 0 { node.left.rotate_left() }
    @rotate_right()
  } else {
    node.recount()
  }
}

fn Tree.rotate_left(edit self) {
  :branch(node) = edit self else never
  var raised = replace(edit node.right, :leaf)
  :branch(top) = edit raised else never
  swap(edit node.right, edit top.left)
  node.recount()
  swap(edit top.left, edit self)
  top.recount()
  self = raised
}

fn Tree.rotate_right(edit self) {
  :branch(node) = edit self else never
  var raised = replace(edit node.left, :leaf)
  :branch(top) = edit raised else never
  swap(edit node.left, edit top.right)
  node.recount()
  swap(edit top.right, edit self)
  top.recount()
  self = raised
}

// How much taller the right subtree is than the left.
fn Node.lean(self) -> Int { @right.height() - @left.height() }

fn Node.recount(edit self) {
  @height = max(@left.height(), @right.height()) + 1
  @size = @left.size() + 1 + @right.size()
}
