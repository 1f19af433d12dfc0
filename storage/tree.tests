// Checks the balance of every node without trusting the stored heights, and returns the height.
fn checked_height(tree: Tree) -> Int {
  :branch(node) = tree else return 0
  left = checked_height(node.left)
  right = checked_height(node.right)
  expect (left - right).abs() <= 1
  max(left, right) + 1
}

fn listed(tree: Tree) -> List<Position> { List.filled_by(tree.size(), rank => tree.at(rank)) }

type Step = insert(u8, Position) | insert_run(u8) | set(u8, Position) | remove(u8)

test "a tree edits like a list, and stays balanced" (steps: List<Step>) {
  var tree = Tree.leaf, model = List<Position>()
  for step in steps {
    match step {
      :insert(pick, position) => {
        rank = Int(pick) % (model.size + 1)
        tree.insert(rank, position)
        model.insert(rank, position)
      }
      :insert_run(stride) => for n in 0..12 {
        rank = n * Int(stride) % (model.size + 1)
        tree.insert(rank, u32(model.size))
        model.insert(rank, u32(model.size))
      }
      :set(pick, position) => if model.size > 0 {
        rank = Int(pick) % model.size
        tree.set(rank, position)
        model[rank] = position
      }
      :remove(pick) => if model.size > 0 {
        rank = Int(pick) % model.size
        expect tree.remove(rank) == model.remove(rank)
      }
    }

    expect listed(tree) == model
    expect checked_height(tree) == tree.height()
  }
}

test "a search finds a key, or the rank where it belongs" {
  keys = [30, 10, 20]
  var tree = Tree.leaf
  expect tree.search(keys, 10) == Search { position: none, spot: 0, comparisons: 0 }
  for position, key in keys { tree.insert(tree.search(keys, key).spot, u32(position)) }
  expect listed(tree) == [1, 2, 0]
  expect tree.search(keys, 10) == Search { position: 1, spot: 0, comparisons: 3 }
  expect tree.search(keys, 20) == Search { position: 2, spot: 1, comparisons: 3 }
  expect tree.search(keys, 25) == Search { position: none, spot: 2, comparisons: 3 }
  expect tree.search(keys, 35) == Search { position: none, spot: 3, comparisons: 2 }
}
