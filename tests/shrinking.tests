import sturdymap { Decision, Load, Reseeding }
import ./helpers/maps { empty_map, put_range, remove_range }
import ./helpers/reports { last_line, reseeds, shrinks }

test "a table shrinks once it has more than 4 buckets for each entry" {
  var map = empty_map(:good)
  put_range(edit map, 1, 200)
  expect map.load().buckets == 128
  remove_range(edit map, 33, 200)
  expect map.load().buckets == 128

  remove_range(edit map, 32, 32)
  expect map.load().buckets == 32
  expect map.keys() == List.filled_by(31, at => at + 1)
  expect map.keys().all(key => map.get(key) == -key)
  expect last_line(map) == """
    - At 31 entries in 128 buckets, 0 crowded: the table is mostly empty. Shrank to 32 buckets (0 left crowded).
    """

  put_range(edit map, 32, 64)
  expect map.load().buckets == 32
  put_range(edit map, 65, 65)
  expect map.load().buckets == 64
  remove_range(edit map, 1, 65)
  expect shrinks(map) == [(31, 32), (15, 16), (3, 4)] and map.load().buckets == 4
}

test "a shrink doesn't reseed, however crowded the table is" {
  var map = empty_map(:constant)
  put_range(edit map, 1, 200)
  map.add_seed(2)
  remove_range(edit map, 32, 200)
  expect last_line(map) == """
    - At 31 entries in 128 buckets, 31 crowded: the table is mostly empty. Shrank to 32 buckets (31 left crowded).
    """

  expect map.health().trees == 1 and map.health().diagnosis == :unlucky_seed
  expect map.reseeding() == Reseeding { spare_seeds: 1, failures: 0, max_failures: 3 }
  put_range(edit map, 32, 32)
  expect reseeds(map) == [false]
}

test "trees that come after a shrink start a new line" {
  var map = empty_map(:constant)
  put_range(edit map, 0, 32)
  remove_range(edit map, 8, 32)
  put_range(edit map, 8, 8)
  remove_range(edit map, 7, 8)
  put_range(edit map, 7, 8)

  nine = Load { entries: 9, buckets: 32, crowded: 9 }
  seven = Load { entries: 7, buckets: 32, crowded: 0 }
  expect map.health().decisions.last_items(3) == [
    Decision { cause: :chance, load: nine, outcome: :treeified(1) },
    Decision { cause: :mostly_empty, load: seven, outcome: :shrank(Load { ..seven, buckets: 8 }) },
    Decision { cause: :chance, load: Load { ..nine, buckets: 8 }, outcome: :treeified(1) },
  ]
}
