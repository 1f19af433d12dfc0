import sturdymap { SturdyMap }
import ./helpers/hashes { constant_hash }
import ./helpers/maps { empty_map, put_range }

test "an empty map has nothing to explain" {
  expect "{empty_map(:good).health()}" == """
    Load: 0 entries in 4 buckets, 0 crowded
    Lookups: at most 0 comparisons, with 0 trees
    Seeds: 0 spare, and 0 of 3 allowed failures used
    Diagnosis: no bucket is crowded
    """
}

test "the report explains each choice, and is the same whatever the seeds are" (seed: u64) {
  var map = empty_map(:constant, seed: seed, spares: [seed ^ 1, seed ^ 2], max_failed_reseeds: 1)
  put_range(edit map, 0, 19)
  expect "{map.health()}" == """
    Load: 20 entries in 16 buckets, 20 crowded
    Lookups: at most 6 comparisons, with 1 tree
    Seeds: 1 spare, and 1 of 1 allowed failures used
    Diagnosis: new seeds didn't help, so the hash function is weak
    - At 9 entries in 4 buckets, 9 crowded: the table is full. Grew to 8 buckets (9 left crowded).
    - At 17 entries in 8 buckets, 17 crowded: the table is full. Grew to 16 buckets (17 left crowded).
    - At 18 entries in 16 buckets, 18 crowded: the table has room, so the seed is suspect. Reseeded, which didn't help (18 left crowded, largest bucket 18 before and 18 after).
    """
}

test "the report is the same whatever the keys and values are" (first: i32, gap: u16, value: Int) {
  var map = SturdyMap<Int, Int>.new(constant_hash, 1)
  map.add_seed(2)
  for n in 0..20 { _ = map.put(first + n * (Int(gap) + 1), value) }
  var plain = empty_map(:constant, spares: [2])
  put_range(edit plain, 0, 19)
  expect "{map.health()}" == "{plain.health()}"
}

test "trees that have different causes are explained apart" {
  // The table is grown first, and each bucket is left with 8 entries, so that no rebuild comes
  // between the three trees.
  var map = empty_map(:coarse)
  put_range(edit map, 0, 99)
  for key in 24..100 { _ = map.remove(key) }
  for key in 24..27 { _ = map.put(key, key) }
  expect map.health().trees == 3
  expect map.health().decisions.last_items(2).map(decision => "{decision}").join("\n") == """
    At 25 entries in 64 buckets, 9 crowded: so little crowding may be chance. Made a tree.
    At 27 entries in 64 buckets, 27 crowded: the seed or the hash function is at fault, and no other seed can be tried. Made a tree (the latest of 2).
    """
}

test "refusing a repeated seed doesn't give it away" {
  var map = empty_map(:good, seed: 41, spares: [42]), message: Text = ""
  map.add_seed(each(41, 42)) catch problem { message = "{problem}" }
  expect message == "the map has been given this seed before"
  expect map.reseeding().spare_seeds == 1
}
