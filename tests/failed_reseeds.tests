// How much crowding a reseed may leave, in all and in one bucket, before it counts as a failure.
import ./helpers/hashes { all_of_them }
import ./helpers/maps { flooded_map }
import ./helpers/reports { last_line, reseeds }

// Under seed 2, no positive key joins the colliding ones.
test "a reseed may leave a bucket of 32, but not one of 33" {
  expect reseeds(flooded_map(10_000, colliding: 64, lasting: 32)) == [true]
  expect reseeds(flooded_map(10_000, colliding: 64, lasting: 33)) == [false]
}

test "the map's own reseed may leave only half the crowding that's put down to chance" {
  var map = flooded_map(0, colliding: 0, lasting: 40, spares: [2])
  for key in 29..=46 { _ = map.put(-key, -key) }
  expect map.reseeding().failures == 1
  expect last_line(map) == """
    - At 18 entries in 16 buckets, 18 crowded: the table has room, so the seed is suspect. Reseeded, which didn't help (12 left crowded, largest bucket 18 before and 12 after).
    """
}

// Whether a change of seed helped, with the crowded entries and the largest bucket that it left.
fn change_seed_of_flooded_map(ordinary: Int, colliding: Int) -> (Bool, Int, Int) {
  var map = flooded_map(ordinary, colliding, lasting: all_of_them, spares: [])
  map.add_seed(2)
  map.change_seed()
  :reseeded(after, helped, largest) = (map.health().decisions.last() else never).outcome else never
  expect map.reseeding().failures == Int(not helped)
  (helped, after.crowded, largest.after)
}

test change_seed_of_flooded_map {
  0, 17    => (true, 17, 17)
  0, 18    => (false, 18, 18)
  1000, 31 => (true, 32, 32)
  1000, 32 => (false, 33, 33)
}
