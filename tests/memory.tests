// test/memory.py measures the memory that these functions hold.
import sturdymap { SturdyMap, hash_int }
import ./helpers/maps { empty_map, put_range, remove_range }

// Floods each map in turn, and keeps them all. Returns the entries that are left.
fn flood_maps(count: Int) -> Int {
  maps = List.filled_by(count, _ => {
    var map = empty_map(:good)
    put_range(edit map, 0, 60_000)
    remove_range(edit map, 10, 60_000)
    map
  })

  maps.sum(map => map.size())
}

expect flood_maps(2) == 20

// A value is so large that the room for values stands out from the rest.
type Page = [u8; 1000]

// Each map is given 2,500 keys, and loses all but 10 before it's kept. Returns their entries.
fn shrink_maps(count: Int, reserved: Int) -> Int {
  maps = List.filled_by(count, _ => {
    var map = SturdyMap<Int, Page>.new(hash_int, 1)
    map.reserve(reserved)
    for key in 0..2500 { _ = map.put(key, [0; 1000]) }
    for key in 10..2500 { _ = map.remove(key) }
    map
  })

  maps.sum(map => map.size())
}

expect shrink_maps(2, reserved: 600) == 20

// Returns the entries, of which there are `added`.
fn reserve_then_fill(reserved: Int, added: Int) -> Int {
  var map = SturdyMap<Int, Int>.new(hash_int, 1)
  map.reserve(reserved)
  put_range(edit map, 1, added)
  map.size()
}

expect reserve_then_fill(100, added: 50) == 50

// Copies a map that has reserved 20,000 entries and holds `held`. Then it reserves them again in
// the copy, and fills that up to `filled`. Returns the entries of both.
fn reserve_in_copy_then_fill(held: Int, filled: Int) -> Int {
  var original = SturdyMap<Int, Page>.new(hash_int, 1)
  original.reserve(20_000)
  for key in 0..held { _ = original.put(key, [0; 1000]) }

  var copied = copy original
  copied.reserve(20_000)
  for key in held..filled { _ = copied.put(key, [0; 1000]) }
  original.size() + copied.size()
}

expect reserve_in_copy_then_fill(held: 10, filled: 50) == 60
