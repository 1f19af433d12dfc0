// test/memory.py measures the memory that these functions hold.
import ./hashes { filled_map, put_range, remove_range }

// Floods each map in turn, and keeps them all. Returns the entries that are left.
fn flood_maps(count: Int) -> Int {
  maps = List.filled_by(count, _ => {
    var map = filled_map(:good, [1], 10)
    put_range(edit map, 10, 60_000)
    remove_range(edit map, 10, 60_000)
    map
  })

  maps.sum(map => map.size())
}

expect flood_maps(2) == 20
