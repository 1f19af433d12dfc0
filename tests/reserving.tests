import sturdymap { Decision, InvalidReservation, Load, Reseeding }
import ./helpers/maps { empty_map, put_range, remove_range }
import ./helpers/reports { last_line, reseeds, shrinks }

test "a reservation grows the table at once, and holds it there until it's lowered" {
  var map = empty_map(:good)
  map.reserve(1000)
  expect "{map.health()}" == """
    Load: 0 entries in 512 buckets, 0 crowded
    Reserved: room for 1,000 entries
    Lookups: at most 0 comparisons, with 0 trees
    Seeds: 0 spare, and 0 of 3 allowed failures used
    Diagnosis: no bucket is crowded
    - At 0 entries in 4 buckets, 0 crowded: room was reserved. Grew to 512 buckets (0 left crowded).
    """

  put_range(edit map, 1, 1024)
  expect map.load().buckets == 512
  put_range(edit map, 1025, 1025)
  expect map.load().buckets == 1024
  remove_range(edit map, 11, 1025)
  expect shrinks(map) == [(255, 512)]

  map.reserve(100)
  expect map.load().buckets == 64 and map.health().reserved == 100
  map.reserve(0)
  expect map.load().buckets == 16 and not "{map.health()}".contains("Reserved")
  expect last_line(map) == """
    - At 10 entries in 64 buckets, 0 crowded: the table is mostly empty. Shrank to 16 buckets (0 left crowded).
    """
}

test "a reservation only resizes a table that's too small or mostly empty" {
  var map = empty_map(:good)
  map.reserve(8)
  expect map.load().buckets == 4 and map.health().decisions.is_empty()
  for (entries, buckets) in [(9, 8), (1024, 512), (1025, 1024)] {
    map.reserve(entries)
    expect map.load().buckets == buckets
  }

  put_range(edit map, 1, 256)
  lines = map.health().decisions
  map.reserve(0)
  expect map.load().buckets == 1024 and map.health().decisions == lines
  remove_range(edit map, 256, 256)
  expect map.load().buckets == 256
}

// test/memory.py checks that the copy then has its room for keys and values.
test "a copy keeps the reservation and the floor, and reserving again doesn't change its report" {
  var original = empty_map(:good)
  original.reserve(20_000)
  var copied = copy original
  expect copied.load().buckets == 16_384 and copied.health().reserved == 20_000

  put_range(edit copied, 1, 10)
  remove_range(edit copied, 1, 10)
  expect copied.health() == original.health()
  copied.reserve(20_000)
  expect copied.health() == original.health()
}

test "a reservation that no map could hold is refused, and changes nothing" {
  entries = each((1 << 32) + 1, Int.max_value(), -1, Int.min_value())
  var map = empty_map(:good)
  map.reserve(1025)
  before = map.health()
  expect map.reserve(entries) fails InvalidReservation(problem) and problem.entries == entries
  expect map.health() == before
}

test "the report and the refusal put a reservation in words" {
  var map = empty_map(:good), message: Text = ""
  map.reserve(1)
  expect "{map.health()}".lines()[1] == "Reserved: room for 1 entry"
  map.reserve((1 << 32) + 1) catch problem { message = "{problem}" }
  expect message == "can't reserve room for 4,294,967,297 entries, since a map holds from 0 to 2^32"
}

test "reserving leaves the entries, the seeds and the failures alone, however crowded the table is" {
  var map = empty_map(:constant, spares: [2])
  put_range(edit map, 0, 39)
  map.add_seed(3)
  (keys, values) = (copy map.keys(), copy map.values())
  for entries in [1000, 0] {
    map.reserve(entries)
    expect map.keys() == keys and map.values() == values and keys.all(key => map.get(key) == -key)
    expect map.reseeding() == Reseeding { spare_seeds: 1, failures: 1, max_failures: 3 }
  }

  small = Load { entries: 40, buckets: 32, crowded: 40 }
  large = Load { ..small, buckets: 512 }
  expect map.health().decisions.last_items(2) == [
    Decision { cause: :reserved, load: small, outcome: :grew(large) },
    Decision { cause: :mostly_empty, load: large, outcome: :shrank(Load { ..small, buckets: 64 }) },
  ]

  put_range(edit map, 40, 40)
  expect reseeds(map) == [false, false]
}

test "reserving fewer entries than the map holds only sets the floor" {
  var map = empty_map(:good)
  put_range(edit map, 1, 1000)
  var lines = "{map.health()}".lines().map(line => "{line}")
  map.reserve(20)
  lines.insert(1, "Reserved: room for 20 entries")
  expect map.load().buckets == 512 and "{map.health()}" == lines.join("\n")

  for key in 1..=1000 { expect map.remove(key) == -key }
  expect shrinks(map) == [(127, 128), (31, 32), (7, 16)] and map.load().buckets == 16
}
