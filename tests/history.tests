import sturdymap { SturdyMap, Totals }
import ./helpers/maps { empty_map, put_range, remove_range }
import ./helpers/reports { history_lines, reseeds, shrinks }

// Each round grows the table to 8 buckets, and shrinks it to 4.
fn churn(edit map: SturdyMap<Int, Int>, rounds: Int) {
  for _ in 0..rounds {
    put_range(edit map, 1, 9)
    remove_range(edit map, 1, 9)
  }
}

test "the history keeps 64 lines, and adds up the earlier ones" {
  var map = empty_map(:good)
  churn(edit map, 32)
  lines = history_lines(map)
  expect lines.size == 64 and map.health().earlier == Totals {}
  expect lines[0].starts_with("- At 9 entries in 4 buckets") and lines[0].contains("Grew to 8")
  expect lines[1].starts_with("- At 1 entry in 8 buckets") and lines[1].contains("Shrank to 4")

  churn(edit map, 1)
  expect history_lines(map)[0] == "- Earlier: 1 growth, 1 shrink, 0 helpful reseeds, 0 trees."
  expect history_lines(map)[1..] == lines

  churn(edit map, 967)
  expect map.health().earlier == Totals { growths: 968, shrinks: 968 }
  expect history_lines(map)[1..] == lines
}

test "a failed reseed never drops out" {
  var map = empty_map(:constant, spares: [2, 3, 4, 5])
  put_range(edit map, 1, 200)
  remove_range(edit map, 1, 200)
  churn(edit map, 100)

  health = map.health()
  expect health.reseeding.spare_seeds == 1 and health.reseeding.failures == 3
  expect history_lines(map)[0] == "- Earlier: 73 growths, 71 shrinks, 0 helpful reseeds, 0 trees."
  expect health.decisions.size == 3 + 64 and reseeds(map) == [false, false, false]
  for at, decision in health.decisions[..3] {
    expect decision.outcome is :reseeded(_, false, _) and decision.load.entries == 18 + at
  }
}

test "failed reseeds keep their places among the other lines, and push none of them out" {
  var map = empty_map(:constant, max_failed_reseeds: 100)
  churn(edit map, 40)
  put_range(edit map, 1, 129)
  before = map.health()
  for seed in 2..=101 { map.add_seed(u64(seed)) }
  put_range(edit map, 130, 229)
  expect map.health().earlier == before.earlier and reseeds(map) == List.filled(100, false)
  expect map.health().decisions[..64] == before.decisions

  map.reserve(1000)
  expect map.health().decisions[..63] == before.decisions[1..]
  expect map.health().decisions.size == 164 and map.health().decisions[163].cause == :reserved
}

test "a line on trees adds as many as it counted, and a reservation's counts as a growth" {
  var map = empty_map(:constant)
  map.reserve(9)
  put_range(edit map, 1, 8)
  for _ in 0..3 {
    put_range(edit map, 9, 9)
    remove_range(edit map, 9, 9)
  }

  remove_range(edit map, 1, 8)
  map.reserve(0)
  churn(edit map, 32)
  expect map.health().earlier == Totals { growths: 1, shrinks: 1, trees: 3 }
}

test "the totals have commas, and singular nouns for 1" {
  expect "{Totals { growths: 1200, shrinks: 19, helpful_reseeds: 1, trees: 1 }}"
    == "1,200 growths, 19 shrinks, 1 helpful reseed, 1 tree"
}
