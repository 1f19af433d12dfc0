// Picks out parts of a map's health report.
import sturdymap { LargestBucket, SturdyMap }

// Whether each reseed so far helped.
pub fn reseeds(map: SturdyMap<Int, Int>) -> List<Bool> {
  map.health().decisions.filter_map(decision => {
    if decision.outcome is :reseeded(_, helped, _) { some(helped) } else { none }
  })
}

// The history as the report prints it, where each line begins with "- ".
pub fn history_lines(map: SturdyMap<Int, Int>) -> List<Text> {
  "{map.health()}".lines().filter(line => line.starts_with("- ")).map(line => "{line}")
}

pub fn last_line(map: SturdyMap<Int, Int>) -> Text {
  history_lines(map).last() else panic("there has been no remedy")
}

// The entries at each shrink so far, and the buckets that it left.
pub fn shrinks(map: SturdyMap<Int, Int>) -> List<(Int, Int)> {
  map.health().decisions.filter_map(decision => {
    :shrank(after) = decision.outcome else return none
    some((Int(after.entries), Int(after.buckets)))
  })
}

// The largest bucket around each reseed so far.
pub fn largest_buckets(map: SturdyMap<Int, Int>) -> List<LargestBucket> {
  map.health().decisions.filter_map(decision => {
    if decision.outcome is :reseeded(_, _, largest) { some(largest) } else { none }
  })
}
