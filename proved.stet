// Laws that can't be claims of one method. This file is only here for its proofs.

import cost
import ./storage/key_index { KeyIndex }
import ./storage/tree { Search }
import ./sturdymap { SturdyMap }

// `get` and `get_or_insert` lend a place, so they can't have claims of their own.

pub fn get(map: SturdyMap<Text, Int>, key: Text) -> Int? {
  claim result == map.value_of(key)

  map.get(key)
}

pub fn write_through_get(edit map: SturdyMap<Text, Int>, key: Text, value: Int) {
  claim map.keys() == old map.keys()
  claim if map.keys().has(key) { map.value_of(key) == value }
  claim map.obeys_growth_rule(old map) and map.obeys_reseed_limit(old map)
  claim every other: Text {
    other == key or map.value_of(other) == (old map).value_of(other)
  }

  if edit map.get(key) is some(stored) { stored = value }
}

pub fn write_through_get_or_insert(
  edit map: SturdyMap<Text, Int>,
  key: Text,
  first: Int,
  value: Int,
) -> Int {
  claim result == ((old map).value_of(key) else first) and map.value_of(key) == value
  claim map.obeys_growth_rule(old map) and map.obeys_reseed_limit(old map)
  claim every other: Text {
    other == key or map.value_of(other) == (old map).value_of(other)
  }

  replace(edit map.get_or_insert(key, first), value)
}

// No choice of keys or hashes can leave a table that has grown with more buckets than entries.
pub fn put_all(edit map: SturdyMap<Text, Int>, keys: [Text]) {
  claim map.load().buckets == old map.load().buckets or map.load().buckets < map.size()

  for key in keys {
    invariant map.load().buckets == old map.load().buckets or map.load().buckets < map.size()

    _ = map.put(key, 0)
  }
}

// The health report never understates a lookup's comparisons.
pub fn is_within_reported_bound(map: SturdyMap<Text, Int>, key: Text) -> Bool {
  claim result

  map.comparisons(key) <= map.health().max_comparisons
}

// A search counts its own comparisons. This shows that the count doesn't hide any long walk.
pub fn search(index: KeyIndex<Int>, key: Int, hash: u64) -> Search {
  proved require index.is_valid()
  claim cost.steps() <= result.comparisons + 8

  index.search(key, hash)
}
