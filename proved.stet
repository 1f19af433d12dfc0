// Laws that can't be claims of one method. This file is only here for its proofs.

import ./sturdymap { SturdyMap }

// `get` and `get_or_insert` lend a place, so they can't have claims of their own.

pub fn get(map: SturdyMap<Text, Int>, key: Text) -> Int? {
  claim result == map.value_of(key)

  map.get(key)
}

pub fn write_through_get(edit map: SturdyMap<Text, Int>, key: Text, value: Int) {
  claim map.keys() == old map.keys()
  claim if map.keys().has(key) { map.value_of(key) == value }
  claim every other: Text {
    other == key or map.value_of(other) == (old map).value_of(other)
  }

  if edit map.get(key) is some(stored) { stored = value }
}

pub fn write_through_get_or_insert(
  edit map: SturdyMap<Text, Int>,
  key: Text,
  first: Int,
  value: Int,
) -> Int {
  claim result == ((old map).value_of(key) else first) and map.value_of(key) == value
  claim every other: Text {
    other == key or map.value_of(other) == (old map).value_of(other)
  }

  replace(edit map.get_or_insert(key, first), value)
}
