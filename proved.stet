// Laws that can't be claims of one method. This file is only here for its proofs.

// These cover the whole package. In sturdymap.stet they would also bind each program that imports
// it, whose release would then fail on the guards of the functions that are inlined there.
must only panic explicitly
must terminate

import ./history
import ./storage/compare { comparisons_made }
import ./storage/key_index
import ./sturdymap { CannotChangeSeed, RepeatedSeed, SturdyMap }

// A proof covers the hash functions that some code stores. This one gives each key any hash under
// each seed, so the proofs cover whatever an attacker might arrange.
pub fn map_with_any_hash(
  hashes: [(Text, u64, u64)],
  seed: u64,
  max_failed_reseeds: Size,
) -> SturdyMap<Text, Int> {
  SturdyMap.new(listed_hash(_, _, hashes), seed, max_failed_reseeds)
}

fn listed_hash(key: Text, seed: u64, hashes: [(Text, u64, u64)]) -> u64 {
  for (listed_key, listed_seed, hash) in hashes {
    if listed_key == key and listed_seed == seed { return hash }
  }

  0
}

// A removed key is gone. This call also has the claims of `remove` and `has` proved for that map.
pub fn has_after_remove(edit map: SturdyMap<Text, Int>, key: Text) -> Bool {
  claim not result

  _ = map.remove(key)
  map.has(key)
}

// A map that has given up on reseeding leaves a new seed unused.
pub fn add_seed_then_put(edit map: SturdyMap<Text, Int>, seed: u64, key: Text) fails RepeatedSeed {
  spec was = old map.reseeding()

  claim if succeeds and was.failures == was.max_failures {
    map.reseeding().spare_seeds == was.spare_seeds + 1
  }

  map.add_seed(seed)
  _ = map.put(key, 0)
}

// README.md's steps for leaked spare seeds. Whatever keys the map holds, they end on the fresh
// seed, unless reseeding had already stopped.
pub fn replace_leaked_seeds(edit map: SturdyMap<Text, Int>, fresh: u64)
    fails RepeatedSeed | CannotChangeSeed {
  spec was = old map.reseeding()

  claim succeeds == (not (old map).was_given(fresh) and was.failures < was.max_failures)
  claim if succeeds { map.seed() == fresh and map.reseeding().spare_seeds == 0 }

  map.discard_spare_seeds()
  map.add_seed(fresh)
  map.change_seed()
}

// `get` and `get_or_insert` lend a place, so they can't have claims of their own.

pub fn get(map: SturdyMap<Text, Int>, key: Text) -> Int? {
  claim result == map.value_of(key)
  claim if succeeds { comparisons_made() == map.comparisons(key) }

  map.get(key)
}

pub fn write_through_get(edit map: SturdyMap<Text, Int>, key: Text, value: Int) {
  claim map.keys() == old map.keys()
  claim if map.keys().has(key) { map.value_of(key) == value }
  claim map.obeys_the_rules(old map, :nothing)
  claim every other: Text {
    other == key or map.value_of(other) == (old map).value_of(other)
  }

  if edit map.get(key) is some(stored) { stored = value }
}

pub fn write_through_get_or_insert(
  edit map: SturdyMap<Text, Int>,
  key: Text,
  first: Int,
  value: Int,
) -> Int {
  claim result == ((old map).value_of(key) else first) and map.value_of(key) == value
  claim if succeeds and (old map).keys().has(key) {
    comparisons_made() == (old map).comparisons(key)
  }

  claim map.obeys_the_rules(old map, :nothing)
  claim every other: Text {
    other == key or map.value_of(other) == (old map).value_of(other)
  }

  replace(edit map.get_or_insert(key, first), value)
}

// These two harms are ruled out by the rules, whichever call obeys them.

// A table only grows by itself when it's full, and only shrinks by itself when it loses an entry.
pub proof fn collisions_never_resize(before: SturdyMap<Text, Int>, after: SturdyMap<Text, Int>) {
  spec (was, now) = (before.load().buckets, after.load().buckets)

  require after.obeys_the_rules(before, :nothing)

  claim if now > was { now == 2 * was and after.size() > 2 * was }
  claim if now < was { after.size() < before.size() }
}

// A new key never leaves a bucket of more than 64 unanswered while a seed could be tried.
pub proof fn floods_are_answered(before: SturdyMap<Text, Int>, after: SturdyMap<Text, Int>) {
  spec was = before.reseeding()

  require after.obeys_the_rules(before, :nothing)
  require after.size() > before.size() and after.has_bucket_above(64)
  require was.spare_seeds > 0 and was.failures < was.max_failures

  claim after.load().buckets > before.load().buckets
    or after.reseeding().spare_seeds < was.spare_seeds
}

// No choice of keys or hashes can leave a table that has grown with more buckets than entries.
pub fn put_all(edit map: SturdyMap<Text, Int>, keys: [Text]) {
  claim map.load().buckets == old map.load().buckets or map.load().buckets < map.size()

  for key in keys { _ = map.put(key, 0) }
}

// The health report never understates a lookup's comparisons.
pub fn is_within_reported_bound(map: SturdyMap<Text, Int>, key: Text) -> Bool {
  claim result

  map.comparisons(key) <= map.health().max_comparisons
}

// The report gives away no seed, key or value, since it's the same whatever they are.
pub proof fn report_keeps_secrets(a: SturdyMap<Text, Int>, b: SturdyMap<Text, Int>) {
  require a.has_shape_of(b)
  claim a.health() == b.health()
}

pub type Call =
  | add_seed(u64)
  | discard_spare_seeds
  | change_seed
  | reserve(Int)
  | put(Text, Int)
  | remove(Text)
  | get_or_insert(Text, Int)
  | look_up(Text)
  | report

// Whatever the keys and their hashes, every call ends, and none panics unless it runs out of room.
// The only recursion goes down one tree.
pub fn make_call(edit map: SturdyMap<Text, Int>, call: Call) {
  claim terminates
  claim never panics except [
    key_index.too_many_entries,
    history.too_many_remedies,
    "deep recursion",
  ]
  claim before key_index.too_many_entries() { (old map).size() == 1 << 32 }

  match call {
    :add_seed(seed) => map.add_seed(seed) catch _ {}
    :discard_spare_seeds => map.discard_spare_seeds()
    :change_seed => map.change_seed() catch _ {}
    :reserve(entries) => map.reserve(entries) catch _ {}
    :put(key, value) => _ = map.put(key, value)
    :remove(key) => _ = map.remove(key)
    :get_or_insert(key, value) => _ = map.get_or_insert(key, value)
    :look_up(key) => _ = (map.get(key), map.has(key), map.comparisons(key))
    :report => _ = "{map.health()}"
  }
}
