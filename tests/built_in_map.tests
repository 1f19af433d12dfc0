// Compares the entries with the built-in Map's. decisions.tests compares the remedies.
import sturdymap { RepeatedSeed, SturdyMap }
import ./helpers/hashes { Quality, hash_with }

type SmallKey = Int where 0 <= it < 100

// A run touches 24 keys in a row, so that a few steps are enough to call for every remedy.
type Step =
  | put(SmallKey, u8)
  | count(SmallKey)
  | remove(SmallKey)
  | put_run(SmallKey)
  | remove_run(SmallKey)
  | add_seed(u8)
  | discard_spare_seeds
  | change_seed
  | reserve(u8)

test "it agrees with the built-in Map, whatever the hash" (
  quality: Quality,
  seed: u8,
  steps: List<Step>,
) {
  var map = SturdyMap<Int, Int>.new(hash_with(_, _, quality), seed)
  var built_in = Map<Int, Int>(), seeds = Set.of([seed]), reserved = 0
  for step in steps {
    match step {
      :put(key, value) => expect map.put(key, value) == built_in.put(key, value)
      :count(key) => {
        map.get_or_insert(key, 0) += 1
        built_in.get_or_insert(key, 0) += 1
      }
      :remove(key) => expect map.remove(key) == built_in.swap_remove(key)
      :put_run(start) => for key in start..start + 24 {
        expect map.put(key, key * start) == built_in.put(key, key * start)
      }
      :remove_run(start) => for key in start..start + 24 {
        expect map.remove(key) == built_in.swap_remove(key)
      }
      :add_seed(spare) => if seeds.has(spare) {
        expect map.add_seed(spare) fails RepeatedSeed {}
      } else {
        map.add_seed(spare)
        seeds.add(spare)
      }
      :discard_spare_seeds => map.discard_spare_seeds()
      // decisions.tests checks when this is refused. Either way, the entries have to stay.
      :change_seed => map.change_seed() catch _ {}
      :reserve(entries) => {
        map.reserve(entries)
        reserved = entries
      }
    }

    expect map.size() == built_in.size
    expect map.keys() == built_in.keys() and map.values() == built_in.values()
    health = map.health()

    // The table has room for what's reserved. If half of it would do, it isn't mostly empty.
    buckets = health.load.buckets
    expect buckets >= 4 and reserved <= 2 * buckets
    expect buckets == 4 or reserved > buckets or buckets <= 4 * built_in.size
    for key in 0..124 {
      expect map.get(key) == built_in.get(key)
      expect map.comparisons(key) <= health.max_comparisons
    }
  }
}
