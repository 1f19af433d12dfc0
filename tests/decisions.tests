// Compares the remedies and the report with the plain model's. A bucket of 65 is only within the
// limit on crowded entries in a map of 784 or more, so these maps go up to thousands of keys.
import sturdymap { CannotChangeSeed, Cause, SturdyMap, hash_int }
import ./helpers/plain_map { PlainMap }

// Ordinary keys don't collide. A clump is twelve keys that always do. A passing flood collides
// under an even seed, and a lasting one under any.
type Family = ordinary | clumps | passing_flood | lasting_flood

const family_size = 10_000

fn family_hash(key: Int, seed: u64) -> u64 {
  match Family.all[key / family_size] {
    :ordinary => hash_int(key, seed)
    :clumps => hash_int(key - key % 12, seed)
    :passing_flood => hash_int(if seed % 2 == 0 { -1 } else { key }, seed)
    :lasting_flood => hash_int(-2, seed)
  }
}

type Count = Int where 1 <= it <= 80
type Room = Int where 0 <= it <= 5000

// `put` and `count` add a family's next keys, and `remove` takes away its oldest. `drain`
// takes away most of the ordinary keys, and `swing` resizes the table over and over.
type Step =
  | put(Family, Count)
  | count(Family, Count)
  | remove(Family, Count)
  | fill(Count)
  | drain
  | reserve(Room)
  | swing(Count)
  | add_seed(is_odd: Bool)
  | discard_spare_seeds
  | change_seed

// The real map beside the plain ones. Each family has the keys from `removed` up to `added`.
type Trial {
  map: SturdyMap<Int, Int>,
  plain: PlainMap,
  entries: Map<Int, Int> = Map(),
  added: [Int; 4] = [0; 4],
  removed: [Int; 4] = [0; 4],
  seeds_given: u64 = 0,
}

fn Trial.new(seed: u8, max_failures: Size) -> Trial {
  Trial {
    map: SturdyMap.new(family_hash, seed, max_failures),
    plain: PlainMap.new(family_hash, seed, max_failures),
  }
}

fn Trial.take_step(edit self, step: Step) {
  match step {
    :put(family, count) => for _ in 0..count { @add(family, by_put: true) }
    :count(family, count) => for _ in 0..count { @add(family, by_put: false) }
    :remove(family, count) => for _ in 0..count { @remove(family) }
    :fill(count) => for _ in 0..count * 5 { @add(:ordinary, by_put: true) }
    :drain => for _ in 0..@count_of(:ordinary) * 19 / 20 { @remove(:ordinary) }
    :reserve(room) => @reserve(room)
    :swing(count) => for n in 0..count {
      @reserve(if n % 2 == 0 { 8 * @entries.size + 9 } else { 0 })
    }
    :add_seed(is_odd) => {
      @seeds_given += 1
      seed = 1000 + 2 * @seeds_given + u64(is_odd)
      @map.add_seed(seed)
      @plain.add_seed(seed)
    }
    :discard_spare_seeds => {
      @map.discard_spare_seeds()
      @plain.discard_spare_seeds()
    }
    :change_seed => {
      var refusal: CannotChangeSeed? = none
      @map.change_seed() catch reason { refusal = reason }
      expect refusal == @plain.change_seed()
    }
  }

  health = @map.health()
  expect (health.earlier, health.decisions) == @plain.history()
  expect health.diagnosis == @plain.diagnosis()
  expect health.load == @plain.load() and health.trees == @plain.trees()
  expect health.reseeding == @plain.reseeding() and health.reserved == @plain.reserved
  expect @map.keys() == @entries.keys() and @map.values() == @entries.values()
  expect @entries.all((key, value) => @map.get(key) == value)
}

fn Trial.reserve(edit self, room: Size) {
  @map.reserve(room)
  @plain.reserve(room)
}

fn Trial.count_of(self, family: Family) -> Int { @added[Int(family)] - @removed[Int(family)] }

fn Trial.add(edit self, family: Family, by_put: Bool) {
  key = Int(family) * family_size + @added[Int(family)]
  @added[Int(family)] += 1
  if by_put { expect @map.put(key, -key) is none } else { @map.get_or_insert(key, 0) -= key }
  @entries[key] = -key
  @plain.put(key)
}

// Once the family has no keys left, this asks for one that was never added.
fn Trial.remove(edit self, family: Family) {
  key = Int(family) * family_size + @removed[Int(family)]
  if @entries.has(key) { @removed[Int(family)] += 1 }
  expect @map.remove(key) == @entries.swap_remove(key)
  @plain.remove(key)
  expect not @map.has(key)
}

type Steps = List<Step> where it.size <= 20
type Limit = Int where 0 <= it <= 3

test "it decides and reports as the plain map does" (
  seed: u8,
  max_failures: Limit,
  spares: Limit,
  fills: Limit,
  steps: Steps,
) {
  var trial = Trial.new(seed, max_failures)
  for spare in 0..spares { trial.take_step(:add_seed(spare % 2 == 1)) }
  for _ in 0..fills { trial.take_step(:fill(80)) }
  for step in steps { trial.take_step(step) }
}

test "they agree through every cause and outcome, with thousands of keys" {
  var trial = Trial.new(0, max_failures: 2)
  for _ in 0..8 { trial.take_step(:fill(80)) }
  steps: List<Step> = [
    :change_seed,
    :add_seed(false),
    :change_seed,
    :put(:clumps, 36),
    :put(:passing_flood, 70),
    :count(:clumps, 24),
    :add_seed(true),
    :fill(1),
    :add_seed(true),
    :add_seed(false),
    :put(:lasting_flood, 80),
    :put(:clumps, 24),
    :remove(:lasting_flood, 80),
    :remove(:passing_flood, 80),
    :count(:clumps, 24),
    :put(:lasting_flood, 80),
    :put(:clumps, 24),
    :change_seed,
  ]
  for step in steps { trial.take_step(step) }

  expect trial.map.size() > 3000
  for step in [Step.drain, :reserve(5000), :reserve(0)] { trial.take_step(step) }

  health = trial.map.health()
  expect Cause.all.all(cause => health.decisions.any(each => each.cause == cause))
  expect [true, false].all(helped => {
    health.decisions.any(each => each.outcome is :reseeded(_, it_did, _) and it_did == helped)
  })

  // Each of those lines then drops out, except for the failed reseeds.
  for _ in 0..35 { trial.take_step(:swing(2)) }
  earlier = trial.map.health().earlier
  expect earlier.growths > 0 and earlier.shrinks > 0 and earlier.helpful_reseeds > 0
  expect earlier.trees > health.decisions.count(each => each.outcome is :treeified(_))
}
