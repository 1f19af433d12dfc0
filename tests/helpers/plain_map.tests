// What a map decides and reports, worked out from README.md and NOTES.md. It keeps only the size of
// each bucket, and shares no code with the real map.
import splitmix
import sturdymap {
  CannotChangeSeed, Cause, Decision, LargestBucket, Load, Outcome, Reseeding, Totals,
}

pub type PlainMap {
  hash: fn(Int, u64) -> u64,
  seed: u64,
  max_failures: Size,
  keys: Set<Int> = Set(),
  sizes: List<Size> = [0, 0, 0, 0],
  spares: List<u64> = [],
  failures: Size = 0,
  pub readonly reserved: Size = 0,
  // Every line that there has ever been.
  decisions: List<Decision> = [],
}

pub fn PlainMap.new(take hash: fn(Int, u64) -> u64, seed: u64, max_failures: Size) -> PlainMap {
  PlainMap { hash, seed, max_failures }
}

pub fn PlainMap.add_seed(edit self, seed: u64) { @spares.push(seed) }

pub fn PlainMap.discard_spare_seeds(edit self) { @spares = [] }

// Returns the reason if it's refused.
pub fn PlainMap.change_seed(edit self) -> CannotChangeSeed? {
  if @failures == @max_failures { return :reseeding_stopped(@max_failures) }
  if @spares.is_empty() { return :no_spare_seed }
  load = @load()
  outcome = @reseed(max_crowded: 16 + load.entries / 16)
  @decisions.push(Decision { cause: :requested, load, outcome })
  none
}

pub fn PlainMap.reserve(edit self, entries: Size) {
  @reserved = entries
  load = @load()
  if load.buckets < @floor() {
    @recount(@floor())
    @decisions.push(Decision { cause: :reserved, load, outcome: :grew(@load()) })
  }

  @shrink_if_mostly_empty()
}

pub fn PlainMap.remove(edit self, key: Int) {
  if not @keys.has(key) { return }
  _ = @keys.swap_remove(key)
  @sizes[@home(key)] -= 1
  @shrink_if_mostly_empty()
}

pub fn PlainMap.put(edit self, key: Int) {
  if @keys.has(key) { return }
  @keys.add(key)
  @sizes[@home(key)] += 1
  cause = @diagnosis() else return
  load = @load()
  match cause {
    :full_table => @decisions.push(Decision { cause, load, outcome: @grow() })
    :unlucky_seed => {
      outcome = @reseed(max_crowded: 8 + load.entries / 32)
      @decisions.push(Decision { cause, load, outcome })
    }
    :chance | :weak_hash | :undetermined => if @sizes[@home(key)] == 9 { @count_tree(cause, load) }
    :mostly_empty | :reserved | :requested => panic("that isn't a diagnosis")
  }
}

pub fn PlainMap.load(self) -> Load {
  crowded = @sizes.sum(size => if size > 8 { size } else { 0 })
  Load { entries: @keys.size, buckets: @sizes.size, crowded }
}

pub fn PlainMap.trees(self) -> Size { @sizes.count(size => size > 8) }

pub fn PlainMap.reseeding(self) -> Reseeding {
  Reseeding { spare_seeds: @spares.size, failures: @failures, max_failures: @max_failures }
}

// The report's totals and lines.
pub fn PlainMap.history(self) -> (Totals, List<Decision>) {
  var totals = Totals {}, lines = List<Decision>()
  var to_drop = @decisions.count(each => each.outcome is not :reseeded(_, false, _)) - 64
  for decision in @decisions {
    if to_drop <= 0 or decision.outcome is :reseeded(_, false, _) {
      lines.push(decision)
      continue
    }

    to_drop -= 1
    match decision.outcome {
      :grew(_) => totals.growths += 1
      :shrank(_) => totals.shrinks += 1
      :reseeded(_, _, _) => totals.helpful_reseeds += 1
      :treeified(times) => totals.trees += times
    }
  }

  (totals, lines)
}

pub fn PlainMap.diagnosis(self) -> Cause? {
  Load { entries, buckets, crowded } = @load()
  if entries > 2 * buckets { return :full_table }
  if crowded == 0 { return none }
  if crowded <= 16 + entries / 16 and @largest() <= 64 { return :chance }
  if @spares.size > 0 and @failures < @max_failures { return :unlucky_seed }
  if @failures == @max_failures and @failures > 0 { :weak_hash } else { :undetermined }
}

fn PlainMap.grow(edit self) -> Outcome {
  @recount(@sizes.size * 2)
  :grew(@load())
}

fn PlainMap.shrink_if_mostly_empty(edit self) {
  load = @load()
  if load.buckets <= 4 * load.entries or load.buckets == @floor() { return }
  @recount(first_power_of_two(size => size >= load.entries and size >= @floor()))
  @decisions.push(Decision { cause: :mostly_empty, load, outcome: :shrank(@load()) })
}

fn PlainMap.floor(self) -> Size {
  first_power_of_two(size => size >= 4 and @reserved <= 2 * size)
}

fn first_power_of_two(will_do: fn(Int) -> Bool) -> Size {
  for exponent in 0..40 {
    if will_do(1 << exponent) { return 1 << exponent }
  }

  panic("no table is large enough")
}

fn PlainMap.reseed(edit self, max_crowded: Int) -> Outcome {
  before = @largest()
  @seed = @spares.remove(0)
  @recount(@sizes.size)
  failed = @load().crowded > max_crowded or @largest() > 32
  if failed { @failures += 1 }
  :reseeded(@load(), not failed, LargestBucket { before, after: @largest() })
}

fn PlainMap.count_tree(edit self, cause: Cause, load: Load) {
  last_rebuild = @decisions.find_last_where(each => each.outcome is not :treeified(_)) else -1
  for edit decision in @decisions[last_rebuild + 1..] {
    if decision.cause == cause and decision.outcome is :treeified(times) {
      decision = Decision { cause, load, outcome: :treeified(times + 1) }
      return
    }
  }

  @decisions.push(Decision { cause, load, outcome: :treeified(1) })
}

fn PlainMap.recount(edit self, buckets: Size) {
  @sizes = List.filled(buckets, 0)
  for key in @keys { @sizes[@home(key)] += 1 }
}

fn PlainMap.largest(self) -> Size { @sizes.max() else panic("a table has buckets") }

fn PlainMap.home(self, key: Int) -> Size { bucket_of(@hash(key, @seed), @seed, @sizes.size) }

// The bucket that a map with this seed gives a key with this hash.
pub fn bucket_of(hash: u64, seed: u64, buckets: Size) -> Size {
  salt = splitmix.mix(seed ^ 0xc2b6_5f1d_8e47_a939)
  Int(splitmix.mix(splitmix.mix(hash ^ salt) ^ salt) % u64(buckets))
}
