// The rules that every call on a map obeys, and the terms that its claims are written in. They
// repeat the policy's numbers on purpose, so that a slip in policy.stet can't change both.

part of sturdymap

// What a call asks for, besides storing or removing an entry.
pub spec type Request = nothing | room(entries: Int) | new_seed | no_spares

// All the rules on how one call may change a map. A new rule only has to be added here.
pub spec fn SturdyMap.obeys_the_rules(self, before: SturdyMap<K, V>, request: Request) -> Bool {
  cause = @cause_since(before, request)
  @has_right_reservation(before, request)
    and @has_right_table(before, cause)
    and @stays_in_proportion(before)
    and @has_right_seeds(before, request, cause)
    and @has_right_failures(before, cause)
    and @revives_no_seed(before)
    and @reports_its_remedy(before, cause)
    and @accounts_for_its_remedy(before)
    and @blames_no_flood_on_chance(before)
}

// Which remedy is due

// Why a call has to apply a remedy, or none if it mustn't.
spec fn SturdyMap.cause_since(self, before: SturdyMap<K, V>, request: Request) -> Cause? {
  (buckets, floor) = (before.load().buckets, @reservation.floor)
  if request is :new_seed { return :requested }
  if request is :room(_) and buckets < floor { return :reserved }
  if @key_added_since(before) is some(key) {
    return cause_of(before.measures_with(key), before.reseeding())
  }

  may_shrink = request is :room(_) or @size() < before.size()
  if may_shrink and buckets > 4 * @size() and buckets > floor { :mostly_empty } else { none }
}

// The table in README.md's "How it decides".
pub spec fn cause_of(measures: Measures, seeds: Reseeding) -> Cause? {
  Measures { entries, buckets, crowded, is_flooded } = measures
  if entries > 2 * buckets { return :full_table }
  if crowded == 0 { return none }
  if crowded <= 16 + entries / 16 and not is_flooded { return :chance }
  if seeds.spare_seeds > 0 and seeds.failures < seeds.max_failures { return :unlucky_seed }
  if seeds.failures == seeds.max_failures and seeds.failures >= 1 { return :weak_hash }
  :undetermined
}

spec fn calls_for_reseed(cause: Cause?) -> Bool { cause == :unlucky_seed or cause == :requested }

// The rules on the table's size

// The reservation only changes on request.
spec fn SturdyMap.has_right_reservation(self, before: SturdyMap<K, V>, request: Request) -> Bool {
  if request is :room(entries) { return @reservation.entries == entries }
  @reservation == before.reservation
}

// Three causes resize the table, and no other does. Unless it's rebuilt, it measures just what a
// new key made it.
spec fn SturdyMap.has_right_table(self, before: SturdyMap<K, V>, cause: Cause?) -> Bool {
  (was, now) = (before.load().buckets, @load().buckets)
  if cause == :full_table { return now == 2 * was }
  if cause == :reserved { return now == @reservation.floor }
  if cause == :mostly_empty { return @has_smallest_table() }
  if not calls_for_reseed(cause) and @key_added_since(before) is some(key) {
    return @measures() == before.measures_with(key)
  }

  now == was
}

// However large the map once was, its table doesn't outlast its entries.
spec fn SturdyMap.stays_in_proportion(self, before: SturdyMap<K, V>) -> Bool {
  not before.is_in_proportion() or @is_in_proportion()
}

// The rules on seeds

// A reseed takes the oldest spare seed. Otherwise the seed stays, and the spares only go on
// request.
spec fn SturdyMap.has_right_seeds(
  self,
  before: SturdyMap<K, V>,
  request: Request,
  cause: Cause?,
) -> Bool {
  (was, now) = (before.seeds.spares(), @seeds.spares())
  if calls_for_reseed(cause) { return was == [@seed()] + now }
  @seed() == before.seed() and if request is :no_spares { now == [] } else { was.is_prefix_of(now) }
}

// A reseed is only tried below the limit on failures. It counts as one exactly when it leaves too
// many entries crowded or one bucket large, and no failure is forgotten.
spec fn SturdyMap.has_right_failures(self, before: SturdyMap<K, V>, cause: Cause?) -> Bool {
  (was, now) = (before.reseeding(), @reseeding())
  if now.max_failures != was.max_failures { return false }
  if not calls_for_reseed(cause) { return now.failures == was.failures }

  max_crowded = if cause == :requested { 16 + @size() / 16 } else { 8 + @size() / 32 }
  failed = @load().crowded > max_crowded or @has_bucket_above(32)
  was.failures < was.max_failures and now.failures == was.failures + Int(failed)
}

// A retired seed never comes back.
spec fn SturdyMap.revives_no_seed(self, before: SturdyMap<K, V>) -> Bool {
  every seed: u64 { not before.has_retired(seed) or @has_retired(seed) }
}

// The rules on the report

// A call that rebuilt the table or made a tree has said so, with the cause and the counts that it
// went by. Nothing else changes the history.
spec fn SturdyMap.reports_its_remedy(self, before: SturdyMap<K, V>, due: Cause?) -> Bool {
  if not @was_rebuilt_since(before) and @trees_made_since(before) == 0 {
    return @history == before.history
  }

  cause = due else return false
  if not @was_rebuilt_since(before) {
    return @trees_made_since(before) == 1
      and @history.has_counted_tree(cause, @load(), before.history)
  }

  line = @history.decisions.last() else return false
  @history.has_added(line, before.history)
    and line.cause == cause
    and @was_rebuilt_at(line.load, before)
    and @was_rebuilt_with(line.outcome, before)
}

// This was the load just before the rebuild. `remove` claims for itself how many entries it left
// crowded, since that depends on its key.
spec fn SturdyMap.was_rebuilt_at(self, load: Load, before: SturdyMap<K, V>) -> Bool {
  load.entries == @size()
    and load.buckets == before.load().buckets
    and if @key_added_since(before) is some(key) {
      load.crowded == before.measures_with(key).crowded
    } else {
      @size() < before.size() or load.crowded == before.load().crowded
    }
}

// This is what came of the rebuild.
spec fn SturdyMap.was_rebuilt_with(self, outcome: Outcome, before: SturdyMap<K, V>) -> Bool {
  match outcome {
    :grew(after) => after == @load() and after.buckets > before.load().buckets
    :shrank(after) => after == @load() and after.buckets < before.load().buckets
    :reseeded(after, helped, largest) => after == @load()
      and @seed() != before.seed()
      and helped == (@reseeding().failures == before.reseeding().failures)
      and before.has_largest_bucket(largest.before, new_key: @key_added_since(before))
      and @has_largest_bucket(largest.after, new_key: none)
    :treeified(_) => false
  }
}

// Whichever lines have dropped out, the totals and the lines together count just what the call did.
spec fn SturdyMap.accounts_for_its_remedy(self, before: SturdyMap<K, V>) -> Bool {
  (was, now) = (before.history, @history)
  new_buckets = @load().buckets - before.load().buckets
  reseeds = Int(@seed() != before.seed())
  failures = @reseeding().failures - before.reseeding().failures
  trees = if @was_rebuilt_since(before) { 0 } else { @trees_made_since(before) }
  now.total(:growth) == was.total(:growth) + Int(new_buckets > 0)
    and now.total(:shrink) == was.total(:shrink) + Int(new_buckets < 0)
    and now.total(:failed_reseed) == was.total(:failed_reseed) + failures
    and now.total(:helpful_reseed) == was.total(:helpful_reseed) + reseeds - failures
    and now.total(:tree) == was.total(:tree) + trees
}

// A call that leaves a bucket of more than 64 records nothing as chance.
spec fn SturdyMap.blames_no_flood_on_chance(self, before: SturdyMap<K, V>) -> Bool {
  not @has_bucket_above(64) or @history.has_nothing_new_on(:chance, before.history)
}

// What each function that rebuilds the table claims, so that its callers keep those three rules.
spec fn SturdyMap.has_recorded_rebuild(self, before: SturdyMap<K, V>, cause: Cause) -> Bool {
  @reports_its_remedy(before, cause)
    and @accounts_for_its_remedy(before)
    and @history.has_nothing_new_on(:chance, before.history)
}

// Terms for entries and seeds

// What the map holds for a key. proved.stet shows that `get` returns it.
pub spec fn SturdyMap.value_of(self, key: K) -> V? { @values().get(try @keys().find(key)) }

pub spec fn SturdyMap.has_entries_of(self, before: SturdyMap<K, V>) -> Bool {
  @keys() == before.keys() and identical(@values(), before.values())
}

spec fn SturdyMap.key_added_since(self, before: SturdyMap<K, V>) -> K? {
  @keys().get(before.size())
}

// The seed that's in use.
pub spec fn SturdyMap.seed(self) -> u64 { @hasher.seed }

pub spec fn SturdyMap.was_given(self, seed: u64) -> Bool { @seeds.was_given(seed) }

// The seed has been discarded or replaced.
pub spec fn SturdyMap.has_retired(self, seed: u64) -> Bool {
  @was_given(seed) and not @seeds.spares().has(seed) and seed != @seed()
}

// The seed, the spare seeds and the failures are as they were.
pub spec fn SturdyMap.has_seeds_of(self, before: SturdyMap<K, V>) -> Bool {
  @seed() == before.seed() and identical(@seeds, before.seeds)
}

// Terms for the table

// The table is at its floor, or else above it with at most 4 buckets for each entry.
pub spec fn SturdyMap.is_in_proportion(self) -> Bool {
  @load().buckets == @reservation.floor or @reservation.floor < @load().buckets <= 4 * @size()
}

// The table's size is the smallest power of two that's at least the entries and the floor.
spec fn SturdyMap.has_smallest_table(self) -> Bool {
  (buckets, floor) = (@load().buckets, @reservation.floor)
  buckets.is_power_of_two()
    and buckets >= max(@size(), floor)
    and (buckets == floor or buckets / 2 < @size())
}

spec fn SturdyMap.was_rebuilt_since(self, before: SturdyMap<K, V>) -> Bool {
  @load().buckets != before.load().buckets or @seed() != before.seed()
}

spec fn SturdyMap.trees_made_since(self, before: SturdyMap<K, V>) -> Int {
  max(@index.tree_count() - before.index.tree_count(), 0)
}

// The maps have the same counts, history and buckets. Their seeds, keys and values may differ.
pub spec fn SturdyMap.has_shape_of(self, other: SturdyMap<K, V>) -> Bool {
  @size() == other.size()
    and @reseeding() == other.reseeding()
    and @reservation == other.reservation
    and @history == other.history
    and identical(@index.groups, other.index.groups)
    and identical(@index.spills, other.index.spills)
}

// Terms for crowding

// What a diagnosis goes by.
pub spec data Measures { entries: Int, buckets: Int, crowded: Int, is_flooded: Bool }

pub spec fn SturdyMap.measures(self) -> Measures {
  Load { entries, buckets, crowded } = @load()
  Measures { entries, buckets, crowded, is_flooded: @has_bucket_above(64) }
}

// What the map would measure if it took a new key, and applied no remedy.
pub spec fn SturdyMap.measures_with(self, key: K) -> Measures {
  (now, size) = (@measures(), @bucket_size_of(key) + 1)
  Measures {
    entries: now.entries + 1,
    buckets: now.buckets,
    crowded: now.crowded + crowding_step(size),
    is_flooded: now.is_flooded or size > 64,
  }
}

// The crowded entries that would be left if the map lost a key that it has, and didn't shrink.
pub spec fn SturdyMap.crowded_without(self, key: K) -> Int {
  @load().crowded - crowding_step(@bucket_size_of(key))
}

// How many entries there are in the bucket that this key leads to.
spec fn SturdyMap.bucket_size_of(self, key: K) -> Int {
  @index.bucket_size_at(@index.home(@hasher.hash(key)))
}

pub spec fn SturdyMap.has_bucket_above(self, limit: Int) -> Bool {
  opaque
  @index.has_bucket_above(limit)
}

// The largest bucket has this size, once the new key, if there is one, has joined its own.
spec fn SturdyMap.has_largest_bucket(self, size: Int, new_key: K?) -> Bool {
  if @has_bucket_above(size) { return false }
  key = new_key else return @has_bucket_above(size - 1)
  joined = @bucket_size_of(key) + 1
  size == joined or (size > joined and @has_bucket_above(size - 1))
}
