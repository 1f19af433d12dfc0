// The definitions that the claims in sturdymap.stet are written in. They repeat the policy's
// numbers on purpose, so that a slip in policy.stet can't change both.

part of sturdymap

// What the map holds for a key. proved.stet shows that `get` returns it.
pub spec fn SturdyMap.value_of(self, key: K) -> V? { @values().get(try @keys().find(key)) }

pub spec fn SturdyMap.has_entries_of(self, before: SturdyMap<K, V>) -> Bool {
  @keys() == before.keys() and identical(@values(), before.values())
}

// The seed that the map hashes by.
pub spec fn SturdyMap.seed(self) -> u64 { @hasher.seed }

pub spec fn SturdyMap.was_given(self, seed: u64) -> Bool { @seeds.was_given(seed) }

// The seed has been discarded or replaced.
pub spec fn SturdyMap.has_retired(self, seed: u64) -> Bool {
  @was_given(seed) and not @seeds.spares().has(seed) and seed != @seed()
}

// A retired seed never comes back.
pub spec fn SturdyMap.revives_no_seed(self, before: SturdyMap<K, V>) -> Bool {
  every seed: u64 { not before.has_retired(seed) or @has_retired(seed) }
}

// The seed, the spare seeds and the failures are as they were.
pub spec fn SturdyMap.has_seeds_of(self, before: SturdyMap<K, V>) -> Bool {
  @hasher.seed == before.hasher.seed and identical(@seeds, before.seeds)
}

pub spec fn SturdyMap.has_reservation_of(self, before: SturdyMap<K, V>) -> Bool {
  @reservation == before.reservation
}

// The table is at its floor, or else above it with at most 4 buckets for each entry.
pub spec fn SturdyMap.is_in_proportion(self) -> Bool {
  @load().buckets == @reservation.floor or @reservation.floor < @load().buckets <= 4 * @size()
}

// The table still has this many buckets, unless that would be mostly empty and above the floor.
// Then its size is the smallest power of two that's at least the entries and the floor.
pub spec fn SturdyMap.shrank_if_mostly_empty(self, buckets_before: Int) -> Bool {
  (buckets, floor) = (@load().buckets, @reservation.floor)
  if buckets_before <= 4 * @size() or buckets_before <= floor { return buckets == buckets_before }
  buckets.is_power_of_two()
    and buckets >= max(@size(), floor)
    and (buckets == floor or buckets / 2 < @size())
}

// The table has kept its size, unless it would have had more than two entries for each bucket, or
// it shrank on losing one.
pub spec fn SturdyMap.obeys_growth_rule(self, before: SturdyMap<K, V>) -> Bool {
  buckets = before.load().buckets
  @load().buckets == buckets
    or (@load().buckets == 2 * buckets and @size() > 2 * buckets)
    or (@load().buckets < buckets and @size() < before.size())
}

// A new seed uses up a spare, and is only tried below the limit. It counts as a failure exactly
// when it leaves the table crowded or one bucket large, and no failure is forgotten. The limit on
// crowding is lower if a new key set it off.
pub spec fn SturdyMap.obeys_reseed_limit(self, before: SturdyMap<K, V>) -> Bool {
  (was, now) = (before.reseeding(), @reseeding())
  if now.max_failures != was.max_failures { return false }
  if now.spare_seeds >= was.spare_seeds {
    return @hasher.seed == before.hasher.seed and now.failures == was.failures
  }

  max_crowded = if @size() > before.size() { 8 + @size() / 32 } else { 16 + @size() / 16 }
  was.failures < was.max_failures
    and now.spare_seeds == was.spare_seeds - 1
    and now.failures == was.failures + Int(@load().crowded > max_crowded or @has_bucket_above(32))
}

// A call that leaves a bucket above 64 records nothing as chance. If it added a key while a seed
// could be tried, it has grown the table or tried that seed.
pub spec fn SturdyMap.answers_floods(self, before: SturdyMap<K, V>) -> Bool {
  if not @has_bucket_above(64) { return true }
  was = before.reseeding()
  had_to_act = @size() > before.size() and was.spare_seeds > 0 and was.failures < was.max_failures
  acted = @load().buckets > before.load().buckets or @reseeding().spare_seeds < was.spare_seeds
  (acted or not had_to_act) and @history.has_nothing_new_on(:chance, before.history)
}

// A new key makes the table grow exactly when it's full, and brings in the oldest spare seed
// exactly when the seed is the suspect. A removal shrinks it exactly when it's mostly empty and
// above its floor. Besides `reserve` and `change_seed`, no other call does any of those.
pub spec fn SturdyMap.applies_the_right_remedy(self, before: SturdyMap<K, V>) -> Bool {
  if @size() < before.size() {
    return @shrank_if_mostly_empty(before.load().buckets) and @has_seeds_of(before)
  }

  cause = if @key_added_since(before) is some(key) {
    cause_of(before.measures_with(key), before.reseeding())
  } else {
    none
  }

  @load().buckets == before.load().buckets * (if cause == :full_table { 2 } else { 1 })
    and if cause == :unlucky_seed {
      before.seeds.spares() == [@hasher.seed] + @seeds.spares()
    } else {
      @hasher.seed == before.hasher.seed and before.seeds.spares().is_prefix_of(@seeds.spares())
    }
}

// A call that resized the table, reseeded it or made a tree has said so in the report, with the
// cause and the counts that it went by. Nothing else changes the report's history.
pub spec fn SturdyMap.reports_its_remedy(self, before: SturdyMap<K, V>) -> Bool {
  resized = @load().buckets != before.load().buckets
  reseeded = @reseeding().spare_seeds < before.reseeding().spare_seeds
  new_trees = @index.tree_count() - before.index.tree_count()
  if not resized and not reseeded and new_trees <= 0 { return @history == before.history }

  key = @key_added_since(before)
    else return if resized {
      not reseeded and @reports_resize(before)
    } else {
      reseeded and @reports_change_of_seed(before)
    }

  measures = before.measures_with(key)
  cause = cause_of(measures, before.reseeding()) else return false
  crowded = Size.of(measures.crowded) else return false
  load = Load { entries: @size(), buckets: before.load().buckets, crowded }
  if not resized and not reseeded {
    return new_trees == 1 and @history.has_counted_tree(cause, load, before.history)
  }

  outcome = @history.decisions.last()?.outcome else return false
  @history.has_added(Decision { cause, load, outcome }, before.history) and match outcome {
    :grew(after) => @load().buckets > before.load().buckets and after == @load()
    :reseeded(after, helped, largest) => reseeded
      and after == @load()
      and helped == (@reseeding().failures == before.reseeding().failures)
      and before.has_largest_bucket_with(key, largest.before)
      and @has_largest_bucket(largest.after)
    :treeified(_) | :shrank(_) => false
  }
}

// The line for a resize that no new key set off. `remove` says how crowded it left the table.
spec fn SturdyMap.reports_resize(self, before: SturdyMap<K, V>) -> Bool {
  line = @history.decisions.last() else return false
  @history.has_added(line, before.history)
    and line.load.entries == @size()
    and line.load.buckets == before.load().buckets
    and (@size() < before.size() or line.load.crowded == before.load().crowded)
    and if @load().buckets > before.load().buckets {
      line.cause == :reserved and line.outcome == :grew(@load())
    } else {
      line.cause == :mostly_empty and line.outcome == :shrank(@load())
    }
}

// The line for a reseed that no new key set off.
spec fn SturdyMap.reports_change_of_seed(self, before: SturdyMap<K, V>) -> Bool {
  line = @history.decisions.last() else return false
  :reseeded(after, helped, largest) = line.outcome else return false
  @history.has_added(line, before.history)
    and line.cause == :requested
    and line.load == before.load()
    and after == @load()
    and helped == (@reseeding().failures == before.reseeding().failures)
    and before.has_largest_bucket(largest.before)
    and @has_largest_bucket(largest.after)
}

// Whichever lines have dropped out, the totals and the lines together count just what the call did.
pub spec fn SturdyMap.accounts_for_its_remedy(self, before: SturdyMap<K, V>) -> Bool {
  (was, now) = (before.history, @history)
  new_buckets = @load().buckets - before.load().buckets
  reseeds = max(before.reseeding().spare_seeds - @reseeding().spare_seeds, 0)
  failures = @reseeding().failures - before.reseeding().failures
  new_trees = max(@index.tree_count() - before.index.tree_count(), 0)
  now.total(:growth) == was.total(:growth) + Int(new_buckets > 0)
    and now.total(:shrink) == was.total(:shrink) + Int(new_buckets < 0)
    and now.total(:failed_reseed) == was.total(:failed_reseed) + failures
    and now.total(:helpful_reseed) == was.total(:helpful_reseed) + reseeds - failures
    and now.total(:tree)
      == was.total(:tree) + (if new_buckets == 0 and reseeds == 0 { new_trees } else { 0 })
}

// What a diagnosis goes by.
pub spec data Measures { entries: Int, buckets: Int, crowded: Int, is_flooded: Bool }

// The table in README.md.
pub spec fn cause_of(measures: Measures, seeds: Reseeding) -> Cause? {
  Measures { entries, buckets, crowded, is_flooded } = measures
  if entries > 2 * buckets { return :full_table }
  if crowded == 0 { return none }
  if crowded <= 16 + entries / 16 and not is_flooded { return :chance }
  if seeds.spare_seeds > 0 and seeds.failures < seeds.max_failures { return :unlucky_seed }
  if seeds.failures == seeds.max_failures and seeds.failures >= 1 { return :weak_hash }
  :undetermined
}

pub spec fn SturdyMap.measures(self) -> Measures {
  Load { entries, buckets, crowded } = @load()
  Measures { entries, buckets, crowded, is_flooded: @has_bucket_above(64) }
}

// What the map would measure if it took a new key, and applied no remedy.
pub spec fn SturdyMap.measures_with(self, key: K) -> Measures {
  (now, size) = (@measures(), @bucket_size_of(key) + 1)
  Measures {
    entries: now.entries + 1,
    buckets: now.buckets,
    crowded: now.crowded + crowding_step(size),
    is_flooded: now.is_flooded or size > 64,
  }
}

// The crowded entries that would be left if the map lost a key that it has, and didn't shrink.
pub spec fn SturdyMap.crowded_without(self, key: K) -> Int {
  @load().crowded - crowding_step(@bucket_size_of(key))
}

// How many entries there are in the bucket that this key leads to.
spec fn SturdyMap.bucket_size_of(self, key: K) -> Int {
  @index.bucket_size_at(@index.home(@hasher.hash(key)))
}

spec fn SturdyMap.key_added_since(self, before: SturdyMap<K, V>) -> K? {
  @keys().get(before.size())
}

// The table isn't full, and its crowding is slight both in total and in each bucket.
pub spec fn SturdyMap.may_be_chance(self) -> Bool {
  @size() <= 2 * @load().buckets
    and 0 < @load().crowded <= 16 + @size() / 16
    and not @has_bucket_above(64)
}

pub spec fn SturdyMap.has_bucket_above(self, limit: Int) -> Bool {
  opaque
  @index.has_bucket_above(limit)
}

spec fn SturdyMap.has_largest_bucket(self, size: Int) -> Bool {
  @has_bucket_above(size - 1) and not @has_bucket_above(size)
}

spec fn SturdyMap.has_largest_bucket_with(self, key: K, size: Int) -> Bool {
  joined = @bucket_size_of(key) + 1
  not @has_bucket_above(size)
    and (size == joined or (size > joined and @has_bucket_above(size - 1)))
}

// The maps have the same counts, history and buckets. Their seeds, keys and values may differ.
pub spec fn SturdyMap.has_shape_of(self, other: SturdyMap<K, V>) -> Bool {
  @size() == other.size()
    and @reseeding() == other.reseeding()
    and @has_reservation_of(other)
    and @history == other.history
    and identical(@index.groups, other.index.groups)
    and identical(@index.spills, other.index.spills)
}
