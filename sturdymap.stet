// A hash map that stays quick when its keys are unlucky or hostile.
//
// It measures its crowding after each new key. A full table grows, an unlucky seed is replaced, and
// the buckets that a weak hash function crowds are kept as balanced trees. A table that removals
// leave mostly empty shrinks.
//
//     var visits = SturdyMap<Text, Int>.new(hash_text, secret_seed)
//     visits.add_seed(another_secret_seed)
//     visits.get_or_insert("ann", 0) += 1
//     Console.print("{visits.health()}")

pub module

part rules

import ./hasher { Hasher }
import ./health
import ./history { History }
import ./policy { diagnose, reseed_helped, table_of_at_least }
import ./reservation { Reservation }
import ./seeded_siphash
import ./seeds { Seeds }
import ./storage/bucket { Hash, flat_capacity, is_logarithmic }
import ./storage/compare { comparisons_made }
import ./storage/key_index { KeyIndex, crowding_step, is_swap_removal }
import ./storage/room
import ./storage/search { Position }

// The parts of the health report.
pub type Health = health.Health
pub type Decision = history.Decision
pub type Outcome = history.Outcome
pub type LargestBucket = history.LargestBucket
pub type Totals = history.Totals
pub type Cause = policy.Cause
pub type Remedy = policy.Remedy
pub type Load = policy.Load
pub type Reseeding = seeds.Reseeding

pub type RepeatedSeed = seeds.RepeatedSeed
pub type CannotChangeSeed = seeds.CannotChangeSeed
pub type InvalidReservation = reservation.InvalidReservation

// A key and its value are at the same position in `index.keys` and `values`.
// `Key` rules out floats, since a NaN has no place in the order that a tree needs.
pub type SturdyMap<K: Key + Ordered + Owned, V: Owned> {
  index: KeyIndex<K>,
  values: List<V>,
  hasher: Hasher<K>,
  seeds: Seeds,
  reservation: Reservation,
  history: History,
}
  claim @index.is_valid() and @values.size == @index.keys.size
  claim every position, key in @index.keys { @index.hashes.get(position) == @hasher.hash(key) }
  claim @seeds.reseeding().failures <= @seeds.reseeding().max_failures
  claim @seeds.was_given(@hasher.seed) and not @seeds.spares().has(@hasher.seed)
  // The three calls that make a request each claim the same rules for it. `get` and `get_or_insert`
  // lend a place, so proved.stet does that for them.
  claim every pub method except [get, get_or_insert, discard_spare_seeds, change_seed, reserve] {
    @obeys_the_rules(old self, :nothing)
  }

// Makes an empty map that hashes its keys by `hash(key, seed)`. Seeds should be random and secret.
// Once `max_failed_reseeds` new seeds have failed to spread the keys, the map never tries another.
pub fn SturdyMap.new(
  take hash: fn(K, u64) -> u64,
  seed: u64,
  max_failed_reseeds: Size = 3,
) -> SturdyMap<K, V> {
  claim result.size() == 0 and every key: K { result.value_of(key) is none }
  claim result.reseeding().failures == 0 and result.reseeding().max_failures == max_failed_reseeds
  claim result.history.decisions.is_empty() and result.index.tree_count() == 0
  claim result.history.earlier == Totals {}
  claim result.reservation.entries == 0 and result.is_in_proportion()

  SturdyMap {
    index: KeyIndex.new(),
    values: [],
    hasher: Hasher.new(hash, seed),
    seeds: Seeds.new(seed, max_failed_reseeds),
    reservation: Reservation.nothing(),
    history: History.new(),
  }
}

// Gives the map a spare seed. Each reseed uses one up, and a map that has none can only use trees.
pub fn SturdyMap.add_seed(edit self, seed: u64) fails RepeatedSeed {
  claim fails == (old self).was_given(seed)
  claim @has_entries_of(old self)
  claim @reseeding().spare_seeds == old @reseeding().spare_seeds + Int(succeeds)
  claim @seeds.spares() == old @seeds.spares() + if succeeds { [seed] } else { [] }

  @seeds.add(seed)
}

// Discards every spare seed without trying it, for when they may have leaked. `add_seed` still
// refuses them as repeats.
pub fn SturdyMap.discard_spare_seeds(edit self) {
  claim @obeys_the_rules(old self, :no_spares)
  claim identical(self, SturdyMap { ..old self, seeds: @seeds })
  claim @reseeding() == Reseeding { ..old @reseeding(), spare_seeds: 0 }
  claim every seed: u64 { @was_given(seed) == (old self).was_given(seed) }
  claim every seed in old @seeds.spares() { @has_retired(seed) }

  @seeds.discard_spares()
}

// Takes the oldest spare seed now, and rebuilds the table at the same size. It counts as a failure
// if it leaves more than 16 + size / 16 entries crowded or a bucket of more than 32, and is refused
// at the limit on failures.
pub fn SturdyMap.change_seed(edit self) fails CannotChangeSeed {
  spec was = old @reseeding()

  claim fails == (was.spare_seeds == 0 or was.failures == was.max_failures)
  claim if fails { identical(self, old self) } else { @obeys_the_rules(old self, :new_seed) }
  claim @has_entries_of(old self)

  // Crowding that the report puts down to chance costs no failure, unless one bucket is large.
  claim if @load().crowded <= 16 + @size() / 16 and not @has_bucket_above(32) {
    @reseeding().failures == was.failures
  }

  if @reseeding().refusal() is some(reason) { fail reason }
  @reseed(:requested)
}

// Reserves room for this many entries in all, in place of any earlier reservation. The table won't
// grow until it has more, and never shrinks below the size that they need. A copy of the map
// keeps the reservation, but has to call this again to get its room for keys and values.
pub fn SturdyMap.reserve(edit self, entries: Int) fails InvalidReservation {
  claim fails == (entries < 0 or entries > 1 << 32)
  claim if fails { identical(self, old self) } else { @obeys_the_rules(old self, :room(entries)) }
  claim @has_entries_of(old self) and @has_seeds_of(old self)

  wanted = Reservation.new(entries)
  if @load().buckets < wanted.floor { @grow_to(wanted.floor, :reserved) }
  @reservation = wanted
  if @should_shrink() { @shrink() }
  @index.set_aside_room(wanted.entries)
  room.set_aside(edit @values, wanted.entries)
}

pub fn SturdyMap.size(self) -> Size { @values.size }

pub fn SturdyMap.is_empty(self) -> Bool { @values.is_empty() }

// The keys in the order they were added, except that a removal moves the last one into the gap. The
// order says nothing about the hashes, so it's safe to show to a stranger.
pub fn SturdyMap.keys(self) -> [K] { @index.keys }

// The values, in the same order as the keys.
pub fn SturdyMap.values(self) -> [V] { @values }

pub fn SturdyMap.has(self, key: K) -> Bool {
  claim result == @keys().has(key)
  claim if succeeds { comparisons_made() == @comparisons(key) }

  @get(key) is not none
}

// Returns the value itself, so `if edit map.get(key) is some(value)` can change it in place.
pub fn SturdyMap.get(self, key: K) -> edit V? { @values[try @position_of(key, @hasher.hash(key))] }

// How many times a lookup of this key compares it with a stored key.
pub fn SturdyMap.comparisons(self, key: K) -> Size {
  claim result == comparisons_made() and is_logarithmic(result, @size())
  claim if @keys().has(key) { result >= 1 }

  @index.search(key, @hasher.hash(key)).comparisons
}

// Stores a value, and returns the one that it replaced.
pub fn SturdyMap.put(edit self, take key: K, take value: V) -> V? {
  claim identical(result, (old self).value_of(old key))
    and identical(@value_of(old key), some(old value))
  claim every other: K {
    other == old key or identical(@value_of(other), (old self).value_of(other))
  }

  claim @size() == old @size() + Int(result is none)
  claim if @seed() == old @seed() { @has_seeds_of(old self) }
  claim if result is not none { comparisons_made() == (old self).comparisons(old key) }

  hash = @hasher.hash(key)
  if @index.search(key, hash).position is some(position) {
    return replace(edit @values[position], value)
  }

  @add(key, hash, value)
  none
}

// Returns the key's value to read or change, and first stores `value` if the key is new.
pub fn SturdyMap.get_or_insert<K: Key + Ordered + Owned + Copy, V: Owned>(
  edit self,
  key: K,
  take value: V,
) -> edit V {
  hash = @hasher.hash(key)
  if @position_of(key, hash) is some(position) { return @values[position] }
  @add(copy key, hash, value)
  @values[@values.size - 1]
}

// Removes a key, and returns its value. If that leaves the table mostly empty, it shrinks.
pub inline fn SturdyMap.remove(edit self, key: K) -> V? {
  claim identical(result, (old self).value_of(key)) and @value_of(key) is none
  claim every other: K {
    other == key or identical(@value_of(other), (old self).value_of(other))
  }

  claim @size() == old @size() - Int(result is not none)
  claim @has_seeds_of(old self)
  claim if (old @keys()).find(key) is some(at) {
    Position.of(at) is some(gap) and is_swap_removal(old @keys(), @keys(), gap)
  }

  claim if @load().buckets != old @load().buckets {
    @history.decisions.last()?.load.crowded == (old self).crowded_without(key)
  }

  spec before = self
  position = try @index.swap_remove(key, @hasher.hash(key))
  value = @values.swap_remove(position)

  // Without these steps, the search is too long for a user who has no saved proof.
  prove @load().crowded == before.crowded_without(key)
  prove every other: K {
    other == key or identical(@value_of(other), before.value_of(other))
  }

  if @should_shrink() { @shrink() }
  value
}

// How full and how crowded the table is. This takes constant time.
pub fn SturdyMap.load(self) -> Load {
  claim result.entries == @keys().size and result.buckets == 4 * @index.groups.size
  claim not @index.has_packed_bucket_above(8)
    and result.crowded
      == @index.spills.sum(each => if each.bucket.size() > 8 { each.bucket.size() } else { 0 })

  Load { entries: @size(), buckets: @index.bucket_count(), crowded: @index.crowded }
}

// The spare seeds that are left, and the reseeds that have failed. This takes constant time.
pub fn SturdyMap.reseeding(self) -> Reseeding { @seeds.reseeding() }

// Reports the map's state, and its remedies with the reasons for them. This may visit every bucket.
pub fn SturdyMap.health(self) -> Health {
  claim result.load == @load() and result.reseeding == @reseeding()
  claim result.decisions == @history.decisions and result.earlier == @history.earlier
  claim result.reserved == @reservation.entries
  claim @index.is_searched_within(result.max_comparisons)
    and not @index.is_searched_within(result.max_comparisons - 1)
  claim result.trees == @index.spills.count(each => each.bucket.size() > 8)
  claim result.diagnosis == cause_of(@measures(), @reseeding())
  claim if @has_bucket_above(64) { result.diagnosis is some(cause) and cause != :chance }

  Health {
    load: @load(),
    reserved: @reservation.entries,
    trees: @index.tree_count(),
    max_comparisons: @index.max_comparisons(),
    reseeding: @reseeding(),
    diagnosis: @diagnosis(),
    earlier: @history.earlier,
    decisions: @history.decisions,
  }
}

// A method that lends a value can't use claims to prove its index, so that's tested and proved
// here.
inline fn SturdyMap.position_of(self, key: K, hash: Hash) -> Position? {
  proved require hash == @hasher.hash(key)
  claim if result is some(position) { position < @values.size }

  position = try @index.search(key, hash).position
  if position < @values.size { position } else { never }
}

// Adds a new key, and then applies at most one remedy.
fn SturdyMap.add(edit self, take key: K, hash: Hash, take value: V) {
  proved require hash == @hasher.hash(key) and not @keys().has(key)
  claim @keys() == old @keys() + [old key] and identical(@values(), old @values() + [old value])
  claim @obeys_the_rules(old self, :nothing)
  claim if @seed() == old @seed() { @has_seeds_of(old self) }

  spec before = self
  spec measured = @measures_with(key)
  spec joined = @bucket_size_of(key) + 1
  @index.push(key, hash)
  @values.push(value)

  // The map now measures just what the claims expect of it with this key.
  prove every limit: Int {
    @has_bucket_above(limit) == (before.has_bucket_above(limit) or joined > limit)
  }

  prove @measures() == measured and @index.bucket_size(hash) == joined

  // A bucket's ninth entry has made it a tree.
  prove @index.tree_count() == before.index.tree_count() + Int(joined == 9)
  prove @key_added_since(before) == old key

  cause = @diagnosis() else return
  match cause.remedy {
    :grow => @grow_to(2 * @load().buckets, cause)
    :reseed => @reseed(cause)
    // A bucket makes itself a tree as it overflows, so that no diagnosis can leave a lookup slow.
    :treeify => if @index.bucket_size(hash) == flat_capacity + 1 {
      @history.record_tree(cause, @load())
    }
    :shrink => never
  }
}

inline fn SturdyMap.should_shrink(self) -> Bool {
  load = @load()
  load.is_mostly_empty() and load.buckets > @reservation.floor
}

// `grow_to`, `shrink` and `reseed` each rebuild the table, and add their own line to the history.

fn SturdyMap.grow_to(edit self, buckets: Size, cause: Cause) {
  proved require @load().buckets < buckets < 1 << 32 and buckets % 4 == 0
  proved require cause != :chance
  claim @has_entries_of(old self) and @has_seeds_of(old self) and @load().buckets == buckets
  claim @has_recorded_rebuild(old self, cause)

  load = @load()
  @index.resize(buckets)
  @history.record(Decision { cause, load, outcome: :grew(@load()) })
}

fn SturdyMap.shrink(edit self) {
  proved require @should_shrink()
  claim @has_entries_of(old self) and @has_smallest_table()
  claim @load().buckets < old @load().buckets and @is_in_proportion()
  claim @has_recorded_rebuild(old self, :mostly_empty)

  load = @load()
  @index.resize(max(table_of_at_least(load.entries), @reservation.floor))
  @index.give_back_room(@reservation.entries)
  room.give_back(edit @values, @reservation.entries)
  @history.record(Decision { cause: :mostly_empty, load, outcome: :shrank(@load()) })
}

// A seed that doesn't help is still kept, since the old one may be known to an attacker.
fn SturdyMap.reseed(edit self, cause: Cause) {
  proved require @reseeding().refusal() is none and calls_for_reseed(cause)
  claim @has_entries_of(old self) and @load().buckets == old @load().buckets
  claim @has_right_seeds(old self, :nothing, cause) and @has_right_failures(old self, cause)
  claim @revives_no_seed(old self) and @seed() != old @seed()
  claim @has_recorded_rebuild(old self, cause)

  load = @load()
  before = @index.largest_bucket()
  @hasher.reseed(@seeds.take_spare())
  @index.rehash(key => @hasher.hash(key))
  largest = LargestBucket { before, after: @index.largest_bucket() }
  helped = reseed_helped(cause, @load(), largest.after)
  if not helped { @seeds.count_failure() }
  @history.record(Decision { cause, load, outcome: :reseeded(@load(), helped, largest) })
}

fn SturdyMap.diagnosis(self) -> Cause? {
  claim @has_bucket_above(64) == (@index.flooded_buckets > 0)
  claim result == cause_of(@measures(), @reseeding())

  diagnose(@load(), @index.flooded_buckets, @reseeding())
}

// Hashes text by SipHash-1-3, so that nobody can choose colliding keys without knowing the seed.
pub fn hash_text(key: Text, seed: u64) -> u64 { seeded_siphash.hash(key.bytes, seed) }

// Hashes bytes as `hash_text` does.
pub fn hash_bytes(key: List<u8>, seed: u64) -> u64 { seeded_siphash.hash(key, seed) }

// An Int can be its own hash, since no two are alike and the map mixes in the seed.
pub fn hash_int(key: Int, _seed: u64) -> u64 { u64.wrap(key) }
