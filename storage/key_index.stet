// A dense list of distinct keys, and a table of buckets that finds each key's position in it.
//
// The buckets hold only positions, so resizing or rehashing builds new buckets and never moves a
// key. Nearly all are packed into groups. The few that don't fit there, which include every tree,
// spill into a list. This module decides nothing: its caller supplies the hashes, and says when to
// resize.

import ./bucket {
  Bucket, Hash, flat_capacity, flat_lists_its_entries, is_logarithmic, searches_are_logarithmic,
}
import ./compare { comparisons_made }
import ./group { Group }
import ./room
import ./roster { Lane, lane_count, slot_count }
import ./search { Position, Search }

// How many entries ahead a rebuild starts to load their groups.
const prefetch_distance = 16

pub type KeyIndex<K: Key + Ordered + Owned> {
  pub readonly keys: List<K>,
  pub readonly hashes: List<Hash>,
  // Their number is a power of two, so that a mask chooses one.
  pub readonly groups: List<Group>,
  pub readonly spills: List<Spill>,
  // The number of entries that are in crowded buckets.
  pub readonly crowded: Size,
  // This is counted as entries come and go, so that a diagnosis needn't visit every bucket.
  pub readonly flooded_buckets: Size,
}

// Which bucket a hash leads to.
pub data Home { group: u32, lane: Lane }

pub data Spill { home: Home, bucket: Bucket }

pub fn KeyIndex.new() -> KeyIndex<K> {
  claim result.is_valid() and result.keys.is_empty() and result.bucket_count() == 4

  KeyIndex {
    keys: [],
    hashes: [],
    groups: [Group.empty()],
    spills: [],
    crowded: 0,
    flooded_buckets: 0,
  }
}

pub fn KeyIndex.bucket_count(self) -> Size { @groups.size * lane_count }

pub fn KeyIndex.tree_count(self) -> Size { @spills.count(spill => spill.bucket is :tree(_)) }

pub inline fn KeyIndex.search(self, key: K, hash: Hash) -> Search {
  proved require @is_consistent()
  claim if @agrees_on_hash(key, hash) {
    if result.position is some(position) {
      @keys.get(position) == key
        and @has_at(@home(hash), result.spot, position)
        and result.comparisons >= 1
    } else {
      (every position: Position { not @is_linked(position) or @keys[position] != key })
        and @belongs_at(@home(hash), result.spot, key)
    }
  }

  claim if @is_valid() and @agrees_on_hash(key, hash) {
    (result.position is not none) == @keys.has(key)
  }

  claim result.comparisons <= @max_comparisons_at(@home(hash))
  claim every limit: Int {
    if @is_searched_within(limit) { result.comparisons <= limit }
  }

  claim is_logarithmic(result.comparisons, @keys.size)
  claim comparisons_made() == result.comparisons

  home = @home(hash)
  group = @groups[home.group]
  if group.is_spilled(home.lane) {
    bucket = @spills[group.spill_index(home.lane)].bucket
    proof searches_are_logarithmic(bucket, @keys)
    return bucket.search(@keys, key, hash)
  }

  group.search(home.lane, @keys, key, hash.tag)
}

// The number of entries in the bucket that a hash leads to.
pub fn KeyIndex.bucket_size(self, hash: Hash) -> Size {
  proved require @is_consistent()
  claim result == @bucket_size_at(@home(hash))

  home = @home(hash)
  group = @groups[home.group]
  if not group.is_spilled(home.lane) { return group.packed_size(home.lane) }
  @spills[group.spill_index(home.lane)].bucket.size()
}

// The number of entries in the largest bucket. This may visit every bucket.
pub fn KeyIndex.largest_bucket(self) -> Size {
  proved require @is_consistent()
  claim @has_bucket_above(result - 1) and not @has_bucket_above(result)

  var most = @largest_packed_bucket()
  for spill in @spills { most = max(most, spill.bucket.size()) }
  most
}

// The bound on a search's comparisons in the worst bucket.
pub fn KeyIndex.max_comparisons(self) -> Int {
  proved require @is_consistent()
  claim @is_searched_within(result) and not @is_searched_within(result - 1)

  var most: Int = @largest_packed_bucket()
  for spill in @spills { most = max(most, spill.bucket.max_comparisons()) }
  most
}

fn KeyIndex.largest_packed_bucket(self) -> Size {
  proved require @is_consistent()
  claim @has_packed_bucket_above(result - 1) and not @has_packed_bucket_above(result)

  var most: Size = 0
  for group in @groups {
    most = max(most, group.largest_packed_size())
    if most == flat_capacity { break }
  }

  most
}

// Adds a key that isn't here yet, at the end of the list.
pub inline fn KeyIndex.push(edit self, take key: K, hash: Hash) {
  proved require @is_valid() and not @keys.has(key)
  claim @is_valid() and @groups.size == old @groups.size
  claim @keys == old @keys + [old key] and @hashes == old @hashes + [hash]
  claim @has_one_more_at(@home(hash), old self)
  claim every limit: Int {
    @has_bucket_above(limit)
      == ((old self).has_bucket_above(limit) or @bucket_size_at(@home(hash)) > limit)
  }

  position = Position.of(@keys.size) else too_many_entries()
  proof has_bucket_above_by_size(self)
  @keys.push(key)
  @hashes.push(hash)
  @link(position, hash)
  proof has_bucket_above_by_size(self)
}

fn too_many_entries() -> never { panic("a map can't hold more than 2^32 entries") }

// Removes a key and returns its position, which the last key then takes.
pub inline fn KeyIndex.swap_remove(edit self, key: K, hash: Hash) -> Position? {
  proved require @is_valid() and @agrees_on_hash(key, hash)
  claim @is_valid() and @groups.size == old @groups.size
  claim @tree_count() <= old @tree_count()
  claim if result is some(position) {
    (old @keys).get(position) == key
      and is_swap_removal(old @keys, @keys, position)
      and is_swap_removal(old @hashes, @hashes, position)
      and @crowded == old @crowded - crowding_step((old self).bucket_size_at(@home(hash)))
  } else {
    not @keys.has(key) and identical(self, old self)
  }

  if @hashes.is_empty() { return none }

  // `fill_gap` will need the last key's group, so that starts to load during the search.
  @groups.prefetch(@home(@hashes[@hashes.size - 1]).group)
  found = @search(key, hash)
  position = try found.position
  @unlink(@home(hash), found.spot, position)
  @fill_gap(position)
  position
}

// The number of buckets has to be a power of two, or some of them would never be used.
pub fn KeyIndex.resize(edit self, buckets: Size) {
  proved require @is_valid() and 0 < buckets < 1 << 32 and buckets % lane_count == 0
  claim @is_valid() and @bucket_count() == buckets
  claim @keys == old @keys and @hashes == old @hashes

  @rebuild(buckets / lane_count)
}

// Sets aside room for this many keys in all.
pub fn KeyIndex.set_aside_room(edit self, count: Size) {
  claim identical(self, old self)

  room.set_aside(edit @keys, count)
  room.set_aside(edit @hashes, count)
}

// Gives back the memory that more keys once needed, except the room for `reserved` in all.
pub fn KeyIndex.give_back_room(edit self, reserved: Size) {
  claim identical(self, old self)

  room.give_back(edit @keys, reserved)
  room.give_back(edit @hashes, reserved)
  @spills.shrink_to_fit()
}

// Gives each key a new hash, and keeps the number of buckets.
pub fn KeyIndex.rehash(edit self, hash: pure fn(K) -> Hash) {
  proved require @is_valid()
  claim @is_valid() and @groups.size == old @groups.size
  claim @keys == old @keys and every position, key in @keys { @hashes.get(position) == hash(key) }

  for position, key in @keys { @hashes[position] = hash(key) }
  @rebuild(@groups.size)
}

fn KeyIndex.rebuild(edit self, group_count: Size) {
  proved require @has_sound_lists() and 0 < group_count < 1 << 30
  claim @is_valid() and @groups.size == group_count
  claim @keys == old @keys and @hashes == old @hashes

  // The old table is freed first, so that two are never in memory at once.
  @groups = []
  @groups = List.filled(group_count, Group.empty())
  @spills.clear()
  @crowded = 0
  @flooded_buckets = 0
  for position in 0..@keys.size {
    invariant every other: Position { @is_linked(other) == (other < position) }

    if @hashes.get(position + prefetch_distance) is some(later) {
      @groups.prefetch(@home(later).group)
    }

    @link(Position(position), @hashes[position])
  }
}

inline fn KeyIndex.link(edit self, position: Position, hash: Hash) {
  proved require @is_consistent() and @hashes.get(position) == hash and not @is_linked(position)
  claim @is_consistent() and @has_lists_of(old self)
  claim @has_one_more_at(@home(hash), old self)
  claim every other: Position {
    @is_linked(other) == (other == position or (old self).is_linked(other))
  }

  home = @home(hash)
  if not @is_spilled(home) {
    if @has_room(home) { return @link_packed(position, hash) }

    // The lane that spills may be another one in the group, which then leaves a slot for this one.
    lane = @groups[home.group].lane_to_spill(home.lane)
    @spill(Home { ..home, lane })
    if lane != home.lane { return @link_packed(position, hash) }
  }

  @link_spilled(position, hash)
}

fn KeyIndex.link_packed(edit self, position: Position, hash: Hash) {
  proved require @is_consistent() and @hashes.get(position) == hash and not @is_linked(position)
  proved require not @is_spilled(@home(hash)) and @has_room(@home(hash))
  claim @is_consistent() and @has_lists_of(old self)
  claim @has_one_more_at(@home(hash), old self)
  claim every other: Position {
    @is_linked(other) == (other == position or (old self).is_linked(other))
  }

  home = @home(hash)
  @groups[home.group].push(home.lane, position, hash.tag)
}

fn KeyIndex.link_spilled(edit self, position: Position, hash: Hash) {
  proved require @is_consistent() and @hashes.get(position) == hash and not @is_linked(position)
  proved require @is_spilled(@home(hash))
  claim @is_consistent() and @has_lists_of(old self)
  claim @has_one_more_at(@home(hash), old self)
  claim every other: Position {
    @is_linked(other) == (other == position or (old self).is_linked(other))
  }

  spec before = self
  spec index = @spill_index(@home(hash))
  proof crowded_entries_are_entries(self)
  edit bucket = @spills[@spill_index(@home(hash))].bucket
  was_crowded = bucket.crowded()
  was_flooded = bucket.is_flooded()
  bucket.add(@keys, position, hash)
  @crowded += bucket.crowded() - was_crowded
  if bucket.is_flooded() and not was_flooded { @flooded_buckets += 1 }

  // The groups and the other spills are as they were, and so are still sound.
  prove @differs_only_in_spill(index, before)
  prove @has_sound_groups()
  prove @has_sound_spills()
}

inline fn KeyIndex.unlink(edit self, home: Home, spot: Size, position: Position) {
  proved require @is_consistent() and @has_at(home, spot, position)
  claim @is_consistent() and @has_lists_of(old self)
  claim @crowded == old @crowded - crowding_step((old self).bucket_size_at(home))
  claim @tree_count() <= old @tree_count()
  claim every other: Position {
    @is_linked(other) == (other != position and (old self).is_linked(other))
  }

  if @is_spilled(home) {
    index = @spill_index(home)
    @unlink_spilled(index, spot)
    @unspill_if_it_fits(index)
  } else {
    @groups[home.group].remove(home.lane, spot)
  }
}

fn KeyIndex.unlink_spilled(edit self, index: u32, rank: Size) {
  proved require @is_consistent() and index < @spills.size and rank < @spills[index].bucket.size()
  claim @is_consistent() and @has_lists_of(old self) and @spills.size == old @spills.size
  claim @crowded == old @crowded - crowding_step((old @spills)[index].bucket.size())
  claim @tree_count() <= old @tree_count()
  claim every other: Position {
    @is_linked(other)
      == (other != (old @spills)[index].bucket.positions()[rank] and (old self).is_linked(other))
  }

  spec removed = @spills[index].bucket.positions()[rank]
  prove removed < @hashes.size and @home(@hashes[removed]) == @spills[index].home
  edit bucket = @spills[index].bucket
  was_crowded = bucket.crowded()
  was_flooded = bucket.is_flooded()
  bucket.remove(@hashes, rank)
  prove not bucket.positions().has(removed)
  @crowded -= was_crowded - bucket.crowded()
  if was_flooded and not bucket.is_flooded() { @flooded_buckets -= 1 }
}

// Drops an entry that has been unlinked, and moves the last entry to its position.
inline fn KeyIndex.fill_gap(edit self, position: Position) {
  proved require @is_consistent() and position < @keys.size
  proved require every other: Position {
    @is_linked(other) == (other < @keys.size and other != position)
  }

  claim @is_valid() and @groups.size == old @groups.size
  claim @tree_count() <= old @tree_count()
  claim is_swap_removal(old @keys, @keys, position)
  claim is_swap_removal(old @hashes, @hashes, position)

  spec before = self
  last = Position(@keys.size - 1)
  if position != last {
    hash = @hashes[last]
    home = @home(hash)
    if @is_spilled(home) {
      edit bucket = @spills[@spill_index(home)].bucket
      bucket.set(bucket.search(@keys, @keys[last], hash).spot, position)
    } else {
      @groups[home.group].move(home.lane, hash.tag, last, position)
    }
  }

  _ = @keys.swap_remove(position)
  _ = @hashes.swap_remove(position)

  // Only the last entry's bucket has changed, and only in that entry's position.
  spec moved = before.home(before.hashes[last])
  prove is_swap_removal(before.keys, @keys, position)
    and is_swap_removal(before.hashes, @hashes, position)
  prove @spills.size == before.spills.size and every at, spill in @spills {
    spill.home == before.spills[at].home
      and ((position != last and spill.home == moved) or identical(spill, before.spills[at]))
  }

  prove every spill in before.spills {
    not spill.bucket.positions().has(position)
      and (spill.bucket.positions().has(last) == (position != last and spill.home == moved))
  }

  prove every at, spill in @spills {
    spill.bucket.positions().size == before.spills[at].bucket.positions().size
      and every rank, each in before.spills[at].bucket.positions() {
        spill.bucket.positions()[rank] == if each == last { position } else { each }
      }
  }

  prove @has_sound_lists()
  prove @has_sound_groups()
  prove @has_sound_spills()
}

fn KeyIndex.spill(edit self, home: Home) {
  proved require @is_consistent() and home.group < @groups.size
  proved require @groups[home.group].packed_size(home.lane) >= 1
  claim @is_consistent() and @has_lists_of(old self)
  claim @groups[home.group].has_spilled(home.lane, (old @groups)[home.group])
  claim @crowded == old @crowded and @tree_count() == old @tree_count()
  claim every other: Home { @bucket_size_at(other) == (old self).bucket_size_at(other) }
  claim every position: Position { @is_linked(position) == (old self).is_linked(position) }

  spec before = self
  proof spills_are_buckets(self)
  flat = @groups[home.group].spill(home.lane, u32(@spills.size))
  proof flat_lists_its_entries(flat)
  spill = Spill { home, bucket: :flat(flat) }

  // The new bucket is sound, and has just the entries that the lane had.
  prove every rank in 0..flat.size {
    before.groups[home.group].has(home.lane, flat.positions[rank], flat.tags[rank])
  }

  prove every position in spill.bucket.positions() {
    position < @hashes.size and @home(@hashes[position]) == home
  }

  prove spill.bucket.is_sound(@keys) and spill.bucket.has_tags_of(@hashes)
  prove every position: Position {
    spill.bucket.positions().has(position)
      == (before.is_linked(position) and @home(@hashes[position]) == home)
  }

  @spills.push(spill)
  prove @spills[before.spills.size].home == home
}

// Without this, keys that came and went would leave more and more of the buckets spilled.
fn KeyIndex.unspill_if_it_fits(edit self, index: u32) {
  proved require @is_consistent() and index < @spills.size
  claim @is_consistent() and @has_lists_of(old self)
  claim @tree_count() <= old @tree_count()
  claim every position: Position { @is_linked(position) == (old self).is_linked(position) }

  home = @spills[index].home
  :flat(flat) = @spills[index].bucket else return
  if not @groups[home.group].has_room_to_unspill(flat) { return }
  spec before = self
  spec entries = flat
  proof flat_lists_its_entries(flat)
  prove every position: Position, tag: u8 {
    flat.has(position, tag)
      == (before.is_linked(position)
        and @home(@hashes[position]) == home
        and @hashes[position].tag == tag)
  }

  @groups[home.group].unspill(home.lane, flat)
  _ = @spills.swap_remove(index)
  if @spills.get(index) is some(moved) {
    @groups[moved.home.group].move_marker(moved.home.lane, u32(@spills.size), index)
  }

  // Only this lane has other entries than before. The last spill has just changed its index.
  prove is_swap_removal(before.spills, @spills, index)
  prove every at, spill in before.spills {
    at == index or identical(spill, @spills[if at == @spills.size { index } else { at }])
  }

  prove every at, group in @groups {
    every lane: Lane {
      group.is_spilled(lane) == (before.groups[at].is_spilled(lane) and not home.is_at(at, lane))
    }
  }

  prove every at, group in @groups {
    every lane: Lane, position: Position, tag: u8 {
      if not group.is_spilled(lane) {
        group.has(lane, position, tag)
          == if home.is_at(at, lane) {
            entries.has(position, tag)
          } else {
            before.groups[at].has(lane, position, tag)
          }
      }
    }
  }

  prove @has_sound_spills()
  prove @has_sound_groups()
}

pub fn KeyIndex.home(self, hash: Hash) -> Home {
  proved require @groups.size > 0
  claim result.group < @groups.size

  Home { group: (hash.low / lane_count) & u32.wrap(@groups.size - 1), lane: hash.low % lane_count }
}

fn KeyIndex.is_spilled(self, home: Home) -> Bool {
  proved require home.group < @groups.size

  @groups[home.group].is_spilled(home.lane)
}

fn KeyIndex.has_room(self, home: Home) -> Bool {
  proved require home.group < @groups.size

  @groups[home.group].has_room(home.lane)
}

fn KeyIndex.spill_index(self, home: Home) -> u32 {
  proved require @is_consistent() and home.group < @groups.size and @is_spilled(home)
  claim result < @spills.size and @spills[result].home == home

  @groups[home.group].spill_index(home.lane)
}

// The claims above are written in terms of these definitions.

// Every key is in the bucket that its hash leads to, and the buckets hold nothing else.
pub spec fn KeyIndex.is_valid(self) -> Bool {
  @is_consistent() and every position: Position { @is_linked(position) == (position < @keys.size) }
}

// All that makes an index valid, except that some keys may not be in a bucket yet.
pub spec fn KeyIndex.is_consistent(self) -> Bool {
  @has_sound_lists()
    and 0 < @groups.size < 1 << 30
    and @crowded == @spills.sum(spill => spill.bucket.crowded())
    and @flooded_buckets == @spills.count(spill => spill.bucket.is_flooded())
    and @has_sound_groups()
    and @has_sound_spills()
}

spec fn KeyIndex.has_sound_lists(self) -> Bool {
  @hashes.size == @keys.size <= 1 << 32 and every j in 0..@keys.size {
    every i in 0..j { @keys[i] != @keys[j] }
  }
}

// Each lane has only the entries that belong there, or else the marker of its own spill.
spec fn KeyIndex.has_sound_groups(self) -> Bool {
  every at, group in @groups {
    group.is_well_formed() and every lane: Lane, position: Position, tag: u8 {
      if group.has(lane, position, tag) {
        if group.is_spilled(lane) {
          position < @spills.size and @spills[position].home.is_at(at, lane)
        } else {
          position < @hashes.size
            and @hashes[position].tag == tag
            and @home(@hashes[position]).is_at(at, lane)
        }
      }
    }
  }
}

// Each spill has only the entries that belong there, and is the only one for its lane, which has
// its marker.
spec fn KeyIndex.has_sound_spills(self) -> Bool {
  every index, spill in @spills {
    spill.home.group < @groups.size
      and index < 1 << 32
      and @groups[spill.home.group].has_marker(spill.home.lane, u32(index))
      and spill.bucket.is_sound(@keys)
      and spill.bucket.has_tags_of(@hashes)
      and (every position in spill.bucket.positions() {
        position < @hashes.size and @home(@hashes[position]) == spill.home
      })
      and every earlier in 0..index { @spills[earlier].home != spill.home }
  }
}

spec fn Home.is_at(self, group: Int, lane: Lane) -> Bool { @group == group and @lane == lane }

spec fn KeyIndex.is_linked(self, position: Position) -> Bool {
  if position >= @hashes.size or @groups.size == 0 { return false }
  hash = @hashes[position]
  home = @home(hash)
  if not @is_spilled(home) {
    return @groups[home.group].has(home.lane, position, hash.tag)
  }

  any spill in @spills {
    spill.home == home and spill.bucket.positions().has(position)
  }
}

// The bucket keeps this entry at this spot.
pub spec fn KeyIndex.has_at(self, home: Home, spot: Size, position: Position) -> Bool {
  if home.group >= @groups.size or position >= @hashes.size { return false }
  if @is_spilled(home) {
    return any spill in @spills {
      spill.home == home and spill.bucket.positions().get(spot) == position
    }
  }

  (group, tag) = (@groups[home.group], @hashes[position].tag)
  group.has(home.lane, position, tag) and group.has_at(home.lane, spot, position, tag)
}

// A key that isn't in this bucket would take this spot there.
pub spec fn KeyIndex.belongs_at(self, home: Home, spot: Size, key: K) -> Bool {
  if @spilled_bucket(home) is some(bucket) { return bucket.belongs_at(@keys, spot, key) }
  @groups.get(home.group) is some(group) and spot == slot_count - group.free_slots()
}

// The most comparisons that a search of this one bucket can take.
pub spec fn KeyIndex.max_comparisons_at(self, home: Home) -> Int {
  if @spilled_bucket(home) is some(bucket) { return bucket.max_comparisons() }
  @groups.get(home.group)?.packed_size(home.lane) else 0
}

// How many entries a bucket has, whether it's packed or spilled.
pub spec fn KeyIndex.bucket_size_at(self, home: Home) -> Int {
  if @spilled_bucket(home) is some(bucket) { return bucket.size() }
  @groups.get(home.group)?.packed_size(home.lane) else 0
}

// This bucket has gained an entry, and no other has changed its size. A ninth entry makes a tree.
pub spec fn KeyIndex.has_one_more_at(self, home: Home, before: KeyIndex<K>) -> Bool {
  size = before.bucket_size_at(home) + 1
  (every other: Home {
    @bucket_size_at(other) == before.bucket_size_at(other) + Int(other == home)
  })
    and @crowded == before.crowded + crowding_step(size)
    and @tree_count() == before.tree_count() + Int(size == 9)
}

// How many more entries are crowded with a bucket at this size than with one entry fewer in it.
pub spec fn crowding_step(size: Int) -> Int {
  if size == 9 { 9 } else { Int(size > 9) }
}

spec fn KeyIndex.differs_only_in_spill(self, index: Int, before: KeyIndex<K>) -> Bool {
  @spills.size == before.spills.size and every at, spill in @spills {
    spill.home == before.spills[at].home and (at == index or identical(spill, before.spills[at]))
  }
}

spec fn KeyIndex.spilled_bucket(self, home: Home) -> Bucket? {
  @spills.first_where(spill => spill.home == home)?.bucket
}

spec fn KeyIndex.has_lists_of(self, before: KeyIndex<K>) -> Bool {
  @keys == before.keys and @hashes == before.hashes and @groups.size == before.groups.size
}

pub spec fn KeyIndex.has_bucket_above(self, limit: Int) -> Bool {
  @has_packed_bucket_above(limit) or any spill in @spills { spill.bucket.size() > limit }
}

pub spec fn KeyIndex.has_packed_bucket_above(self, limit: Int) -> Bool {
  any group in @groups { group.largest_packed_size() > limit }
}

// No bucket takes more comparisons than this to search.
pub spec fn KeyIndex.is_searched_within(self, limit: Int) -> Bool {
  not @has_packed_bucket_above(limit)
    and every spill in @spills { spill.bucket.max_comparisons() <= limit }
}

// If the key is here, this is its hash.
pub spec fn KeyIndex.agrees_on_hash(self, key: K, hash: Hash) -> Bool {
  every position, stored in @keys { stored != key or @hashes.get(position) == hash }
}

// `after` is `before` without the item at `position`, whose place the last item has taken.
pub spec fn is_swap_removal<T>(before: [T], after: [T], position: Position) -> Bool {
  position < before.size and after.size == before.size - 1 and every at, item in after {
    identical(item, before[if at == position { after.size } else { at }])
  }
}

// No bucket has two spills, so the index of one fits where a position does.
proof fn spills_are_buckets<K: Key + Ordered + Owned>(index: KeyIndex<K>) {
  require index.is_consistent()
  claim index.spills.size <= index.groups.size * lane_count

  pigeonhole_in_range(
    index.spills,
    spill => spill.home.group * lane_count + spill.home.lane,
    0,
    index.groups.size * lane_count,
  )
}

// No entry is in two buckets, so the count of crowded ones can't overflow.
proof fn crowded_entries_are_entries<K: Key + Ordered + Owned>(index: KeyIndex<K>) {
  require index.is_consistent()
  claim index.crowded <= index.keys.size

  spilled_positions_differ(index, index.spills.size)
  pigeonhole_in_range(spilled_positions(index.spills), each => Int(each), 0, index.keys.size)
}

spec fn spilled_positions(spills: [Spill]) -> [Position] {
  last = spills.last() else return []
  spilled_positions(spills[..spills.size - 1]) + last.bucket.positions()
}

// The first `count` spills have no entry twice, and none that belongs in a later spill.
proof fn spilled_positions_differ<K: Key + Ordered + Owned>(index: KeyIndex<K>, count: Int) {
  spec all = spilled_positions(index.spills[..count])

  require index.is_consistent() and 0 <= count <= index.spills.size

  claim index.spills[..count].sum(spill => spill.bucket.crowded()) <= all.size
  claim every position in all {
    position < index.keys.size and every later in count..index.spills.size {
      index.home(index.hashes[position]) != index.spills[later].home
    }
  }

  claim every j in 0..all.size {
    every i in 0..j { all[i] != all[j] }
  }

  if count > 0 {
    spilled_positions_differ(index, count - 1)
    prove all
      == spilled_positions(index.spills[..count - 1]) + index.spills[count - 1].bucket.positions()
  }
}

// Looking through the groups and the spills is the same as asking each bucket for its size.
proof fn has_bucket_above_by_size<K: Key + Ordered + Owned>(index: KeyIndex<K>) {
  require index.is_consistent()
  claim every limit: Int {
    index.has_bucket_above(limit) == any home: Home { index.bucket_size_at(home) > limit }
  }

  // Each spill and each lane is the bucket at some home.
  prove every spill in index.spills { index.bucket_size_at(spill.home) == spill.bucket.size() }
  prove every at, group in index.groups {
    every lane: Lane {
      index.bucket_size_at(Home { group: u32(at), lane }) >= group.packed_size(lane)
    }
  }
}
