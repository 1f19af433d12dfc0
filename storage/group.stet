// Four buckets that share the twelve slots of one 64-byte cache line.
//
// A bucket that doesn't fit *spills*. Its entries are then kept elsewhere, and in their place it
// has one entry, its *marker*, whose position is the index of that spill. Either way its entries
// stay in the order that they came, so spilling changes neither a search's comparisons nor the
// shape of a later tree.

import masks
import ./bucket { Flat, flat_capacity }
import ./compare { comparisons_made, is_same }
import ./roster {
  Lane, Roster, Slot, lane_count, lanes_share_the_used_slots, slot_count, slots_have_one_owner,
}
import ./search { Position, Search }

// Any tag would do for a marker, since it's the roster that says which lanes have spilled, and
// those are never searched.
const marker_tag: u8 = 0

pub type Group { tags: [u8; slot_count], roster: Roster, positions: [Position; slot_count] }

pub fn Group.empty() -> Group {
  claim result.is_well_formed()
  claim every lane: Lane { not result.is_spilled(lane) and result.is_empty(lane) }

  Group { tags: [0; slot_count], roster: Roster.empty(), positions: [0; slot_count] }
}

pub fn Group.is_spilled(self, lane: Lane) -> Bool { @roster.is_spilled(lane) }

// How many of a bucket's entries are in the group, which is all of them or none.
pub fn Group.packed_size(self, lane: Lane) -> Size {
  claim if @is_well_formed() { result <= flat_capacity }

  if @is_spilled(lane) { 0 } else { @roster.size_of(lane) }
}

pub fn Group.largest_packed_size(self) -> Size {
  claim every lane: Lane { @packed_size(lane) <= result }
  claim any lane: Lane { @packed_size(lane) == result }
  claim if @is_well_formed() { result <= flat_capacity }

  max(max(@packed_size(0), @packed_size(1)), max(@packed_size(2), @packed_size(3)))
}

pub fn Group.free_slots(self) -> Int { slot_count - @roster.used() }

pub fn Group.has_room(self, lane: Lane) -> Bool {
  @free_slots() > 0 and @roster.size_of(lane) < flat_capacity
}

// A bucket that comes back can also use the slot of its marker.
pub fn Group.has_room_to_unspill(self, flat: Flat) -> Bool { flat.size <= @free_slots() + 1 }

// The spot that it returns is the entry's slot, or the first free one if the key isn't here.
pub inline fn Group.search<K: Equal>(self, lane: Lane, keys: [K], key: K, tag: u8) -> Search {
  proved require not @is_spilled(lane)
  proved require every p: Position { not @has(lane, p, tag) or p < keys.size }
  claim result.comparisons <= @packed_size(lane)
  claim comparisons_made() == result.comparisons
  claim if result.position is some(position) {
    keys.get(position) == key
      and @has(lane, position, tag)
      and @has_at(lane, result.spot, position, tag)
      and result.comparisons >= 1
  } else {
    result.spot == slot_count - @free_slots()
      and every position: Position { not @has(lane, position, tag) or keys.get(position) != key }
  }

  var slots = @slots_tagged(lane, tag), comparisons = 0
  while slots != 0 {
    // This removes the guard on the count, so that a caller who ignores it pays nothing.
    invariant 0 <= comparisons <= 64 - slots.count_ones()
    invariant comparisons_made() == comparisons
    invariant comparisons + slots.count_ones() <= @roster.size_of(lane)
    invariant every slot in 0..slot_count {
      is_candidate = @roster.owns(lane, slot) and @tags[slot] == tag
      if has_bit(slots, slot) {
        is_candidate
      } else {
        not is_candidate or keys.get(@positions[slot]) != key
      }
    }

    invariant slots < 1 << slot_count
    decreases slots

    slot = masks.first_set_bit(slots)
    position = @positions[slot]
    proof found_at(self, lane, slot, position, tag)
    comparisons += 1
    if is_same(key, keys[position]) { return Search { position, spot: slot, comparisons } }
    prove masks.clear_first_set_bit(slots).count_ones() == slots.count_ones() - 1 by bits
    slots = masks.clear_first_set_bit(slots)
  }

  Search { position: none, spot: @roster.used(), comparisons }
}

pub fn Group.push(edit self, lane: Lane, position: Position, tag: u8) {
  require @has_room(lane)
  proved require @is_well_formed() and not @is_spilled(lane) and @lacks(lane, position)
  claim @is_well_formed() and @has_spills_of(old self) and @has_resized(lane, 1, old self)
  claim every l: Lane, p: Position, t: u8 {
    @has(l, p, t) == ((old self).has(l, p, t) or (l == lane and p == position and t == tag))
  }

  spec before = self
  slot = @roster.used()
  @roster.push(lane)
  @positions[slot] = position
  @tags[slot] = tag
  proof entries_are_in_slots(before)
  proof entries_are_in_slots(self)
}

pub fn Group.remove(edit self, lane: Lane, slot: Slot) {
  proved require @is_well_formed() and not @is_spilled(lane) and @roster.owns(lane, slot)
  claim @is_well_formed() and @has_spills_of(old self) and @has_resized(lane, -1, old self)
  claim every l: Lane, p: Position, t: u8 {
    @has(l, p, t) == ((old self).has(l, p, t) and not (l == lane and p == old @positions[slot]))
  }

  spec before = self
  @roster.remove(slot)
  close_gap(edit @positions, slot)
  close_gap(edit @tags, slot)
  proof slots_have_one_owner(before.roster, lane, slot)
  prove every l: Lane, p: Position, t: u8 {
    @has(l, p, t) == (before.has(l, p, t) and not (l == lane and p == before.positions[slot]))
  } by {
    was = before.slot_of(l, p, t)
    now = @slot_of(l, p, t)
    found_at(self, l, was - Int(was > slot), p, t)
    found_at(before, l, now + Int(now >= slot), p, t)
  }
}

// Records that an entry has moved to another position. This reads no key.
pub fn Group.move(edit self, lane: Lane, tag: u8, from: Position, to: Position) {
  proved require @is_well_formed() and @has(lane, from, tag) and @lacks(lane, to)
  claim @is_well_formed() and @has_spills_of(old self) and @has_resized(lane, 0, old self)
  claim every l: Lane, p: Position, t: u8 {
    stayed = (old self).has(l, p, t) and not (l == lane and p == from)
    @has(l, p, t) == (stayed or (l == lane and p == to and t == tag))
  }

  spec before = self
  slot = @find(lane, from, tag)
  @positions[slot] = to
  proof slots_have_one_owner(@roster, lane, slot)
  proof entries_are_in_slots(before)
  proof entries_are_in_slots(self)
}

// Records that a spilled bucket has moved to another index.
pub inline fn Group.move_marker(edit self, lane: Lane, from: u32, to: u32) {
  proved require @is_well_formed() and @has_marker(lane, from) and @lacks(lane, to)

  @move(lane, marker_tag, from, to)
}

// Where a spilled bucket is kept.
pub fn Group.spill_index(self, lane: Lane) -> u32 {
  proved require @is_well_formed() and @is_spilled(lane)
  claim not @lacks(lane, result)

  slot = @roster.first_slot(lane)
  proof found_at(self, lane, slot, @positions[slot], @tags[slot])
  @positions[slot]
}

// Which bucket should spill when this lane has no room for another entry. A spilled bucket is
// slower to search, so it's the smallest that would free a slot.
pub fn Group.lane_to_spill(self, lane: Lane) -> Lane {
  proved require @is_well_formed() and not @is_spilled(lane) and not @has_room(lane)
  claim not @is_spilled(result) and @packed_size(result) >= 1
  claim result == lane or (@packed_size(result) >= 2 and @packed_size(lane) < flat_capacity)

  proof lanes_share_the_used_slots(@roster)
  if @packed_size(lane) == flat_capacity { return lane }
  var choice = lane, least = slot_count
  for other in 0..lane_count {
    size = @packed_size(other) + Int(other == lane)
    if 1 < size < least { (choice, least) = (other, size) }
  }

  choice
}

// Takes out a bucket's entries, and records the index where the caller will keep them.
pub fn Group.spill(edit self, lane: Lane, index: u32) -> Flat {
  proved require @is_well_formed() and @packed_size(lane) >= 1
  claim @is_well_formed() and @is_spilled(lane) and @differs_only_in(lane, old self)
  claim result.size == (old self).packed_size(lane) and @has_spilled(lane, old self)
  claim every p: Position, t: u8 { @has(lane, p, t) == (p == index and t == marker_tag) }
  claim every p: Position, t: u8 { result.has(p, t) == (old self).has(lane, p, t) }
  claim result.has_no_repeats()

  var flat = Flat.empty()
  for taken in 0..@roster.size_of(lane) {
    invariant @is_well_formed() and not @is_spilled(lane) and @differs_only_in(lane, old self)
    invariant flat.size == taken and @has_resized(lane, -taken, old self)
    invariant every p: Position, t: u8 {
      (old self).has(lane, p, t) == (flat.has(p, t) or @has(lane, p, t))
    }

    invariant flat.has_no_repeats()
      and every rank in 0..flat.size { @lacks(lane, flat.positions[rank]) }

    slot = @roster.first_slot(lane)
    proof entries_are_in_slots(self)
    prove every t: u8 { @has(lane, @positions[slot], t) == (t == @tags[slot]) }
    flat.push(@positions[slot], @tags[slot])
    @remove(lane, slot)
  }

  prove @is_empty(lane) by { entries_are_in_slots(self) }
  @push(lane, index, marker_tag)
  @toggle_spilled(lane)
  flat
}

// Takes back a spilled bucket's entries.
pub fn Group.unspill(edit self, lane: Lane, flat: Flat) {
  require @has_room_to_unspill(flat)
  proved require @is_well_formed() and @is_spilled(lane) and flat.has_no_repeats()
  proved require every p: Position { @lacks(lane, p) or p == @spill_index(lane) }
  claim @is_well_formed() and not @is_spilled(lane) and @differs_only_in(lane, old self)
  claim every p: Position, t: u8 { @has(lane, p, t) == flat.has(p, t) }

  @toggle_spilled(lane)
  @remove(lane, @roster.first_slot(lane))
  for rank in 0..Int(flat.size) {
    invariant every p: Position, t: u8 {
      @has(lane, p, t) == any at in 0..rank { flat.positions[at] == p and flat.tags[at] == t }
    }

    @push(lane, flat.positions[rank], flat.tags[rank])
  }
}

fn Group.toggle_spilled(edit self, lane: Lane) {
  proved require @is_well_formed() and @roster.size_of(lane) == 1
  claim @is_well_formed() and @has_resized(lane, 0, old self)
  claim every l: Lane { @is_spilled(l) == ((old self).is_spilled(l) != (l == lane)) }
  claim every l: Lane, p: Position, t: u8 { @has(l, p, t) == (old self).has(l, p, t) }

  @roster.toggle_spilled(lane)
}

inline fn Group.find(self, lane: Lane, position: Position, tag: u8) -> Slot {
  proved require @has(lane, position, tag)
  claim @has_at(lane, result, position, tag)

  var slots = @slots_tagged(lane, tag)
  while slots != 0 {
    invariant every slot in 0..slot_count {
      if has_bit(slots, slot) { @roster.owns(lane, slot) and @tags[slot] == tag }
    }

    invariant has_bit(slots, @slot_of(lane, position, tag))
    decreases slots

    slot = masks.first_set_bit(slots)
    if @positions[slot] == position { return slot }
    slots = masks.clear_first_set_bit(slots)
  }

  never
}

inline fn Group.slots_tagged(self, lane: Lane, tag: u8) -> u64 {
  claim result < 1 << slot_count and result.count_ones() <= @roster.size_of(lane)
  claim every slot in 0..slot_count {
    has_bit(result, slot) == (@roster.owns(lane, slot) and @tags[slot] == tag)
  }

  var row = [u8(0); 16]
  row[..slot_count].copy_from(@tags)
  tagged = masks.bitmask_x16(slot => row[slot] == tag)
  @roster.slots_of(lane) & tagged
}

// Every item is written, since a loop that began at the gap would end in a mispredicted branch.
fn close_gap<T: Plain>(edit items: [T; slot_count], gap: Slot) {
  claim every at: Slot {
    at == slot_count - 1 or identical(items[at], (old items)[at + Int(at >= gap)])
  }

  for at in 0..slot_count - 1 {
    items[at] = if at < gap { items[at] } else { items[at + 1] }
  }
}

// The claims above are written in terms of these definitions.

pub spec fn Group.has(self, lane: Lane, position: Position, tag: u8) -> Bool {
  opaque
  @has_at(lane, @slot_of(lane, position, tag), position, tag)
}

pub spec fn Group.has_at(self, lane: Lane, slot: Int, position: Position, tag: u8) -> Bool {
  0 <= slot < slot_count
    and @roster.owns(lane, slot)
    and @positions[slot] == position
    and @tags[slot] == tag
}

// The slot that has this entry, if there is one.
spec fn Group.slot_of(self, lane: Lane, position: Position, tag: u8) -> Int {
  opaque

  claim every slot: Slot {
    if @has_at(lane, slot, position, tag) { @has_at(lane, result, position, tag) }
  }

  range_list(0, slot_count).find_where(slot => @has_at(lane, slot, position, tag)) else 0
}

pub spec fn Group.has_marker(self, lane: Lane, index: u32) -> Bool {
  @is_spilled(lane) and @has(lane, index, marker_tag)
}

pub spec fn Group.lacks(self, lane: Lane, position: Position) -> Bool {
  every tag: u8 { not @has(lane, position, tag) }
}

pub spec fn Group.is_empty(self, lane: Lane) -> Bool {
  every position: Position, tag: u8 { not @has(lane, position, tag) }
}

pub spec fn Group.has_spills_of(self, before: Group) -> Bool {
  every lane: Lane { @is_spilled(lane) == before.is_spilled(lane) }
}

// One lane has gained this many slots, and the others have as many as they had.
pub spec fn Group.has_resized(self, lane: Lane, gain: Int, before: Group) -> Bool {
  @free_slots() == before.free_slots() - gain and every l: Lane {
    @roster.size_of(l) == before.roster.size_of(l) + if l == lane { gain } else { 0 }
  }
}

// This lane has just spilled, and has given back all of its slots but one for its marker.
pub spec fn Group.has_spilled(self, lane: Lane, before: Group) -> Bool {
  @has_resized(lane, 1 - before.packed_size(lane), before)
    and every l: Lane { @is_spilled(l) == (l == lane or before.is_spilled(l)) }
}

pub spec fn Group.differs_only_in(self, lane: Lane, before: Group) -> Bool {
  (every l: Lane { l == lane or @is_spilled(l) == before.is_spilled(l) })
    and every l: Lane, p: Position, t: u8 { l == lane or @has(l, p, t) == before.has(l, p, t) }
}

// No lane has more than 8 entries, or the same position twice, and a spilled one has just one.
pub spec fn Group.is_well_formed(self) -> Bool {
  opaque
  (every lane: Lane { @roster.size_of(lane) <= flat_capacity })
    and (every lane: Lane { not @is_spilled(lane) or @roster.size_of(lane) == 1 })
    and every lane: Lane, i: Slot, j: Slot {
      if i != j and @roster.owns(lane, i) and @roster.owns(lane, j) {
        @positions[i] != @positions[j]
      }
    }
}

proof fn found_at(group: Group, lane: Lane, slot: Int, position: Position, tag: u8) {
  claim if group.has_at(lane, slot, position, tag) { group.has(lane, position, tag) }
}

proof fn entries_are_in_slots(group: Group) {
  claim every lane: Lane, slot: Slot {
    if group.roster.owns(lane, slot) { group.has(lane, group.positions[slot], group.tags[slot]) }
  }

  claim every lane: Lane, position: Position, tag: u8 {
    if group.has(lane, position, tag) {
      group.has_at(lane, group.slot_of(lane, position, tag), position, tag)
    }
  }
}
