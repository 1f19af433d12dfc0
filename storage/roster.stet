// One word that says which of a group's four buckets each of its slots belongs to.

import masks

pub const lane_count = 4
pub const slot_count = 12

// A bucket's place in its group.
pub type Lane = Int where 0 <= it < lane_count

pub type Slot = Int where 0 <= it < slot_count

// The slots in use come first, and the lanes of the rest are 0.
//
//     Bits 0 to 11   the low bit of each slot's lane
//     Bits 12 to 15  the number of slots in use
//     Bits 16 to 27  the high bit of each slot's lane
//     Bits 28 to 31  which lanes have spilled
pub type Roster { bits: u32 }
  claim is_tidy(@bits)

const one_slot_in_use: u32 = 0x1000

// Each lane's two bits, as they'd be if it had every slot.
const lane_patterns: [u32; lane_count] = [0, 0x0000_0fff, 0x0fff_0000, 0x0fff_0fff]

// The two bits that hold slot 0's lane.
const first_slot_bits: u32 = 0x1_0001

pub fn Roster.empty() -> Roster {
  claim result.used() == 0
  claim every lane: Lane { result.size_of(lane) == 0 and not result.is_spilled(lane) }

  Roster { bits: 0 }
}

pub fn Roster.used(self) -> Int { Int((@bits >> 12) & 15) }

pub fn Roster.is_spilled(self, lane: Lane) -> Bool { ((@bits >> (28 + lane)) & 1) == 1 }

// Bit n of the result is set if the lane has slot n.
pub fn Roster.slots_of(self, lane: Lane) -> u32 {
  same = ~@bits ^ lane_patterns[lane]
  same & (same >> 16) & ((u32(1) << @used()) - 1)
}

pub fn Roster.size_of(self, lane: Lane) -> Size { @slots_of(lane).count_ones() }

pub fn Roster.first_slot(self, lane: Lane) -> Slot {
  proved require @size_of(lane) > 0
  claim @owns(lane, result)

  masks.first_set_bit(@slots_of(lane))
}

// Gives a lane the next free slot.
pub fn Roster.push(edit self, lane: Lane) {
  require @used() < slot_count
  claim @used() == old @used() + 1
  claim every other: Lane { @follows_push(old self, other, other == lane) }

  spec before = self
  slot = @used()
  @bits += one_slot_in_use | (lane_patterns[lane] & (first_slot_bits << slot))
  prove is_tidy(@bits) by bits
  prove every other: Lane { @follows_push(before, other, other == lane) } by {
    prove @is_spilled(other) == before.is_spilled(other) by bits
    prove before.slots_of(other) >> slot == 0 by bits
    prove @slots_of(other) == with_bit(before.slots_of(other), slot, other == lane) by bits
    adding_a_bit(before.slots_of(other), slot, other == lane)
  }
}

// Frees a slot, and moves the later ones down by one.
pub fn Roster.remove(edit self, slot: Slot) {
  require slot < @used()
  claim @used() == old @used() - 1
  claim every lane: Lane { @follows_removal(old self, slot, lane) }

  spec before = self
  staying = ((first_slot_bits << slot) - first_slot_bits) | 0xf000_f000
  @bits = ((@bits & staying) | ((@bits >> 1) & ~staying & 0x07ff_07ff)) - one_slot_in_use
  prove is_tidy(@bits) by bits
  prove every lane: Lane { @follows_removal(before, slot, lane) } by {
    prove @slots_of(lane) == without_bit(before.slots_of(lane), slot) by bits
    removing_a_bit(before.slots_of(lane), slot)
  }
}

pub fn Roster.toggle_spilled(edit self, lane: Lane) {
  claim @used() == old @used()
  claim every other: Lane {
    @size_of(other) == (old self).size_of(other)
      and @is_spilled(other) == ((old self).is_spilled(other) != (other == lane))
      and every slot: Slot { @owns(other, slot) == (old self).owns(other, slot) }
  }

  spec before = self
  @bits ^= u32(1) << (28 + lane)
  prove is_tidy(@bits) by bits
  prove every other: Lane {
    @slots_of(other) == before.slots_of(other)
      and @is_spilled(other) == (before.is_spilled(other) != (other == lane))
  } by bits
}

// The claims above are written in terms of these definitions.

pub spec fn Roster.owns(self, lane: Lane, slot: Int) -> Bool {
  opaque

  claim if result { 0 <= slot < @used() and @size_of(lane) > 0 }

  has_bit(@slots_of(lane), slot)
}

spec fn Roster.follows_push(self, before: Roster, lane: Lane, got_slot: Bool) -> Bool {
  @size_of(lane) == before.size_of(lane) + Int(got_slot)
    and @is_spilled(lane) == before.is_spilled(lane)
    and every at: Slot {
      @owns(lane, at) == if at == before.used() { got_slot } else { before.owns(lane, at) }
    }
}

spec fn Roster.follows_removal(self, before: Roster, slot: Slot, lane: Lane) -> Bool {
  @size_of(lane) == before.size_of(lane) - Int(before.owns(lane, slot))
    and @is_spilled(lane) == before.is_spilled(lane)
    and every at: Slot { @owns(lane, at) == before.owns(lane, at + Int(at >= slot)) }
}

spec fn is_tidy(bits: u32) -> Bool {
  used = (bits >> 12) & 15
  used <= slot_count and ((bits | (bits >> 16)) & 0xfff) >> used == 0
}

spec fn with_bit(mask: u32, at: Slot, is_set: Bool) -> u32 { mask | (u32(is_set) <<% at) }

spec fn without_bit(mask: u32, at: Slot) -> u32 {
  below = (u32(1) <<% at) -% 1
  (mask & below) | ((mask >> 1) & ~below)
}

proof fn adding_a_bit(mask: u32, slot: Slot, is_set: Bool) {
  spec after = with_bit(mask, slot, is_set)

  require mask >> slot == 0

  claim after.count_ones() == mask.count_ones() + Int(is_set) by bits
  claim every at in 0..12 {
    has_bit(after, at) == if at == slot { is_set } else { has_bit(mask, at) }
  } by bits
}

proof fn removing_a_bit(mask: u32, slot: Slot) {
  spec after = without_bit(mask, slot)

  claim after.count_ones() == mask.count_ones() - Int(has_bit(mask, slot)) by bits
  claim every at in 0..12 { has_bit(after, at) == has_bit(mask, at + Int(at >= slot)) } by bits
}

pub proof fn slots_have_one_owner(roster: Roster, lane: Lane, slot: Slot) {
  require roster.owns(lane, slot)
  claim every other: Lane { roster.owns(other, slot) == (other == lane) } by bits
}

pub proof fn lanes_share_the_used_slots(roster: Roster) {
  claim roster.size_of(0) + roster.size_of(1) + roster.size_of(2) + roster.size_of(3)
    == roster.used() by bits
}
