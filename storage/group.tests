// With so few tags, different keys often share one.
type Tag = u8 where it < 3

data Entry { lane: Lane, tag: Tag, position: Position }

type Step = push(Lane, Tag) | remove(Slot) | move(Slot)

test "a group finds its entries as a search of a list would" (
  start: [(Lane, Tag); slot_count],
  steps: List<Step>,
) {
  all_steps = start.map(((lane, tag)) => Step.push(lane, tag)) + steps
  keys = List.filled_by(all_steps.size, key => u32(key))
  var group = Group.empty(), entries = List<Entry>()
  for fresh, step in all_steps {
    match step {
      :push(lane, tag) => if group.has_room(lane) {
        group.push(lane, u32(fresh), tag)
        entries.push(Entry { lane, tag, position: u32(fresh) })
      }
      :remove(slot) => if slot < entries.size { group.remove(entries.remove(slot).lane, slot) }
      :move(slot) => if edit entries.get(slot) is some(entry) {
        group.move(entry.lane, entry.tag, entry.position, u32(fresh))
        entry.position = u32(fresh)
      }
    }

    expect_holds(group, keys, entries)
  }
}

fn expect_holds(group: Group, keys: [u32], entries: [Entry]) {
  for lane in 0..lane_count {
    size = entries.count(entry => entry.lane == lane)
    expect group.packed_size(lane) == size
    expect group.has_room(lane) == (size < 8 and entries.size < 12)
  }

  for slot, entry in entries {
    Entry { lane, tag, position } = entry
    comparisons = entries[..=slot].count(other => other.lane == lane and other.tag == tag)
    expect group.search(lane, keys, position, tag) == Search { position, spot: slot, comparisons }
    expect group.search(lane, keys, u32(keys.size), tag).position is none
  }
}

// The lanes take turns, and each entry's position and tag are its rank in its lane.
fn group_with(sizes: [Int; lane_count]) -> Group {
  var group = Group.empty()
  for rank in 0..flat_capacity {
    for lane, size in sizes {
      if rank < size { group.push(lane, u32(rank), u8(rank)) }
    }
  }

  group
}

fn spilled_for(sizes: [Int; lane_count], lane: Lane) -> Lane {
  group_with(sizes).lane_to_spill(lane)
}

test spilled_for {
  [5, 2, 4, 1], 0 => 1
  [5, 3, 3, 1], 3 => 3
  [8, 0, 1, 3], 1 => 3
  [8, 2, 0, 0], 0 => 0
}

test "a bucket keeps its order as it spills and comes back" {
  var group = group_with([3, 5, 0, 4])
  flat = group.spill(1, 77)
  expect flat.positions[..flat.size] == [0, 1, 2, 3, 4]
    and flat.tags[..flat.size] == [0, 1, 2, 3, 4]
  expect group.is_spilled(1) and group.spill_index(1) == 77
  expect group.packed_size(1) == 0 and group.packed_size(3) == 4 and group.free_slots() == 4

  group.unspill(1, flat)
  expect not group.is_spilled(1) and group.packed_size(1) == 5 and group.free_slots() == 0
  expect group.spill(1, 0) == flat
}
