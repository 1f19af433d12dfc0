import ./roster { lane_count }

// With so few tags, different keys often share one.
type Tag = u8 where it < 3

data Entry { lane: Lane, tag: Tag, position: Position }

type Step = push(Lane, Tag) | remove(Slot) | move(Slot)

test "a group finds its entries as a search of a list would" (
  start: [(Lane, Tag); slot_count],
  steps: List<Step>,
) {
  all_steps = start.map(((lane, tag)) => Step.push(lane, tag)) + steps
  keys = List.filled_by(all_steps.size, key => u32(key))
  var group = Group.empty(), entries = List<Entry>()
  for fresh, step in all_steps {
    match step {
      :push(lane, tag) => if group.has_room(lane) {
        group.push(lane, u32(fresh), tag)
        entries.push(Entry { lane, tag, position: u32(fresh) })
      }
      :remove(slot) => if slot < entries.size { group.remove(entries.remove(slot).lane, slot) }
      :move(slot) => if edit entries.get(slot) is some(entry) {
        group.move(entry.lane, entry.tag, entry.position, u32(fresh))
        entry.position = u32(fresh)
      }
    }

    expect_holds(group, keys, entries)
  }
}

fn expect_holds(group: Group, keys: [u32], entries: [Entry]) {
  for lane in 0..lane_count {
    size = entries.count(entry => entry.lane == lane)
    expect group.packed_size(lane) == size
    expect group.has_room(lane) == (size < 8 and entries.size < 12)
  }

  for slot, entry in entries {
    Entry { lane, tag, position } = entry
    comparisons = entries[..=slot].count(other => other.lane == lane and other.tag == tag)
    expect group.search(lane, keys, position, tag) == Search { position, rank: slot, comparisons }
    expect group.search(lane, keys, u32(keys.size), tag).position is none
  }
}
