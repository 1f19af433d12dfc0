type Step = push(Lane) | remove(Slot) | toggle_spilled(Lane)

test "a roster edits like a list of lanes" (start: [Lane; slot_count], steps: List<Step>) {
  var roster = Roster.empty(), lanes = List<Lane>(), spilled = [false; lane_count]
  for step in start.map(lane => Step.push(lane)) + steps {
    match step {
      :push(lane) => if lanes.size < slot_count {
        roster.push(lane)
        lanes.push(lane)
      }
      :remove(slot) => if slot < lanes.size {
        roster.remove(slot)
        lanes.remove(slot)
      }
      :toggle_spilled(lane) => {
        roster.toggle_spilled(lane)
        spilled[lane] = not spilled[lane]
      }
    }

    var slots = [u32(0); lane_count]
    for slot, lane in lanes { slots[lane] |= u32(1) << slot }
    expect roster.used() == lanes.size
    for lane in 0..lane_count {
      expect roster.slots_of(lane) == slots[lane] and roster.is_spilled(lane) == spilled[lane]
    }
  }
}
