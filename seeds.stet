// The seeds that a map has been given, and how often a new one has failed to help.

import ./policy { Reseeding }

pub type Seeds {
  spare: Deque<u64>,
  // Trying a seed twice would count as fresh evidence against the hash function, so repeats are
  // turned away.
  seen: Set<u64>,
  failures: Size,
  max_failures: Size,
}

// The map has been given this seed before. It's left out here, since failures end up in logs.
pub data RepeatedSeed {}

pub RepeatedSeed is Shown {
  fn text(self) -> Text { "the map has been given this seed before" }
}

pub fn Seeds.new(first: u64, max_failures: Size) -> Seeds {
  Seeds { spare: Deque(), seen: Set.of([first]), failures: 0, max_failures }
}

pub fn Seeds.reseeding(self) -> Reseeding {
  Reseeding { spare_seeds: @spare.size, failures: @failures, max_failures: @max_failures }
}

pub fn Seeds.add(edit self, seed: u64) fails RepeatedSeed {
  if @seen.has(seed) { fail RepeatedSeed {} }
  @seen.add(seed)
  @spare.push_back(seed)
}

// Uses up the oldest spare seed.
pub fn Seeds.take_spare(edit self) -> u64 {
  require @reseeding().spare_seeds > 0

  @spare.pop_front() else never
}

pub fn Seeds.count_failure(edit self) { @failures += 1 }

// The spare seeds, oldest first.
pub spec fn Seeds.spares(self) -> [u64] { @spare.items() }
