// The seeds that a map has been given, and how often a new one has failed to help.
//
// A seed that has been *given* is first *spare*, then *in use*, and then *retired*. The map's first
// seed is never spare, and one that's discarded is retired without being used.

pub type Seeds {
  spare: Deque<u64>,
  // Trying a seed twice would count as fresh evidence against the hash function, so repeats are
  // turned away.
  given: Set<u64>,
  failures: Size,
  max_failures: Size,
}
  claim every seed in @spare.items() {
    @given.has(seed) and @spare.items().count(each => each == seed) == 1
  }

// The map has been given this seed before. It's left out here, since failures end up in logs.
pub data RepeatedSeed {}

pub RepeatedSeed is Shown {
  fn text(self) -> Text { "the map has been given this seed before" }
}

// Why the map can't take a new seed. Once reseeding has stopped, adding a seed won't help.
pub type CannotChangeSeed = no_spare_seed | reseeding_stopped(max_failures: Size)

pub CannotChangeSeed is Shown {
  fn text(self) -> Text {
    reason: Text = match self {
      :no_spare_seed => "the map has no spare"
      :reseeding_stopped(limit) =>
        "reseeding has stopped, with {limit} of {limit} allowed failures used"
    }

    "can't change the seed, since {reason}"
  }
}

// What a map has left for reseeding.
pub data Reseeding { spare_seeds: Size, failures: Size, max_failures: Size }

// Why no new seed may be tried, or none if one may.
internal fn Reseeding.refusal(self) -> CannotChangeSeed? {
  if @failures >= @max_failures { return :reseeding_stopped(@max_failures) }
  if @spare_seeds == 0 { :no_spare_seed } else { none }
}

pub fn Seeds.new(first: u64, max_failures: Size) -> Seeds {
  Seeds { spare: Deque(), given: Set.of([first]), failures: 0, max_failures }
}

pub fn Seeds.reseeding(self) -> Reseeding {
  Reseeding { spare_seeds: @spare.size, failures: @failures, max_failures: @max_failures }
}

pub fn Seeds.add(edit self, seed: u64) fails RepeatedSeed {
  if @given.has(seed) { fail RepeatedSeed {} }
  @given.add(seed)
  @spare.push_back(seed)
}

// Uses up the oldest spare seed.
pub fn Seeds.take_spare(edit self) -> u64 {
  require @reseeding().spare_seeds > 0

  @spare.pop_front() else never
}

// They stay in `given`, so they can't be added again.
pub fn Seeds.discard_spares(edit self) { @spare.clear() }

pub fn Seeds.count_failure(edit self) { @failures += 1 }

// The spare seeds, oldest first.
pub spec fn Seeds.spares(self) -> [u64] { @spare.items() }

pub spec fn Seeds.was_given(self, seed: u64) -> Bool { @given.has(seed) }
