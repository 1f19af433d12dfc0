// Works out why a table is crowded or the wrong size, and so which remedy it needs.

import ./seeds { Reseeding }
import ./storage/bucket { flood_threshold }

// A table with more entries than this for each bucket is full.
pub const max_load = 2

// A table with more buckets than this for each entry is mostly empty.
const max_buckets_per_entry = 4

const min_buckets = 4

pub type Remedy = grow | reseed | treeify | shrink

// Why a remedy is needed. A diagnosis is one of the first five, which say why buckets are crowded.
pub table Cause | remedy: Remedy {
  // There are too many entries for the buckets.
  full_table    | :grow
  // Crowding is so slight, in all and in each bucket, that any hash and seed might do the same.
  chance        | :treeify
  // The table has room, and the hash function hasn't been shown to be at fault.
  unlucky_seed  | :reseed
  // New seeds have failed to help as often as the caller allows.
  weak_hash     | :treeify
  // Only a new seed could tell the last two apart, and the map has none that it may try.
  undetermined  | :treeify
  // There are far more buckets than the entries need.
  mostly_empty  | :shrink
  // The caller has reserved more room than the table has.
  reserved      | :grow
  // The caller has asked for a new seed, however little is crowded.
  requested     | :reseed
}

// The cause in words, as the health report gives it.
pub fn Cause.explanation(self) -> Str {
  match self {
    :full_table => "the table is full"
    :chance => "so little crowding may be chance"
    :unlucky_seed => "the table has room, so the seed is suspect"
    :weak_hash => "new seeds didn't help, so the hash function is weak"
    :undetermined => "the seed or the hash function is at fault, and no other seed can be tried"
    :mostly_empty => "the table is mostly empty"
    :reserved => "room was reserved"
    :requested => "a new seed was asked for"
  }
}

// How full and how crowded a table is. `crowded` counts the entries whose bucket holds more than 8.
pub data Load { entries: Size, buckets: Size, crowded: Size }

pub Load is Shown {
  fn text(self) -> Text {
    entries = @entries.with_noun("entry", "entries")
    "{entries} in {@buckets.with_commas()} buckets, {@crowded.with_commas()} crowded"
  }
}

pub fn Load.is_full(self) -> Bool { @entries > @buckets * max_load }

pub fn Load.is_mostly_empty(self) -> Bool { @buckets > @entries * max_buckets_per_entry }

// The smallest table that has at least this many buckets. A table's size is a power of two.
pub fn table_of_at_least(least: Size) -> Size {
  proved require least <= 1 << 32
  claim result.is_power_of_two() and result % 4 == 0 and result >= 4 and result >= least
  claim result == 4 or result / 2 < least

  var buckets: Size = min_buckets
  while buckets < least {
    decreases least - buckets

    buckets *= 2
  }

  buckets
}

// The most crowded entries that are put down to chance.
//
// A good hash crowds about one entry in 1,000 when the table is nearly full, so a large table
// always has a few crowded buckets, and no seed would cure that. The fixed part covers a small
// table, where one such bucket is a large share.
fn Load.tolerance(self) -> Size { 16 + @entries / 16 }

// The most crowded entries that a reseed may leave.
fn max_crowded_after_reseed(cause: Cause, after: Load) -> Size {
  if cause == :requested {
    // These may come so often that chance alone would break a lower limit.
    after.tolerance()
  } else {
    // The map's own is meant to cure the crowding, so it has to get well under the tolerance.
    after.tolerance() / 2
  }
}

// Whether a reseed has helped, going by the load and the largest bucket that it left.
pub fn reseed_helped(cause: Cause, after: Load, largest_bucket: Size) -> Bool {
  after.crowded <= max_crowded_after_reseed(cause, after) and largest_bucket <= flood_threshold / 2
}

// Returns none if there's nothing to remedy.
pub fn diagnose(load: Load, flooded_buckets: Size, reseeding: Reseeding) -> Cause? {
  if load.is_full() { return :full_table }
  if load.crowded == 0 { return none }
  if load.crowded <= load.tolerance() and flooded_buckets == 0 { return :chance }
  refusal = reseeding.refusal() else return :unlucky_seed
  if refusal is :reseeding_stopped(_) and reseeding.failures > 0 {
    :weak_hash
  } else {
    :undetermined
  }
}
