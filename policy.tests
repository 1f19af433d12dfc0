fn cause_in_128_buckets(
  entries: Size,
  crowded: Size,
  spare_seeds: Size,
  failures: Size,
  max_failures: Size,
) -> Cause? {
  reseeding = Reseeding { spare_seeds, failures, max_failures }
  diagnose(Load { entries, buckets: 128, crowded }, flooded_buckets: 0, reseeding: reseeding)
}

test cause_in_128_buckets {
  0, 0, 1, 0, 3     => none
  256, 0, 1, 0, 3   => none
  257, 0, 1, 0, 3   => :full_table
  257, 257, 1, 3, 3 => :full_table
  160, 26, 1, 0, 3  => :chance
  160, 26, 1, 3, 3  => :chance
  160, 27, 1, 0, 3  => :unlucky_seed
  256, 256, 1, 2, 3 => :unlucky_seed
  160, 27, 1, 3, 3  => :weak_hash
  160, 27, 0, 3, 3  => :weak_hash
  160, 27, 1, 1, 1  => :weak_hash
  160, 27, 0, 2, 3  => :undetermined
  160, 27, 1, 0, 0  => :undetermined
}

fn cause_with_a_bucket_of_65(
  entries: Size,
  spare_seeds: Size,
  failures: Size,
  max_failures: Size,
) -> Cause? {
  reseeding = Reseeding { spare_seeds, failures, max_failures }
  diagnose(Load { entries, buckets: 8192, crowded: 65 }, flooded_buckets: 1, reseeding: reseeding)
}

test cause_with_a_bucket_of_65 {
  16_385, 1, 0, 3 => :full_table
  16_384, 1, 2, 3 => :unlucky_seed
  16_384, 1, 3, 3 => :weak_hash
  16_384, 0, 2, 3 => :undetermined
  16_384, 1, 0, 0 => :undetermined
}

test "a reseed has helped only if it leaves half the tolerated crowding" {
  expect reseed_helped(:unlucky_seed, Load { entries: 160, buckets: 128, crowded: 13 }, 13)
  expect not reseed_helped(:unlucky_seed, Load { entries: 160, buckets: 128, crowded: 14 }, 14)
}

test "one that was asked for may leave all of it" {
  expect reseed_helped(:requested, Load { entries: 160, buckets: 128, crowded: 26 }, 26)
  expect not reseed_helped(:requested, Load { entries: 160, buckets: 128, crowded: 27 }, 27)
}
