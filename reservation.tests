fn floor_for(entries: Int) -> Int { Reservation.new(entries).floor }

// The last of these tables would take 32 GB, so no test builds it.
test floor_for {
  0             => 4
  8             => 4
  9             => 8
  2_147_483_648 => 1_073_741_824
  2_147_483_649 => 2_147_483_648
  4_294_967_296 => 2_147_483_648
}
