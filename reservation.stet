// The room that the caller has reserved, and the smallest table that it allows.

import ./policy { max_load, table_of_at_least }

// A map can't hold more entries than this.
const max_entries = 1 << 32

// The floor is kept, since each removal from a mostly empty table needs it.
pub type Reservation { pub readonly entries: Size, pub readonly floor: Size }
  claim @entries <= 1 << 32
  // The floor is the smallest power of two, 4 or more, at which the entries aren't a full table.
  claim @floor.is_power_of_two() and @floor % 4 == 0 and @floor >= 4
  claim @entries <= 2 * @floor and (@floor == 4 or @entries > @floor)

// The number of entries is negative, or more than 2^32.
pub data InvalidReservation { entries: Int }

pub InvalidReservation is Shown {
  fn text(self) -> Text {
    "can't reserve room for {@entries.with_commas()} entries, since a map holds from 0 to 2^32"
  }
}

pub fn Reservation.nothing() -> Reservation {
  Reservation { entries: 0, floor: table_of_at_least(0) }
}

pub fn Reservation.new(entries: Int) -> Reservation fails InvalidReservation {
  if entries < 0 or entries > max_entries { fail InvalidReservation { entries } }
  Reservation { entries, floor: table_of_at_least(entries.ceil_div(max_load)) }
}
