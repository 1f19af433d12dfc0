// The spare room in a list. Each count here includes the items that the list already has.

// This may set aside more, so that reserving a little at a time doesn't copy the list each time.
pub fn set_aside<T>(edit items: List<T>, count: Size) {
  claim identical(items, old items)

  if count > items.size { items.reserve(count - items.size) }
}

pub fn give_back<T>(edit items: List<T>, reserved: Size) {
  claim identical(items, old items)

  items.shrink_to_fit()
  if reserved > items.size { items.reserve_exact(reserved - items.size) }
}
