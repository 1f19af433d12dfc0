// What a search returns, in any kind of bucket.

// Where an entry is in the map's lists of keys, hashes and values.
pub type Position = u32

// `spot` is where the bucket keeps the key, or else would put it, and is what an edit of that
// bucket takes. It's a rank in a tree or a flat bucket, and a slot of the group in a packed one.
pub data Search { position: Position?, spot: Size, comparisons: Size }

// Claims about searches are written in terms of these definitions.

// The search found the key if it's at one of these positions, and nothing otherwise. The positions
// are in order of rank.
pub spec fn Search.is_right<K: Ordered>(self, positions: [Position], keys: [K], key: K) -> Bool {
  position = @position else return lacks_key(keys, positions, key)
  positions.get(@spot) == position
    and position < keys.size
    and keys[position] == key
    and @comparisons >= 1
}

pub spec fn lacks_key<K: Ordered>(keys: [K], positions: [Position], key: K) -> Bool {
  every position in positions { position < keys.size and keys[position] != key }
}
