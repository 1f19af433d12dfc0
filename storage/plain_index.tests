// The plain version of KeyIndex, with a Bucket of its own for each place in the table.
import ./bucket { Bucket, Flat, Hash }
import ./search { Position, Search }

pub data PlainIndex { keys: List<Int>, hashes: List<Hash>, buckets: List<Bucket> }

pub fn PlainIndex.new() -> PlainIndex {
  PlainIndex { keys: [], hashes: [], buckets: empty_buckets(4) }
}

pub fn PlainIndex.search(self, key: Int, hash: Hash) -> Search {
  @buckets[@home(hash)].search(@keys, key, hash)
}

pub fn PlainIndex.push(edit self, key: Int, hash: Hash) {
  @keys.push(key)
  @hashes.push(hash)
  @buckets[@home(hash)].add(@keys, Position(@keys.size - 1), hash)
}

pub fn PlainIndex.swap_remove(edit self, key: Int, hash: Hash) -> Position? {
  found = @search(key, hash)
  position = try found.position
  @buckets[@home(hash)].remove(@hashes, found.spot)

  last = @keys.size - 1
  if position != last {
    rank = @search(@keys[last], @hashes[last]).spot
    @buckets[@home(@hashes[last])].set(rank, position)
  }

  _ = @keys.swap_remove(position)
  _ = @hashes.swap_remove(position)
  position
}

pub fn PlainIndex.rebuild(edit self, bucket_count: Size) {
  @buckets = empty_buckets(bucket_count)
  for position, hash in @hashes { @buckets[@home(hash)].add(@keys, Position(position), hash) }
}

pub fn PlainIndex.home(self, hash: Hash) -> Size { Int(hash.low) % @buckets.size }

fn empty_buckets(count: Size) -> List<Bucket> { List.filled(count, Bucket.flat(Flat.empty())) }
