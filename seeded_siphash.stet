// SipHash-1-3 under a key that's made from one seed.
//
// The four words of its state are kept in two vectors. That takes fewer instructions and registers
// than std's version, so the processor can start on one lookup while the last waits for memory.

import splitmix

type Pair = [u64; 2]

// `even` is SipHash's v0 and v2, and `odd` is its v1 and v3.
type State { even: Pair, odd: Pair }

const even_constants: Pair = [0x736f_6d65_7073_6575, 0x6c79_6765_6e65_7261]
const odd_constants: Pair = [0x646f_7261_6e64_6f6d, 0x7465_6462_7974_6573]
const finishing_mark: Pair = [0, 0xff]
const first_only: Pair = [0xffff_ffff_ffff_ffff, 0]
const second_only: Pair = [0, 0xffff_ffff_ffff_ffff]

// Hashes eight zeros followed by the bytes. Without the zeros, callers' hashes would change.
pub simd fn hash(bytes: [u8], seed: u64) -> u64 {
  var state = State.new(seed, splitmix.mix(seed))
  state.absorb(0)
  for at in 0..bytes.size / 8 { state.absorb(bytes.load_le64(at * 8)) }
  state.absorb(leftover(bytes) | (u64(8 + bytes.size) <<% 56))
  state.finish()
}

// The bytes after the last whole word.
inline fn leftover(bytes: [u8]) -> u64 {
  if bytes.size < 8 { return bytes.load_le64_padded() }
  (bytes.load_le64(bytes.size - 8) >> 8) >> (56 - 8 * (bytes.size % 8))
}

inline fn State.new(key_low: u64, key_high: u64) -> State {
  var state = State { even: even_constants, odd: odd_constants }
  for k in 0..2 { state.even[k] ^= key_low }
  for k in 0..2 { state.odd[k] ^= key_high }
  state
}

inline fn State.absorb(edit self, word: u64) {
  for k in 0..2 { @odd[k] ^= word & second_only[k] }
  @round()
  for k in 0..2 { @even[k] ^= word & first_only[k] }
}

inline fn State.finish(edit self) -> u64 {
  for k in 0..2 { @even[k] ^= finishing_mark[k] }
  for _ in 0..3 { @round() }
  for k in 0..2 { @even[k] ^= @odd[k] }
  @even[0] ^ @even[1]
}

inline fn State.round(edit self) {
  @half_round([13, 16])
  @half_round([17, 21])
}

// This swaps v0 and v2, since the two halves of a round pair them with different words.
inline fn State.half_round(edit self, rotations: [Int; 2]) {
  for k in 0..2 { @even[k] +%= @odd[k] }
  for k in 0..2 { @odd[k] = @odd[k].rotate_left(rotations[k]) ^ @even[k] }
  var rotated: Pair = [0, 0]
  for k in 0..2 { rotated[k] = @even[k].rotate_left([32, 0][k]) }
  for k in 0..2 { @even[k] = rotated[k ^ 1] }
}
