// The hash that places senders and stragglers in their tables. No answer depends on it.

// Odd constants with well-spread bits: the golden ratio's, and one of SplitMix64's.
const golden: u64 = 0x9e37_79b9_7f4a_7c15
const spread: u64 = 0xbf58_476d_1ce4_e5b9

// Mixes a key with a seed. The second round keeps keys that are evenly spaced from clustering.
pub fn mix(key: u64, seed: u64) -> u64 {
  keyed = key ^ seed
  ((keyed *% golden) ^ keyed.mul_high(golden)) *% spread
}

// Picks one of `count` places by a hash's high bits, so a table's size needn't be a power of two.
pub fn place(hash: u64, count: Size) -> Size {
  require count > 0
  claim result < count

  Size(hash.mul_high(u64(count)))
}
