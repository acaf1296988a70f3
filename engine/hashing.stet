// The steps that all of the engine's hashes are made of.

// Adds a word to a hash.
pub inline fn mix(hash: u64, word: u64) -> u64 {
  folded_product(hash.rotate_left(23) ^ word ^ 0x2d35_8dcc_aa6c_78a5, 0x9e37_79b9_7f4a_7c15)
}

// Folds the two halves of a full product together, so that every bit of each factor counts.
pub inline fn folded_product(left: u64, right: u64) -> u64 {
  (left *% right) ^ left.mul_high(right)
}
