// A text as a few machine words, so that it's copied, hashed and compared eight bytes at a time.
//
// Spellings lie end to end in a list. Each is a header, and then its bytes, padded with zeros. The
// header has the text's size above a number that the list's owner chooses.

pub const number_bits = 28

pub inline fn header(size: Int, number: Int) -> u64 { (u64(size) << number_bits) | u64(number) }

pub inline fn size_in(header: u64) -> Int { Int(header >> number_bits) }

pub inline fn number_in(header: u64) -> Int { Int(header & ((1 << number_bits) - 1)) }

pub inline fn word_count(size: Int) -> Int { (size + 7) >> 3 }

// Returns the words of the spelling whose header is at a place in a list.
pub inline fn words_at(list: [u64], place: Int) -> [u64] {
  list[place + 1..place + 1 + word_count(size_in(list[place]))]
}

pub inline fn each_word(bytes: [u8], visit: fn(u64)) {
  var at = 0
  while at + 8 < bytes.size {
    visit(bytes.load_le64(at))
    at += 8
  }

  if bytes.size >= 8 {
    visit(bytes.load_le64(bytes.size - 8) >> ((8 * (at + 8 - bytes.size)) & 63))
  } else if bytes.size > 0 {
    visit(bytes.load_le64_padded())
  }
}

pub inline fn hash_of_bytes(bytes: [u8]) -> u64 {
  var hash = u64(bytes.size)
  each_word(bytes, word => { hash = mix(hash, word) })
  hash
}

pub inline fn hash_at(list: [u64], place: Int) -> u64 {
  var hash = u64(size_in(list[place]))
  for word in words_at(list, place) { hash = mix(hash, word) }
  hash
}

// Folds the two halves of a full product together, so that every bit of the word counts.
pub inline fn mix(hash: u64, word: u64) -> u64 {
  mixed = hash.rotate_left(23) ^ word ^ 0x2d35_8dcc_aa6c_78a5
  (mixed *% 0x9e37_79b9_7f4a_7c15) ^ mixed.mul_high(0x9e37_79b9_7f4a_7c15)
}
