// A text in 16 bytes, so that it's copied, hashed and compared as two words, with no loop.
//
// A short text is padded with zeros, and has its size in the last byte. A longer one is kept in a
// list of bytes, and its spelling says where.

pub type Spelling = [u8; 16]

pub const longest_short = 15

const long_mark = 0xff

// Texts are divided among shards by their hash. The number is fixed, so that nothing depends on how
// many cores there are.
pub const shard_bits = 4
pub const shard_count = 1 << shard_bits

pub inline fn short(bytes: [u8]) -> Spelling {
  require bytes.size <= longest_short

  size = u64(bytes.size) << 56
  if bytes.size < 8 { return of_words(bytes.load_le64_padded(), size) }
  rest = (bytes.load_le64(bytes.size - 8) >> 8) >> (8 * (longest_short - bytes.size))
  of_words(bytes.load_le64(0), rest | size)
}

// Adds a text to a shard's list of long ones.
pub fn long(bytes: [u8], shard: Int, edit long_texts: List<u8>) -> Spelling {
  home = (long_texts.size << shard_bits) | shard
  long_texts.extend(bytes)
  of_words(u64(home), u64(bytes.size) | (long_mark << 56))
}

pub inline fn is_long(spelling: Spelling) -> Bool { spelling[15] == long_mark }

// Returns the shard that has a long text.
pub inline fn shard_in(spelling: Spelling) -> Int { Int(spelling.load_le64(0) & (shard_count - 1)) }

// Returns where a long text starts in its shard's list.
pub inline fn start_of(spelling: Spelling) -> Int { Int(spelling.load_le64(0) >> shard_bits) }

pub inline fn bytes_of(spelling: read Spelling, long_texts: [u8]) -> [u8] {
  if not is_long(spelling) { return spelling[..spelling[15]] }
  long_texts[start_of(spelling)..][..Int(spelling.load_le64(8) & ((1 << 56) - 1))]
}

pub inline fn are_same(left: Spelling, right: Spelling) -> Bool {
  ((left.load_le64(0) ^ right.load_le64(0)) | (left.load_le64(8) ^ right.load_le64(8))) == 0
}

pub inline fn hash_of(spelling: Spelling, long_texts: [u8]) -> u64 {
  if is_long(spelling) {
    hash_of_long(bytes_of(spelling, long_texts))
  } else {
    hash_of_short(spelling)
  }
}

pub inline fn hash_of_short(spelling: Spelling) -> u64 {
  mix(mix(0, spelling.load_le64(0)), spelling.load_le64(8))
}

pub fn hash_of_long(bytes: [u8]) -> u64 {
  require bytes.size > longest_short

  var hash = u64(bytes.size)
  for at in 0..bytes.size - 8 by 8 { hash = mix(hash, bytes.load_le64(at)) }
  mix(hash, bytes.load_le64(bytes.size - 8))
}

pub inline fn shard_of(hash: u64) -> Int { Int(hash & (shard_count - 1)) }

// Folds the two halves of a full product together, so that every bit of the word counts.
pub inline fn mix(hash: u64, word: u64) -> u64 {
  mixed = hash.rotate_left(23) ^ word ^ 0x2d35_8dcc_aa6c_78a5
  (mixed *% 0x9e37_79b9_7f4a_7c15) ^ mixed.mul_high(0x9e37_79b9_7f4a_7c15)
}

inline fn of_words(first: u64, second: u64) -> Spelling {
  var spelling = [u8(0); 16]
  spelling.store_le64(0, first)
  spelling.store_le64(8, second)
  spelling
}
