// A text in 16 bytes, so that it's copied, hashed and compared as two words, with no loop.
//
// A short text is padded with zeros, and has its size in the last byte. A longer one is kept in a
// list of bytes, and its spelling says where.

import ./hashing { folded_product, mix }

pub type Spelling = [u8; 16]

pub const longest_short = 15

const long_mark = 0xff

// Texts are divided among shards by their hash. The number is fixed, so that nothing depends on how
// many cores there are.
pub const shard_bits = 4
pub const shard_count = 1 << shard_bits

// A spelling as two numbers, which is quicker to build and compare but can't lend its bytes.
pub data Words { first: u64, second: u64 }

pub inline fn short(bytes: [u8]) -> Words {
  require bytes.size <= longest_short
  claim every spelled: Spelling {
    if words_of(spelled) == result { spelled[15] == bytes.size and spelled[..bytes.size] == bytes }
  }

  size = u64(bytes.size) << 56
  if bytes.size < 8 {
    return Words { first: bytes.load_le64_padded(), second: size }
  }

  rest = (bytes.load_le64(bytes.size - 8) >> 8) >> (8 * (longest_short - bytes.size))
  Words { first: bytes.load_le64(0), second: rest | size }
}

// Adds a text to a shard's list of long ones.
pub fn long(bytes: [u8], shard: Int, edit long_texts: List<u8>) -> Words {
  home = (long_texts.size << shard_bits) | shard
  long_texts.extend(bytes)
  Words { first: u64(home), second: u64(bytes.size) | (long_mark << 56) }
}

pub inline fn Words.is_long(self) -> Bool { @second >> 56 == long_mark }

// Returns the shard that has a long text.
pub inline fn Words.shard(self) -> Int { Int(@first & (shard_count - 1)) }

// Returns where a long text starts in its shard's list.
pub inline fn Words.start(self) -> Int { Int(@first >> shard_bits) }

pub inline fn Words.long_bytes(self, long_texts: [u8]) -> [u8] {
  long_texts[@start()..][..Int(@second & ((1 << 56) - 1))]
}

pub inline fn bytes_of(spelling: read Spelling, long_texts: [u8]) -> [u8] {
  size = spelling[15]
  if size <= longest_short { spelling[..size] } else { words_of(spelling).long_bytes(long_texts) }
}

pub inline fn words_of(spelling: Spelling) -> Words {
  Words { first: spelling.load_le64(0), second: spelling.load_le64(8) }
}

pub inline fn Words.spelling(self) -> Spelling {
  var spelling = [u8(0); 16]
  spelling.store_le64(0, @first)
  spelling.store_le64(8, @second)
  spelling
}

pub inline fn are_same(left: Words, right: Words) -> Bool {
  ((left.first ^ right.first) | (left.second ^ right.second)) == 0
}

pub inline fn Words.hash(self, long_texts: [u8]) -> u64 {
  if @is_long() { hash_of_long(@long_bytes(long_texts)) } else { hash_of_short(self) }
}

// No text has the byte 0xff, so neither factor is ever 0.
pub inline fn hash_of_short(words: Words) -> u64 {
  folded_product(words.first ^ 0x2d35_8dff_aa6c_78a5, words.second ^ 0x8bb8_4bff_962e_acc9)
}

pub fn hash_of_long(bytes: [u8]) -> u64 {
  require bytes.size > longest_short

  var hash = u64(bytes.size)
  for at in 0..bytes.size - 8 by 8 { hash = mix(hash, bytes.load_le64(at)) }
  mix(hash, bytes.load_le64(bytes.size - 8))
}

pub inline fn shard_of(hash: u64) -> Int { Int(hash & (shard_count - 1)) }
