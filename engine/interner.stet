// Gives each distinct text an id, while facts are being loaded.
//
// Looking a text up would wait for memory twice. So a text is only queued, in exchange for a
// ticket. A whole queue is then looked up at once, a shard to a core, with memory fetched ahead of
// its use.

import ./sharing { each_item }
import ./problem { Problem }
import ./spelling { hash_at, hash_of_bytes, header, number_in, size_in, word_count, words_at }

// An id or a ticket has its shard in its low bits. The number of shards is fixed, so that ids are
// the same on any number of cores.
pub const shard_bits = 32 - spelling.number_bits
pub const shard_count = 1 << shard_bits

// Enough texts that waking the other cores costs little, and few enough to stay in their caches.
const queue_limit = 1 << 15

// How many texts ahead of a lookup its slot is fetched. The slot's spelling is fetched at half
// that.
const lookahead = 24

const place_bits = 40

pub type Interner { pub readonly shards: List<Shard>, queued: Size = 0 }

pub type Shard {
  // The spellings that are waiting, each numbered 0.
  queue: List<u64> = [],
  queued: Size = 0,
  hashes: List<u64> = [],
  // The number that each text of the last queue turned out to have.
  numbers: List<u32> = [],
  // Each distinct text's spelling, numbered from 0.
  pub readonly spellings: List<u64> = [],
  pub readonly size: Size = 0,
  // Linear probing. A slot is 0, or has the top bits of a hash above its spelling's place plus one.
  slots: List<u64> = [],
  // Keeps neighboring shards off each other's cache lines.
  padding: [u8; 64] = [0; 64],
}

pub fn Interner.new() -> Interner { Interner { shards: List.filled(shard_count, Shard {}) } }

// Returns a ticket, which `id_of` takes between the next `settle` and the one after it.
pub inline fn Interner.enqueue(edit self, text: Str) -> u32 {
  number = shard_of(hash_of_bytes(text.bytes))
  edit shard = @shards[number]
  shard.queue.push(header(text.size, 0))
  spelling.each_word(text.bytes, word => shard.queue.push(word))
  shard.queued += 1
  @queued += 1
  u32(((shard.queued - 1) << shard_bits) | number)
}

pub fn Interner.is_full(self) -> Bool { @queued >= queue_limit }

// Looks up all the texts that are queued.
pub fn Interner.settle(edit self) fails Problem {
  if @shards.any(shard => shard.size + shard.queued >= 1 << spelling.number_bits) {
    fail :too_large
  }

  each_item(edit @shards, @queued, (_, edit shard) => shard.settle())
  @queued = 0
}

pub inline fn Interner.id_of(self, ticket: u32) -> u32 {
  number = ticket & (shard_count - 1)
  (@shards[number].numbers[ticket >> shard_bits] << shard_bits) | number
}

// Frees all but the spellings. Nothing more can be queued.
pub fn Interner.close(edit self) {
  for edit shard in @shards {
    shard = Shard { spellings: shard.spellings.take(), size: shard.size }
  }
}

pub inline fn shard_of(hash: u64) -> Int { Int(hash & (shard_count - 1)) }

// Returns the slot where a search starts, in a table whose size is a power of two.
pub inline fn home_of(hash: u64, slot_count: Int) -> Int {
  Int(hash >> shard_bits) & (slot_count - 1)
}

// Returns a power of two that leaves at least a third of the slots empty.
pub fn slot_count_for(size: Int) -> Int { 1 << (size + size / 2).bit_width() }

// Visits the place of each spelling.
pub inline fn Shard.each_place(self, visit: fn(Int)) {
  var place = 0
  while place < @spellings.size {
    visit(place)
    place += 1 + word_count(size_in(@spellings[place]))
  }
}

fn Shard.settle(edit self) {
  if @queued == 0 { return }
  if @slots.size < slot_count_for(@size + @queued) { @grow() }

  @hashes.clear()
  var place = 0
  while place < @queue.size {
    @hashes.push(hash_at(@queue, place))
    place += 1 + word_count(size_in(@queue[place]))
  }

  @numbers.clear()
  place = 0
  for at in 0..@queued {
    if @hashes.get(at + lookahead) is some(far) { @slots.prefetch(home_of(far, @slots.size)) }
    if @hashes.get(at + lookahead / 2) is some(near) {
      @spellings.prefetch(place_in(@slots[@probe(near, _ => true)]))
    }

    @numbers.push(u32(@number_for(@hashes[at], place)))
    place += 1 + word_count(size_in(@queue[place]))
  }

  @queue.clear()
  @queued = 0
}

// Returns the number of the text that's at a place in the queue, and keeps the text if it's new.
inline fn Shard.number_for(edit self, hash: u64, place: Int) -> Int {
  size = size_in(@queue[place])
  words = words_at(@queue, place)
  at = @probe(hash, known => {
    size_in(@spellings[known]) == size and are_same(@spellings[known + 1..][..words.size], words)
  })

  if @slots[at] != 0 { return number_in(@spellings[place_in(@slots[at])]) }
  @slots[at] = slot_for(hash, @spellings.size)
  @spellings.push(header(size, @size))
  for word in words { @spellings.push(word) }
  @size += 1
  @size - 1
}

inline fn are_same(left: [u64], right: [u64]) -> Bool {
  for at, word in left {
    if word != right[at] { return false }
  }

  true
}

// Returns the slot that has the wanted spelling, or else the empty one where it belongs.
inline fn Shard.probe(self, hash: u64, is_wanted: fn(Int) -> Bool) -> Int {
  var at = home_of(hash, @slots.size)
  loop {
    slot = @slots[at]
    if slot == 0 or ((slot ^ hash) >> place_bits == 0 and is_wanted(place_in(slot))) { return at }
    at = (at + 1) & (@slots.size - 1)
  }
}

fn Shard.grow(edit self) {
  @slots = []
  var slots = List.filled(slot_count_for(@size + @queued), u64(0))
  @each_place(place => {
    hash = hash_at(@spellings, place)
    var at = home_of(hash, slots.size)
    while slots[at] != 0 { at = (at + 1) & (slots.size - 1) }
    slots[at] = slot_for(hash, place)
  })

  @slots = slots
}

inline fn slot_for(hash: u64, place: Int) -> u64 {
  ((hash >> place_bits) << place_bits) | u64(place + 1)
}

inline fn place_in(slot: u64) -> Int { Int(slot & ((1 << place_bits) - 1)) - 1 }
