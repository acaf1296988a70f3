// Gives each distinct text an id, while facts are being loaded.
//
// Looking a text up would wait for memory twice. So a text is only queued, in exchange for a
// ticket. A whole queue is then looked up at once, a shard to a core, with memory fetched ahead of
// its use.

import ./problem { Problem }
import ./sharing { each_item }
import ./slots { Slots }
import ./spelling {
  Spelling, Words, are_same, bytes_of, shard_bits, shard_count, shard_of, words_of,
}

// Enough texts that waking the other cores costs little, and few enough to stay in their caches.
const queue_limit = 1 << 16

// An id is a text's number in its shard, above the shard's own number.
const shard_limit = 1 << (32 - shard_bits)

// How many texts ahead of its use a slot is fetched from memory.
const lookahead = 16

pub type Interner { pub readonly shards: List<Shard>, queued: Size = 0 }

// The distinct texts that have some hashes, numbered from 0.
pub type Shard {
  pub readonly spellings: List<Spelling> = [],
  pub readonly long_texts: List<u8> = [],
  pub readonly slots: Slots = Slots.empty(),
  queue: List<Words> = [],
  queued_long_texts: List<u8> = [],
  // The number that each text of the last queue turned out to have.
  numbers: List<u32> = [],
  // Keeps neighboring shards off each other's cache lines.
  padding: [u8; 64] = [0; 64],
}

pub fn Interner.new() -> Interner { Interner { shards: List.filled(shard_count, Shard {}) } }

// Returns a ticket, which `id_of` takes between the next `settle` and the one after it.
pub inline fn Interner.enqueue(edit self, text: Str) -> u32 {
  if text.size > spelling.longest_short { return @enqueue_long(text) }
  short = spelling.short(text.bytes)
  @push(shard_of(spelling.hash_of_short(short)), short)
}

fn Interner.enqueue_long(edit self, text: Str) -> u32 {
  shard = shard_of(spelling.hash_of_long(text.bytes))
  @push(shard, spelling.long(text.bytes, shard, edit @shards[shard].queued_long_texts))
}

inline fn Interner.push(edit self, shard: Int, text: Words) -> u32 {
  edit queue = @shards[shard].queue
  queue.push(text)
  queue.prefetch(queue.size + 12)
  @queued += 1
  u32(((queue.size - 1) << shard_bits) | shard)
}

pub fn Interner.is_full(self) -> Bool { @queued >= queue_limit }

// Looks up all the texts that are queued.
pub fn Interner.settle(edit self, limit: Size = shard_limit) fails Problem {
  if @shards.any(shard => shard.spellings.size + shard.queue.size >= limit) { fail :too_large }

  each_item(edit @shards, @queued, (number, edit shard) => {
    if not shard.queue.is_empty() { shard.settle(number) }
  })

  @queued = 0
}

pub inline fn Interner.id_of(self, ticket: u32) -> u32 {
  shard = ticket & (shard_count - 1)
  (@shards[shard].numbers[ticket >> shard_bits] << shard_bits) | shard
}

// Every id is below this.
pub fn Interner.id_limit(self) -> Int {
  var largest = 1
  for shard in @shards { largest = max(largest, shard.spellings.size) }
  largest << shard_bits
}

pub inline fn Interner.spelling(self, id: Int) -> read Spelling {
  @shards[id & (shard_count - 1)].spellings[id >> shard_bits]
}

pub inline fn Interner.bytes(self, id: Int) -> [u8] {
  bytes_of(@spelling(id), @shards[id & (shard_count - 1)].long_texts)
}

// Returns what's still needed once the spellings have been copied.
pub fn Interner.into_parts(take self) -> (List<Slots>, List<List<u8>>) {
  var slots = List<Slots>(), long_texts = List<List<u8>>()
  for shard in take @shards {
    slots.push(take shard.slots)
    long_texts.push(take shard.long_texts)
  }

  (slots, long_texts)
}

fn Shard.settle(edit self, own_number: Int) {
  if @slots.room < @spellings.size + @queue.size { @grow() }
  hashes = @queue.map(text => text.hash(@queued_long_texts))
  @numbers.grow_to(@queue.size, 0)
  @numbers.truncate(@queue.size)
  for at in guess_numbers(@queue, hashes, @slots, @spellings, @long_texts, edit @numbers) {
    @numbers[at] = u32(@number_for(at, hashes[at], own_number))
  }

  @queue.clear()
  @queued_long_texts.clear()
}

// Fills in the numbers of most short texts that are known, and returns the places of the rest.
simd fn guess_numbers(
  queue: [Words],
  hashes: [u64],
  slots: Slots,
  spellings: [Spelling],
  long_texts: [u8],
  edit numbers: [u32],
) -> List<u32> {
  require hashes.size == queue.size, numbers.size == queue.size

  if spellings.is_empty() { return List.filled_by(queue.size, at => u32(at)) }
  for at, hash in hashes {
    if hashes.get(at + lookahead) is some(ahead) { slots.prefetch(ahead) }
    numbers[at] = u32(max(slots.guess(hash), 0))
    spellings.prefetch(numbers[at])
  }

  var unsure = List.filled(queue.size, u32(0)), count = 0
  for at, text in queue {
    guessed = words_of(spellings[numbers[at]])
    if guessed.is_long() { long_texts.prefetch(guessed.start()) }
    unsure[count] = u32(at)
    count += Int(text.is_long() | (not are_same(text, guessed)))
  }

  unsure.truncate(count)
  unsure
}

// Returns the number of the text that's at a place in the queue, and keeps the text if it's new.
inline fn Shard.number_for(edit self, at: Int, hash: u64, own_number: Int) -> Int {
  (text, fresh) = (copy @queue[at], @spellings.size)
  if text.is_long() {
    bytes = text.long_bytes(@queued_long_texts)
    number =
      @slots.find_or_add(hash, fresh, known => bytes_of(@spellings[known], @long_texts) == bytes)
    if number == fresh {
      @spellings.push(spelling.long(bytes, own_number, edit @long_texts).spelling())
    }

    return number
  }

  number = @slots.find_or_add(hash, fresh, known => are_same(words_of(@spellings[known]), text))
  if number == fresh { @spellings.push(text.spelling()) }
  number
}

fn Shard.grow(edit self) {
  @slots = Slots.empty()
  @slots = Slots(@spellings.size + @queue.size)
  for number, text in @spellings {
    _ = @slots.find_or_add(words_of(text).hash(@long_texts), number, _ => false)
  }
}

pub inline fn Interner.prefetch(self, id: Int) {
  @shards[id & (shard_count - 1)].spellings.prefetch(id >> shard_bits)
}
