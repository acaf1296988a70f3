// The facts that a run starts from. Repeats are kept until then, when sorting finds them for free.

import ./chunks { chunk_size }
import ./interner { Interner }
import ./problem { Problem }
import ./rows { Rows, gather }
import ./rules { Relation }
import ./schema { Schema }
import ./sharing { each_item }
import ./spelling { Words }
import ./symbols { Symbols }
import ./validation { check_arity }

pub type Facts {
  internal schema: Schema = Schema(),
  // The names of the relations that needn't be in any rule.
  internal readonly allowed: Set<Text> = Set(),
  interner: Interner = Interner(),
  given: List<Given> = [],
  // The relation that last had each hash of a short name, which saves looking it up in the schema.
  recent: [u8; 256] = [0; 256],
}

// One relation's facts. The last `queued` have the interner's tickets, and the rest have its ids.
type Given {
  arity: Size,
  short_name: Words?,
  chunks: List<Rows> = [],
  tickets: List<u32> = [],
  queued: Size = 0,
}
  claim every chunk in @chunks { chunk.is_even() and chunk.columns.size == max(@arity, 1) }

pub fn Facts.new() -> Facts { Facts {} }

// Adds a fact, unless it's already here. If the arity is wrong, it fails and changes nothing.
pub fn Facts.add(edit self, relation: Relation, values: [Str]) fails Problem {
  check_arity(relation, values.size)
  if @interner.is_full() { @settle() }
  number = @recent_number(relation) else @number(relation)
  edit given = @given[number]
  for value in values { given.tickets.push(@interner.enqueue(value)) }
  given.queued += 1
}

// Lets these relations have facts though no rule mentions them. Only their names count.
pub fn Facts.allow(edit self, relations: [Relation]) {
  for relation in relations { @allowed.add(relation.name) }
}

// Refuses facts that the rules would ignore, since their relation is probably misspelled.
internal fn Facts.check_mentioned(self, by_rules: Schema) fails Problem {
  claim succeeds == every name: Text {
    if @schema.has(name) { by_rules.has(name) or @allowed.has(name) }
  }

  ignored = @schema.names().filter(name => not by_rules.has(name) and not @allowed.has(name))
  if ignored.min() is some(name) { fail :unmentioned_relation(name) }
}

inline fn Facts.recent_number(self, relation: Relation) -> Size? {
  name = try short_name(relation)
  number = @recent[u8.wrap(spelling.hash_of_short(name))]
  given = try @given.get(number)
  if given.short_name == name and given.arity == relation.arity { number } else { none }
}

fn Facts.number(edit self, relation: Relation) -> Size fails Problem {
  number = @schema.add(relation)
  if number == @given.size {
    @given.push(Given { arity: relation.arity, short_name: short_name(relation) })
  }

  if short_name(relation) is some(name) and u8.of(number) is some(small) {
    @recent[u8.wrap(spelling.hash_of_short(name))] = small
  }

  number
}

inline fn short_name(relation: Relation) -> Words? {
  if relation.name.size > spelling.longest_short {
    none
  } else {
    spelling.short(relation.name.bytes)
  }
}

// Returns symbols for all the values and for some more texts, and each relation's rows of them.
internal fn Facts.numbered(take self, more: [Text]) -> (Symbols, List<List<Rows>>) fails Problem {
  for text in more { _ = @interner.enqueue(text) }
  @settle()
  (symbols, symbol_of) = Symbols.of(take @interner)
  arities = @given.map(given => given.arity)
  var relations = List<List<Rows>>()
  for given in take @given { relations.push(take given.chunks) }
  for number, edit chunks in relations {
    if arities[number] == 0 { continue }
    each_item(edit chunks, chunks.sum(chunk => chunk.size), (_, edit chunk) => {
      var spare = List.filled(chunk.size, u32(0))
      for edit column in chunk.columns {
        gather(symbol_of, column, edit spare)
        swap(edit column, edit spare)
      }
    })
  }

  (symbols, relations)
}

fn Facts.settle(edit self) fails Problem {
  @interner.settle()
  interner = @interner
  each_item(edit @given, @given.sum(given => given.tickets.size), (_, edit given) => {
    if given.queued > 0 { given.redeem_tickets(interner) }
  })
}

fn Given.redeem_tickets(edit self, interner: Interner) {
  // A table's rows need a column, so a relation that has none gets one of zeros.
  if (@chunks.last()?.size else chunk_size) >= chunk_size { @chunks.push(Rows(max(@arity, 1))) }
  redeem_into(edit @chunks[@chunks.size - 1], @tickets, @queued, @arity, interner)
  @tickets.clear()
  @queued = 0
}

// Adds `count` rows, whose tickets are listed one row after another.
fn redeem_into(edit chunk: Rows, tickets: [u32], count: Size, arity: Size, interner: Interner) {
  proved require chunk.is_even() and chunk.columns.size == max(arity, 1)
  claim chunk.is_even()
    and chunk.columns.size == max(arity, 1)
    and chunk.size == old chunk.size + count

  // The earlier rows stay as they were, and each new value goes to its own row and column.
  claim every number in 0..arity {
    (old chunk).columns[number].is_prefix_of(chunk.columns[number]) and every row in 0..count {
      chunk.columns[number][old chunk.size + row] == interner.id_of(tickets[row * arity + number])
    }
  }

  for number, edit column in chunk.columns {
    invariant every done in 0..number {
      chunk.columns[done].size == chunk.size + count
        and (old chunk).columns[done].is_prefix_of(chunk.columns[done])
    }

    invariant every later in number..chunk.columns.size {
      chunk.columns[later] == (old chunk).columns[later]
    }

    column.grow_by(count, 0)
    if arity == 0 { continue }
    for row, edit id in column[chunk.size..] {
      invariant every done in 0..row {
        column[chunk.size + done] == interner.id_of(tickets[done * arity + number])
      }

      id = interner.id_of(tickets[row * arity + number])
    }
  }

  chunk.size += count
}
