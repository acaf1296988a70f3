// A made-up registry of any size, and plain answers about it that don't use the package.

import fixpoint { Facts, Relation, Rule, Term }
import random { Rng }

import ../demo/land

pub const in_town = Relation("in_town", 2)
pub const kept_in_town = Relation("kept_in_town", 2)

// Its conditions are in the order that they came to mind, which would try each pair in a town.
pub fn clerks_rule() -> Rule {
  (a, b, town) = (Term.variable("a"), Term.variable("b"), Term.variable("t"))
  Rule("kept in town", kept_in_town.of([a, b]))
    .when(in_town.of([a, town]))
    .when(in_town.of([b, town]))
    .when(land.became.of([a, b]))
}

// Parcels are numbered in the order that they were made, and every tenth has a note of that number.
pub type Registry {
  parcels: List<Parcel> = [],
  // The parcel that a note was lifted from, if any.
  releases: Map<Int, Int> = Map(),
}

type Parcel { town: u16, parents: Kin, children: Kin = Kin {} }

// Up to two parcels. A fixed size keeps the caller's memory small beside the package's.
type Kin { count: u8 = 0, numbers: [u32; 2] = [0; 2] }

pub type Kind = parcel | in_town | split | merged | noted | released

// A fact, with numbers in place of its names.
pub data Record { kind: Kind, first: u32, second: u32 }

// A fact as a caller would have read it. A parcel's own line has nothing second.
pub data Line { kind: Kind, first: Text, second: Text }

// In each generation, a town's parcels are each split in two, merged with a neighbor or left alone.
pub fn Registry.new(towns: Size, generations: Size, edit rng: Rng) -> Registry {
  var registry = Registry {}
  for town in 0..towns {
    var parcels = List.filled_by(32, _ => registry.add(town, []))
    for _ in 0..generations { parcels = registry.next_generation(town, parcels, edit rng) }
  }

  for note in 0..registry.parcels.size by 10 {
    if rng.below(10) == 0 {
      registry.releases[note] = registry.later_parcel(note, edit rng)
    }
  }

  registry
}

fn Registry.add(edit self, town: Int, parents: [Int]) -> Int {
  var kin = Kin {}
  for parent in parents {
    kin.add(parent)
    @parcels[parent].children.add(@parcels.size)
  }

  @parcels.push(Parcel { town: u16(town), parents: kin })
  @parcels.size - 1
}

fn Kin.add(edit self, parcel: Int) {
  @numbers[@count] = u32(parcel)
  @count += 1
}

fn Kin.list(self) -> List<Int> { @numbers[..@count].map(number => Int(number)) }

fn Registry.next_generation(edit self, town: Int, parcels: [Int], edit rng: Rng) -> List<Int> {
  var next = List<Int>(), at = 0
  while at < parcels.size {
    parcel = parcels[at]
    at += 1
    match rng.below(5) {
      0 | 1 => next.extend([@add(town, [parcel]), @add(town, [parcel])])
      2 | 3 if at < parcels.size => {
        next.push(@add(town, [parcel, parcels[at]]))
        at += 1
      }
      else => next.push(parcel)
    }
  }

  next
}

fn Registry.later_parcel(self, parcel: Int, edit rng: Rng) -> Int {
  var later = parcel
  for _ in 0..rng.between(1, 4) { later = rng.choice(@children(later)) else later }
  later
}

pub fn Registry.shuffled_records(self, edit rng: Rng) -> List<Record> {
  var records = List<Record>()
  for number, parcel in @parcels {
    own = u32(number)
    records.push(Record { kind: :parcel, first: own, second: 0 })
    records.push(Record { kind: :in_town, first: own, second: parcel.town })
    if number % 10 == 0 {
      records.push(Record { kind: :noted, first: own, second: own })
    }

    kind: Kind = if parcel.parents.count == 1 { :split } else { :merged }
    for parent in parcel.parents.list() {
      records.push(Record { kind, first: u32(parent), second: own })
    }
  }

  for note, parcel in @releases {
    records.push(Record { kind: :released, first: u32(parcel), second: u32(note) })
  }

  rng.shuffle(edit records)
  records
}

pub fn Registry.spell(self, record: Record) -> Line {
  second = match record.kind {
    :parcel => Text("")
    :in_town => "T{record.second.zero_pad(4)}"
    :split | :merged => @name(record.second)
    :noted | :released => "right of way/{record.second.zero_pad(7)}"
  }

  Line { kind: record.kind, first: @name(record.first), second }
}

pub fn Line.add_to(self, edit facts: Facts) {
  match @kind {
    :parcel => facts.add(land.parcel, [@first])
    :in_town => facts.add(in_town, [@first, @second])
    :split => facts.add(land.split, [@first, @second])
    :merged => facts.add(land.merged, [@first, @second])
    :noted => facts.add(land.noted, [@first, @second])
    :released => facts.add(land.released, [@first, @second])
  }
}

pub fn Registry.name(self, parcel: Int) -> Text {
  "T{@parcels[parcel].town.zero_pad(4)}/{parcel.zero_pad(7)}"
}

// Returns the number in the name of a parcel or a note.
pub fn number_of(name: Str) -> Int {
  name.last_bytes(7).to_int() else panic("a name ends in a number")
}

pub fn Registry.size(self) -> Size { @parcels.size }

pub fn Registry.parents(self, parcel: Int) -> List<Int> { @parcels[parcel].parents.list() }

pub fn Registry.children(self, parcel: Int) -> List<Int> { @parcels[parcel].children.list() }

pub fn Registry.is_present(self, parcel: Int) -> Bool { @parcels[parcel].children.count == 0 }

pub fn Registry.change_count(self) -> Int { @parcels.sum(parcel => Int(parcel.parents.count)) }

pub fn Registry.parcels_where(self, is_wanted: fn(Int) -> Bool) -> List<Int> {
  List.filled_by(@parcels.size, parcel => parcel).into_filtered(is_wanted)
}

pub fn Registry.present_heirs(self, ancestor: Int) -> List<Int> {
  reached(ancestor, parcel => @children(parcel)).filter(parcel => @is_present(parcel))
}

// A note is in force if some line of parents leads back to it without passing its release.
pub fn Registry.notes_on(self, parcel: Int) -> List<Int> {
  reached(parcel, child => @parents(child)).filter(note => {
    if note % 10 != 0 { return false }
    lifted = @releases.get(note) else return true
    lifted != parcel
      and reached(note, at => if at == lifted { [] } else { @children(at) }).has(parcel)
  })
}

// Returns the start and all that it leads to, in order.
fn reached(start: Int, next: fn(Int) -> List<Int>) -> List<Int> {
  var found = Set.of([start]), at = 0
  while at < found.size {
    found.extend(next(found.key_at(at)))
    at += 1
  }

  found.keys().sorted()
}
