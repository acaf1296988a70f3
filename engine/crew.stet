// Runs one routine on several machines at once, each on its own part of the outer loop.
//
// The machines take turns with the table: they all fill a batch, and then the batches are inserted.
// Parts are dealt out between turns, so the result doesn't depend on which core is faster.

import parallel

import ./batch { Batch }
import ./bytecode { Routine }
import ./database { Database }
import ./index { Span }
import ./machine { Machine }
import ./problem { Problem }

const machine_count = 8

// How many rows of the outer loop a machine is dealt, and how many facts it finds before it pauses.
// They're large enough that waking a core costs little, and small enough to stay in its cache.
pub data Pace { part_size: Size where it > 0 = 4096, batch_size: Size where it > 0 = 8192 }

pub type Crew { pace: Pace, machines: List<Machine>, batches: List<Batch> }

pub fn Crew.new(constants: [u32], pace: Pace) -> Crew {
  Crew {
    pace,
    machines: List.filled_by(machine_count, _ => Machine(constants)),
    batches: List.filled_by(machine_count, _ => Batch()),
  }
}

// Inserts what the routine finds, gives the new rows' premises to `keep`, and returns the number of
// matches. The routine's indexes must have been prepared.
pub fn Crew.run(edit self, routine: Routine, edit database: Database, keep: fn([u32])) -> Int
    fails Problem {
  // A routine that can't be split counts as one part.
  var undealt = if routine.split is some(outer) {
    database.rows(outer.relation, outer.window)
  } else {
    Span { start: 0, end: 1 }
  }

  // The first `busy` machines are at work.
  var busy = 0, matches = 0
  while busy > 0 or undealt.start < undealt.end {
    while busy < machine_count and undealt.start < undealt.end {
      part = Span { start: undealt.start, end: min(undealt.start + @pace.part_size, undealt.end) }
      @machines[busy].start(routine, part)
      undealt.start = part.end
      busy += 1
    }

    @fill_batches(busy, routine, database)
    database.tables[routine.head].insert_batches(@batches[..busy], keep)
    matches += @batches[..busy].sum(batch => batch.size)
    for number in reverse 0..busy {
      if not @machines[number].has_halted() { continue }
      busy -= 1
      @machines.swap(number, busy)
    }
  }

  matches
}

fn Crew.fill_batches(edit self, busy: Size, routine: Routine, database: Database) {
  batch_size = @pace.batch_size
  edit machines = @machines[..busy]
  edit batches = @batches[..busy]
  if busy == 1 {
    machines[0].resume(routine, database, edit batches[0], batch_size)
  } else {
    parallel.each_index(
      busy,
      number => machines[number].resume(routine, database, edit batches[number], batch_size),
    )
  }
}
