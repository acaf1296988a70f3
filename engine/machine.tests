import ./bytecode { Window }
import ./compiler { Compiler }
import ./notation { rule }
import ./schema { Schema }
import ./table { Table }

// Runs a rule on the relation `edge`, and returns each batch. The rows `earlier` came before the
// rows `latest`, and the edge (2, 99) was found in the current round.
fn batches(
  text: Str,
  windows: [Window],
  earlier: [[u32; 2]],
  latest: [[u32; 2]],
) -> List<List<u32>> {
  rules = [rule(text)]
  var compiler = Compiler(rules, Schema.of(rules))
  routine = compiler.compile(rules[0], 0, windows)
  var database = Database(
    compiler.schema.relations.map(relation => Table(relation.arity)),
    compiler.shapes.keys(),
  )
  for round in [earlier, latest] {
    for row in round { _ = database.tables[1].insert(row) }
    database.end_round(1)
    for index in routine.indexes { database.prepare_index(index, false) }
  }

  _ = database.tables[1].insert([2, 99])
  outer = routine.split else panic("each rule here has an outer loop")
  var machine = Machine([]), batch = Batch(), found = List<List<u32>>()
  machine.start(routine, database.rows(outer.relation, outer.window))
  while not machine.has_halted() {
    machine.resume(routine, database, edit batch, batch_size)
    found.push(batch.cells)
  }

  found
}

const batch_size = 512
const two_steps = "far X Z if edge X Y, edge Y Z"

test "a join sees only its windows, and emits the rows that it matched" {
  earlier: List<[u32; 2]> = [[2, 3], [0, 1], [7, 8]]
  latest: List<[u32; 2]> = [[1, 2], [2, 4]]
  expect batches(two_steps, [:latest, :all], earlier, latest) == [[1, 3, 3, 0, 1, 4, 3, 4]]
  expect batches(two_steps, [:earlier, :latest], earlier, latest) == [[0, 2, 1, 3]]
}

test "a key's rows are found in every run of an index" {
  earlier: List<[u32; 2]> = [[2, 3], [5, 5], [6, 6], [7, 7], [8, 8]]
  expect batches(two_steps, [:latest, :all], earlier, [[1, 2], [2, 4]])
    == [[1, 3, 5, 0, 1, 4, 5, 6]]
}

test "tests of equality and absence skip rows" {
  edges: List<[u32; 2]> = [[1, 1], [1, 2], [3, 1]]
  expect batches("loop X if edge X X", [:all], edges, []) == [[1, 0]]
  expect batches("last Y if edge _ Y, not edge Y _", [:all], edges, []) == [[2, 1]]
  expect batches("none X if edge X _, not edge _ _", [:all], edges, []) == [[]]
}

test "a routine that's paused inside a loop carries on where it was" {
  edges = List.filled_by(30, n => [u32(n), 50])
  found = batches("pair X Y if edge X Z, edge Y Z", [:all, :all], edges, [])
  expect found.map(batch => batch.size / 4) == [batch_size, 900 - batch_size]
  expect found.flatten()
    == List.filled_by(900, n => [n / 30, n % 30, n / 30, n % 30].map(it => u32(it))).flatten()
}
