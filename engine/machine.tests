import ../tests/notation { rule }
import ../tests/outcomes { accepted }
import ./bytecode { Window }
import ./catalog { Catalog }
import ./clause { Rulebook }
import ./compiler { Compiler }
import ./interner { Interner }
import ./orders { plain_order }
import ./origin { Origin }
import ./picks { lists_of, rows_of }
import ./plan { Member, Plan }
import ./rules { Relation }
import ./schema { Schema }
import ./sorted_table { SortedTable }
import ./symbols { Symbols }

type Edges = List<List<u32>>

fn Workspace.add_edges(edit self, edges: Edges) {
  lists = rows_of(edges, 2).columns
  @tables[1].insert(Candidates {
    lists,
    count: edges.size,
    values: [0, 1],
    origin: Origin.given(),
    witnesses: [],
  })
}

// Runs a rule on the relation `edge`, and returns each match, as its values and its witnesses. The
// rows `earlier` came before the rows `latest`, and the edge (2, 99) was found in the current
// round. With no `latest`, the relation is complete.
fn matches(text: Str, windows: [Window], earlier: Edges, latest: Edges = []) -> List<List<u32>> {
  require accepted(text) is some(it)
    and it.present.size == windows.size
    and (it.present + it.absent).all(atom => atom.relation == Relation("edge", 2))
    and it.head.relation.name != "edge"

  rules = [rule(text)]
  schema = Schema.of(rules)
  book = Rulebook(rules, schema)
  clause = book.deriving(0)[0]
  constants = book.constants.map(_ => u32(0))
  orders = schema.relations.map(relation => plain_order(relation.arity))
  relations: List<Size> = if latest.is_empty() { [0] } else { [0, 1] }
  order: List<Size> = if windows.find(:latest) == 1 { [1, 0] } else { [0, 1, 2] }
  var compiler = Compiler(Map.of(relations, it => (it, orders[it][..])), orders)
  routine = compiler.compile(clause, windows, order[..windows.size])

  members = relations.map(relation => Member {
    relation,
    order: orders[relation],
    witness_count: clause.witnesses.size,
  })

  plan = Plan { members, shapes: compiler.shapes.keys() }
  var workspace = Workspace(plan), outer = Span { start: 0, end: earlier.size }
  if not latest.is_empty() {
    for round in [earlier, latest] {
      workspace.add_edges(round)
      workspace.tables[1].end_round()
      for shape in routine.shapes { workspace.prepare(shape, plan.shapes[shape]) }
    }

    workspace.add_edges([[2, 99]])
    outer = workspace.tables[1].latest
  }

  var catalog = Catalog([SortedTable(orders[0], []), SortedTable.of([0, 1], [rows_of(earlier, 2)])])
  places: List<Size> =
    plan.shapes.map(shape => if shape.member is none { catalog.prepare(shape) } else { 0 })
  (symbols, _) = Symbols.of(Interner())
  var machine = Machine(each(1, 7, 512))
  count = machine.run(
    routine,
    outer,
    Inputs { catalog, shapes: plan.shapes, places, constants, symbols },
    edit workspace,
  )
  expect count == workspace.tables[0].rows.size

  arity = orders[0].size
  lists_of(workspace.tables[0].rows).map(row => row[..arity].list() + row[arity + 1..]).sorted()
}

const two_steps = "far X Z if edge X Y, edge Y Z"

test "a join sees only its windows, and emits the values that it matched" {
  earlier: Edges = [[2, 3], [0, 1], [7, 8]]
  latest: Edges = [[1, 2], [2, 4]]
  expect matches(two_steps, [:latest, :all], earlier, latest) == [[1, 3, 2], [1, 4, 2]]
  expect matches(two_steps, [:earlier, :latest], earlier, latest) == [[0, 2, 1]]
}

test "a key's rows are found in every run of an index" {
  earlier: Edges = [[2, 3], [5, 5], [6, 6], [7, 7], [8, 8]]
  expect matches(two_steps, [:latest, :all], earlier, [[1, 2], [2, 4]]) == [[1, 3, 2], [1, 4, 2]]
}

test "tests of equality and absence skip rows" {
  edges: Edges = [[1, 1], [1, 2], [3, 1]]
  expect matches("loop X if edge X X", [:all], edges) == [[1]]
  expect matches("last Y if edge _ Y, not edge Y _", [:all], edges) == [[2, 1]]
  expect matches("none X if edge X _, not edge _ _", [:all], edges) == []
}

test "a loop that has filled its lanes carries on where it was" {
  edges = List.filled_by(30, n => [u32(n), 50].list())
  expect matches("pair X Y if edge X Z, edge Y Z", [:all, :all], edges)
    == List.filled_by(900, n => [u32(n / 30), u32(n % 30), 50].list())
}

test "a search gives one match for each lane, however late that comes" {
  var edges: Edges = [[0, 1], [2, 1], [3, 4], [4, 5], [90, 0], [95, 0], [95, 3]]
  for n in 10..100 { edges.push([1, u32(n)]) }
  found = matches("goes_on X Y if edge X Y, edge Y Z, edge Z _", [:all, :all, :all], edges)
  expect found.map(row => (row[0], row[1]))
    == [(0, 1), (1, 90), (1, 95), (2, 1), (90, 0), (95, 0), (95, 3)]
}
