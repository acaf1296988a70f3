// Runs a program's strata in order, each to its end.

import ./block { Block }
import ./catalog { Catalog }
import ./census { Census }
import ./clause { Rulebook }
import ./facts { Facts }
import ./numerals { Numerals }
import ./orders { plain_order }
import ./origin { Origin }
import ./pace { Pace }
import ./plan { Ahead, Plan }
import ./problem { Problem }
import ./program { Program }
import ./rows { Rows }
import ./schedule { derives, is_derived, waits_for }
import ./solution { Solution }
import ./sorted_table { SortedTable }
import ./symbols { Symbols }
import ./winners { winners_in }
import ./worker { Job, Stock }
import ./workspace { Inputs }

// What a run took. A match is one time that a rule's conditions were met, so if there are far more
// matches than derived facts, the rules find the same facts in many ways. A visit is one row that a
// loop read, whether or not it led to a match.
pub data Work { rounds: Int = 0, matches: Int = 0, derived: Int = 0, visits: Int = 0 }

type Evaluation {
  catalog: Catalog,
  // The order of each relation's main table.
  orders: List<List<Size>>,
  census: Census = Census(),
  constants: List<u32>,
  symbols: read Symbols,
  numerals: Numerals,
  // Helpers' facts aren't counted as derived, since no question finds them.
  first_helper: Size,
  pace: Pace,
  work: Work = Work {},
}

pub fn evaluate(program: Program, take facts: Facts, pace: Pace = Pace {}) -> Solution
    fails Problem {
  // No stratum starts until all that it needs to be absent, or reads from another, has been
  // derived.
  claim before Evaluation.complete(_, next) {
    every relation: Size {
      if waits_for(next, relation, program.book) {
        any Evaluation.complete(_, done) returned _ { derives(done, relation) }
      }
    }
  }

  // No stratum is left out.
  claim if succeeds {
    every relation: Size {
      if program.book.deriving(relation).size > 0 {
        any Evaluation.complete(_, done) returned _ { derives(done, relation) }
      }
    }
  }

  // It runs only on relations that the rules mention or the caller allows.
  claim if succeeds {
    every name: Text {
      if (old facts).schema.has(name) { program.schema.has(name) or (old facts).allowed.has(name) }
    }
  }

  // The bytecode has the program's numbers for relations, so the given rows move to those.
  var schema = copy program.schema
  numbers = facts.schema.relations.map(relation => schema.add(relation))
  facts.check_mentioned(program.schema)
  constants = program.book.constants.keys()
  var (symbols, given) = facts.numbered(constants)
  var rows = List.filled(schema.relations.size, List<Rows>())
  for at, number in numbers { swap(edit rows[number], edit given[at]) }

  orders = schema.relations.map(relation => plain_order(relation.arity))
  var evaluation = Evaluation {
    catalog: Catalog(
      List.filled_by(rows.size, number => SortedTable.of(orders[number], rows[number].take()))
    ),
    orders,
    constants: constants.map(text => symbols.find(text) else panic("it was numbered")),
    symbols,
    numerals: if program.book.chooses_numbers() {
      Numerals.ranking_long(symbols)
    } else {
      Numerals.ranking_nothing(symbols)
    },
    first_helper: program.book.first_helper,
    pace,
  }

  for number, plan in program.plans {
    invariant every relation: Size {
      if is_derived(relation, program.plans, number) {
        any Evaluation.complete(_, done) returned _ { derives(done, relation) }
      }
    }

    // Any plan for this stratum has the same contests and selections.
    evaluation.drop_losers(plan)
    evaluation.copy_selections(plan)
    if evaluation.is_small(plan) {
      evaluation.complete(plan)
    } else {
      evaluation.complete(evaluation.replanned(plan, program.book))
    }

    evaluation.catalog.release_selections()
    for relation in program.last_read_by[number] { evaluation.catalog.release(relation) }
  }

  Solution {
    book: program.book,
    constants: take evaluation.constants,
    schema,
    catalog: take evaluation.catalog,
    work: evaluation.work,
    symbols: take symbols,
  }
}

// Leaves just the winners in each complete table of candidates that a plan reads. Nothing else
// reads such a table.
fn Evaluation.drop_losers(edit self, plan: Plan) fails Problem {
  for shape in plan.shapes {
    if shape.member is none and shape.contest is some(contest) {
      candidates = @catalog.take_in_order(shape.relation, @orders[shape.relation])
      @catalog.set_main(shape.relation, winners_in(candidates, contest, @numerals, @pace))
    }
  }
}

fn Evaluation.copy_selections(edit self, plan: Plan) fails Problem {
  for shape in plan.shapes {
    if shape.member is none { @catalog.select(shape.selection(), @constants, @symbols) }
  }
}

// Whether a stratum reads so few facts that the program's own plan costs less than making another.
fn Evaluation.is_small(self, plan: Plan) -> Bool {
  plan.shapes.all(shape => @catalog.main(shape.relation).size() <= @pace.small_size)
    and plan.members.all(member => @catalog.main(member.relation).size() <= @pace.small_size)
}

// Plans a stratum again, now that the relations that it reads are known.
fn Evaluation.replanned(edit self, plan: Plan, book: Rulebook) -> Plan {
  claim result.members.map(it => it.relation) == plan.members.map(it => it.relation)
  claim every relation: Size { derives(result, relation) == derives(plan, relation) }
  claim every relation: Size {
    if waits_for(result, relation, book) { waits_for(plan, relation, book) }
  }

  relations = plan.members.map(member => member.relation)
  given = relations.sum(relation => @catalog.main(relation).size())
  Plan(
    relations,
    book,
    @orders,
    probe => @census.fanout(@catalog, relations, probe),
    given,
    may_run_ahead: true,
  )
}

fn Evaluation.complete(edit self, plan: Plan) fails Problem {
  var stocks = plan.ahead.map(it => @derive_ahead(it, plan.members[it.member].order))
  given = plan.members.map(member => @catalog.main(member.relation).size())
  for number, member in plan.members {
    table = @catalog.take_in_order(member.relation, member.order)
    stocks.push(Stock { member: number, origin: Origin.given(), table })
  }

  for number, table in take @derive(plan, stocks) {
    member = plan.members[number]
    if member.relation < @first_helper { @work.derived += table.size() - given[number] }
    @orders[member.relation] = member.order
    @catalog.set_main(member.relation, table)
  }
}

// Returns a rule's facts in `order`. If it has witnesses, the catalog keeps those.
fn Evaluation.derive_ahead(edit self, ahead: Ahead, order: [Size]) -> Stock fails Problem {
  var tables = @derive(ahead.plan, [])
  own = tables.remove(0)
  table = if own.order == order { copy own } else { own.reordered(order) }
  member = ahead.plan.members[0]
  if member.witness_count > 0 { @catalog.keep_witnesses(member.relation, ahead.origin, own) }
  Stock { member: ahead.member, origin: ahead.origin, table }
}

// Returns each member's table.
fn Evaluation.derive(edit self, plan: Plan, stocks: [Stock]) -> List<SortedTable> fails Problem {
  places: List<Size> =
    plan.shapes.map(shape => if shape.member is none { @catalog.prepare(shape) } else { 0 })
  inputs = Inputs {
    catalog: @catalog,
    shapes: plan.shapes,
    places,
    constants: @constants,
    symbols: @symbols,
  }

  var harvests = Job { plan, inputs, stocks, numerals: @numerals, pace: @pace }.derive_all()
  @work.rounds += harvests.map(harvest => harvest.rounds).max() else 0
  @work.visits += harvests.sum(harvest => harvest.visits)
  @work.matches += harvests.sum(harvest => harvest.matches)
  List.filled_by(plan.members.size, number => {
    var blocks = List<Block>()
    for edit harvest in harvests { blocks.append(harvest.blocks[number].take()) }
    SortedTable(plan.members[number].order, blocks)
  })
}
