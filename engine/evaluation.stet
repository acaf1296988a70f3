// Semi-naive evaluation: runs each stratum in rounds, until a round finds nothing new.

import ./bytecode { Routine }
import ./catalog { Catalog, order_from }
import ./clause { Clause }
import ./crew { Crew, Pace }
import ./database { Database }
import ./facts { Facts }
import ./index { Span }
import ./problem { Problem }
import ./program { Program, Stratum }
import ./rows { Rows }
import ./solution { Solution }
import ./sorted_table { SortedTable, chunk_size }
import ./supports { Supports }
import ./table { Table }

// What a run took. A match is one time that a rule's conditions were met, so if there are far more
// matches than derived facts, the rules find the same facts in many ways.
pub data Work { rounds: Int = 0, matches: Int = 0, derived: Int = 0 }

type Evaluation { database: Database, supports: List<Supports>, crew: Crew, work: Work = Work {} }

pub fn evaluate(program: Program, take facts: Facts, pace: Pace = Pace {}) -> Solution
    fails Problem {
  // The bytecode has the program's numbers for relations, so the given tables move to those.
  var schema = copy program.schema
  numbers = facts.schema.relations.map(relation => schema.add(relation))
  var tables = schema.relations.map(relation => Table(relation.arity))
  (symbols, given) = facts.numbered(program.constants)
  for at, number in numbers {
    for rows in given[at] {
      for row in 0..rows.size { _ = tables[number].insert(rows.row(row)) }
    }
  }

  constants = program.constants.map(text => symbols.find(text) else panic("it was numbered"))
  var evaluation = Evaluation {
    database: Database(tables, program.shapes),
    supports: schema.relations.map(_ => Supports()),
    crew: Crew(constants, pace),
  }

  for stratum in program.strata { evaluation.complete(stratum) }

  Solution {
    book: program.book,
    constants: program.book.constants.map(text => symbols.find(text) else panic("it was numbered")),
    catalog: Catalog(
      List.filled_by(schema.relations.size, number => evaluation.sorted(program, number))
    ),
    schema,
    symbols,
    work: evaluation.work,
  }
}

// Sorts a relation's rows, each with its origin and its witnesses, which its premises give.
fn Evaluation.sorted(self, program: Program, relation: Size) -> SortedTable fails Problem {
  table = @database.tables[relation]
  width = table.arity + 1 + program.book.witness_count(relation)
  var chunks = List<Rows>()
  for number in 0..table.size {
    var row = copy table.row(number)
    if @supports[relation].of(number) is some(support) {
      head = program.rules[support.rule].head.relation
      position = program.rules[..support.rule].count(rule => rule.head.relation == head)
      clause = program.book.clauses[relation][position]
      row.push(u32(position + 1))
      for witness in clause.witnesses { row.push(@value_of(witness, clause, support.premises)) }
    }

    row.grow_to(width, 0)
    if number % chunk_size == 0 { chunks.push(Rows(width)) }
    edit chunk = chunks[chunks.size - 1]
    for column, value in row { chunk.columns[column].push(value) }
    chunk.size += 1
  }

  SortedTable.of(order_from([], table.arity), chunks)
}

fn Evaluation.value_of(self, variable: Size, clause: Clause, premises: [u32]) -> u32 {
  for at, goal in clause.present {
    column = goal.operands.find(:variable(variable)) else continue
    return @database.tables[goal.relation].row(premises[at])[column]
  }

  panic("some condition gives a witness its value")
}

fn Evaluation.complete(edit self, stratum: Stratum) fails Problem {
  for routine in stratum.once { @run(routine, stratum) }

  // To the first round, the given facts are as new as those that were just derived.
  for relation in stratum.relations {
    @database.latest[relation] = Span { start: 0, end: @database.tables[relation].size }
  }

  while stratum.each_round.any(routine => @has_input(routine)) {
    for routine in stratum.each_round {
      if @has_input(routine) { @run(routine, stratum) }
    }

    for relation in stratum.relations { @database.end_round(relation) }
    @work.rounds += 1
  }
}

fn Evaluation.has_input(self, routine: Routine) -> Bool {
  latest = @database.latest[routine.driver else panic("a recursive routine has a driver")]
  latest.start < latest.end
}

fn Evaluation.run(edit self, routine: Routine, stratum: Stratum) fails Problem {
  for index in routine.indexes {
    @database.prepare_index(
      index,
      is_complete: not stratum.relations.has(@database.shapes[index].relation),
    )
  }

  size_before = @database.tables[routine.head].size
  edit supports = @supports[routine.head]
  supports.begin(size_before, routine.rule, routine.condition_count)
  @work.matches += @crew.run(routine, edit @database, premises => supports.add(premises))
  @work.derived += @database.tables[routine.head].size - size_before
}
