// Compiles the rules of one stratum into routines.

import ./bytecode { Routine, Shape, Window }
import ./clause { Clause, Rulebook }
import ./compiler { Compiler }

// How a group of relations is derived. The routines in `once` read none of the group, and those in
// `each_round` are driven by the group's latest facts.
pub data Plan {
  members: List<Member>,
  once: List<Routine> = [],
  each_round: List<Routine> = [],
  shapes: List<Shape> = [],
  // Whether a fact could be found many times over, or again in a later round.
  checks_repeats: Bool = false,
}

// One of a stratum's relations, and the order that its columns will be stored in.
pub data Member { relation: Size, order: List<Size>, witness_count: Size }

// `orders` says how each relation's columns are stored.
pub fn Plan.new(relations: [Size], book: Rulebook, orders: [List<Size>]) -> Plan {
  var plan = Plan {
    members: relations.map(relation => Member {
      relation,
      order: orders[relation],
      witness_count: book.witness_count(relation),
    }),
  }

  var compiler = Compiler(relations, orders)
  for relation in relations {
    for clause in book.deriving(relation) { plan.add(edit compiler, clause, relations) }
  }

  plan.shapes = compiler.shapes.keys()
  plan
}

// A recursive rule gets a routine for each condition that can match a new fact.
fn Plan.add(edit self, edit compiler: Compiler, clause: Clause, relations: [Size]) {
  is_recursive = clause.present.map(goal => relations.has(goal.relation))
  if is_recursive.has(true) or not clause.witnesses.is_empty() { @checks_repeats = true }
  if not is_recursive.has(true) {
    all = List<Window>.filled(clause.present.size, :all)
    @once.push(compiler.compile(clause, all, loop_order(clause, none)))
  }

  for driver in 0..is_recursive.size {
    if is_recursive[driver] {
      @each_round.push(
        compiler.compile(clause, windows(is_recursive, driver), loop_order(clause, driver))
      )
    }
  }
}

// After the latest facts it prefers a mere test, then a join, and then an atom with constants, and
// it leaves a cross product for last. Ties keep the rule's own order.
fn loop_order(clause: Clause, driver: Size?) -> List<Size> {
  var left: List<Size> = List.filled_by(clause.present.size, position => position)
  var order = List<Size>(), known = Set<Size>()
  while left.find_min_by(position => {
    goal = clause.present[position]
    is_test = goal.variables().all(variable => known.has(variable))
    is_join = goal.variables().any(variable => known.has(variable))
    has_constant = goal.operands.any(operand => operand is :constant(_))
    (driver != position, not is_test, not is_join, not has_constant)
  }) is some(at) {
    known.extend(clause.present[left[at]].variables())
    order.push(left.remove(at))
  }

  order
}

// Returns each condition's window, in the routine whose outer loop is the condition at `driver`.
fn windows(is_recursive: [Bool], driver: Int) -> List<Window> {
  List.filled_by(is_recursive.size, position => {
    if position == driver {
      :latest
    } else if position < driver and is_recursive[position] {
      :earlier
    } else {
      :all
    }
  })
}

// Take one fact for each of a rule's conditions, where `is_latest` says which of them the last
// round found. A round joins them in exactly one routine if any is that new, and otherwise in none.
pub proof fn each_combination_is_joined_once(is_recursive: [Bool], is_latest: [Bool], driver: Int) {
  require is_latest.size == is_recursive.size, 0 <= driver < is_recursive.size
  require every position in 0..is_latest.size {
    if is_latest[position] { is_recursive[position] }
  }

  claim is_seen(windows(is_recursive, driver), is_latest) == (is_latest.find(true) == driver)
}

spec fn is_seen(chosen: [Window], is_latest: [Bool]) -> Bool {
  chosen.size == is_latest.size and every position, window in chosen {
    window == :all or (window == :latest) == is_latest[position]
  }
}
