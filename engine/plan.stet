// Compiles the rules of one stratum into routines.

import ./bytecode { Routine, Shape, Window }
import ./catalog { order_from }
import ./clause { Clause, Rulebook }
import ./compiler { Compiler }
import ./pivots { are_pivots, pivot_choices, pivot_of }
import ./routes { Probe, Route, loop_order, route_from, sorting_cost }

// How much slower a rule's loops are with no pivot, since they then get one core and miss its
// cache. A recursive stratum loses that in all of its rounds, which aren't otherwise counted.
const unsliced_penalty = 4.0
const unsliced_recursion_penalty = 50.0

// A choice's listed variables come first in its helper, so they'd win any tie for the pivot. But
// one with only a few values makes slices that are far too large, so this has it lose.
const few_values = 64.0
const few_values_penalty = 1.01

// How a group of relations is derived. The routines in `once` read none of the group, and those in
// `each_round` are driven by the group's latest facts.
pub data Plan {
  members: List<Member>,
  // Whether each member's first stored column is a pivot, which each outer loop is sorted by.
  is_sliced: Bool = false,
  once: List<Routine> = [],
  each_round: List<Routine> = [],
  shapes: List<Shape> = [],
  // Whether a fact could be found many times over, or again in a later round.
  checks_repeats: Bool = false,
}

// One of a stratum's relations, and the order that its columns will be stored in.
pub data Member { relation: Size, order: List<Size>, witness_count: Size }

// A column for each member, if the stratum is sliced.
type Pivots = List<Size>?

// A rule that runs once, with a route from each of its conditions.
data Starter { member: Size, clause: read Clause, routes: List<Route>, has_choice: Bool }

// `orders` says how each relation's columns are stored, and is given the members' orders.
pub fn Plan.new(
  relations: [Size],
  book: Rulebook,
  edit orders: [List<Size>],
  fanout: fn(Probe) -> F64,
) -> Plan {
  claim result.members.map(member => member.relation) == relations

  // A stratum is only sliced by its pivots, and each member is stored with its pivot first.
  claim if result.is_sliced { are_pivots(first_columns(result.members), relations, book) }

  // Each recursive rule's routines are all in the plan.
  claim every relation in relations {
    every clause in book.deriving(relation) {
      if is_recursive_in(clause, relations) {
        any round_routines(_, compiled, group, _) returned routines {
          compiled == clause
            and group == relations
            and every it in routines { result.each_round.has(it) }
        }
      }
    }
  }

  var starters = List<Starter>(), recursive = List<read Clause>()
  for member, relation in relations {
    invariant every done in relations[..member] {
      every clause in book.deriving(done) {
        if is_recursive_in(clause, relations) { recursive.has(clause) }
      }
    }

    for at, clause in book.deriving(relation) {
      invariant every done in relations[..member] {
        every other in book.deriving(done) {
          if is_recursive_in(other, relations) { recursive.has(other) }
        }
      }

      invariant every other in book.deriving(relation)[..at] {
        if is_recursive_in(other, relations) { recursive.has(other) }
      }

      if clause.present.any(goal => relations.has(goal.relation)) {
        recursive.push(clause)
      } else {
        routes =
          List.filled_by(clause.present.size, outer => route_from(clause, outer, orders, fanout))
        starters.push(Starter {
          member,
          clause,
          routes,
          has_choice: book.criteria.has(clause.rule),
        })
      }
    }
  }

  penalty = if recursive.is_empty() { unsliced_penalty } else { unsliced_recursion_penalty }
  var choices: List<Pivots> = pivot_choices(relations, book).map(pivots => some(pivots))
  choices.push(none)
  pivots = choices.min_by(choice => {
    starters.sum(it => it.best_start(choice, penalty, orders, fanout)?.cost else 0.0)
  }) else panic("there's always the choice of no pivots")

  members = members_of(relations, pivots, book, orders)
  for member in members { orders[member.relation] = member.order }

  var compiler = Compiler(relations, orders), once = List<Routine>(), each_round = List<Routine>()
  for it in starters {
    all = List<Window>.filled(it.clause.present.size, :all)
    once.push(
      if it.best_start(pivots, penalty, orders, fanout) is some(start) {
        compiler.compile(it.clause, all, it.routes[start.outer].order, start.sorted_by)
      } else {
        compiler.compile(it.clause, all, [])
      }
    )
  }

  for at, clause in recursive {
    invariant every done in 0..at {
      any round_routines(_, compiled, group, _) returned routines {
        compiled == recursive[done]
          and group == relations
          and every it in routines { each_round.has(it) }
      }
    }

    each_round.append(round_routines(edit compiler, clause, relations, fanout))
  }

  Plan {
    members,
    is_sliced: pivots is not none,
    once,
    each_round,
    shapes: compiler.shapes.keys(),
    checks_repeats: not recursive.is_empty()
      or starters.any(it => not it.clause.witnesses.is_empty()),
  }
}

fn members_of(
  relations: [Size],
  pivots: Pivots,
  book: Rulebook,
  orders: [List<Size>],
) -> List<Member> {
  claim result.map(member => member.relation) == relations
  claim if pivots is some(columns) and columns.size == relations.size {
    first_columns(result) == columns
  }

  List.filled_by(relations.size, at => Member {
    relation: relations[at],
    order: order_from(
      if pivots is some(it) { it[at..at + 1] } else { [] },
      orders[relations[at]].size,
    ),
    witness_count: book.witness_count(relations[at]),
  })
}

spec fn is_recursive_in(clause: Clause, relations: [Size]) -> Bool {
  any goal in clause.present { relations.has(goal.relation) }
}

spec fn first_columns(members: [Member]) -> [Size] {
  members.map(member => member.order.first() else 0)
}

// A rule's outer loop, and the column that its table has to be sorted by if it isn't already.
data Start { outer: Size, sorted_by: Size?, cost: F64 }

// With pivots, the outer loop has to have the head's, so that it can read just one slice. A rule
// with no conditions has no start.
fn Starter.best_start(
  self,
  pivots: Pivots,
  penalty: F64,
  orders: [List<Size>],
  fanout: fn(Probe) -> F64,
) -> Start? {
  var starts = List<Start>()
  for outer, route in @routes {
    columns = pivots else {
      starts.push(Start { outer, sorted_by: none, cost: route.loops * penalty + route.indexes })
      continue
    }

    goal = @clause.present[outer]
    pivot = pivot_of(@clause, columns[@member]) else panic("a pivot is a variable")
    column = goal.operands.find(:variable(pivot)) else continue
    var start = Start { outer, sorted_by: none, cost: route.loops + route.indexes }
    if goal.operands[orders[goal.relation][0]] != :variable(pivot) {
      start.sorted_by = column
      start.cost += fanout(Probe { goal }) * sorting_cost
    }

    if @has_choice and fanout(Probe { goal, key: [column] }) * few_values > fanout(Probe { goal }) {
      start.cost *= few_values_penalty
    }

    starts.push(start)
  }

  try starts.min_by(start => start.cost)
}

// A recursive rule gets a routine for each condition that can match a new fact.
fn round_routines(
  edit compiler: Compiler,
  clause: Clause,
  relations: [Size],
  fanout: fn(Probe) -> F64,
) -> List<Routine> {
  spec recursive = clause.present.map(goal => relations.has(goal.relation))

  // Each recursive condition drives one routine, with the windows that join each combination once.
  claim result.size == recursive.count(it => it)
  claim every driver in 0..recursive.size {
    if recursive[driver] {
      any Compiler.compile(_, _, chosen, _, _) returned routine {
        chosen == windows(recursive, driver) and result.has(routine)
      }
    }
  }

  is_recursive = clause.present.map(goal => relations.has(goal.relation))
  var routines = List<Routine>()
  for driver in 0..is_recursive.size {
    invariant every done in 0..driver {
      if recursive[done] {
        any Compiler.compile(_, _, chosen, _, _) returned routine {
          chosen == windows(recursive, done) and routines.has(routine)
        }
      }
    }

    if not is_recursive[driver] { continue }
    routines.push(
      compiler.compile(clause, windows(is_recursive, driver), loop_order(clause, driver, fanout))
    )
  }

  routines
}

// Returns each condition's window, in the routine whose outer loop is the condition at `driver`.
fn windows(is_recursive: [Bool], driver: Int) -> List<Window> {
  List.filled_by(is_recursive.size, position => {
    if position == driver {
      :latest
    } else if position < driver and is_recursive[position] {
      :earlier
    } else {
      :all
    }
  })
}

// Take one fact for each of a rule's conditions, where `is_latest` says which of them the last
// round found. A round joins them in exactly one routine if any is that new, and otherwise in none.
pub proof fn each_combination_is_joined_once(is_recursive: [Bool], is_latest: [Bool], driver: Int) {
  require is_latest.size == is_recursive.size, 0 <= driver < is_recursive.size
  require every position in 0..is_latest.size {
    if is_latest[position] { is_recursive[position] }
  }

  claim is_seen(windows(is_recursive, driver), is_latest) == (is_latest.find(true) == driver)
}

spec fn is_seen(chosen: [Window], is_latest: [Bool]) -> Bool {
  chosen.size == is_latest.size and every position, window in chosen {
    window == :all or (window == :latest) == is_latest[position]
  }
}
