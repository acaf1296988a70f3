// Compiles the rules of one stratum into routines.

import ./bytecode { Routine, Shape, Window }
import ./clause { Clause, Rulebook, witness_counts }
import ./compiler { Compiler }
import ./orders { order_from }
import ./origin { Origin }
import ./pivots { are_pivots, pivot_choices }
import ./routes { Probe, loop_order }
import ./starters { starters_of }
import ./strategy { Pivots, Placement, Stratum }

// How a group of relations is derived. The routines in `once` read none of the group, and those in
// `each_round` are driven by the group's latest facts.
pub data Plan {
  members: List<Member>,
  // Whether each member's first stored column is a pivot, which each outer loop is sorted by.
  is_sliced: Bool = false,
  ahead: List<Ahead> = [],
  once: List<Routine> = [],
  each_round: List<Routine> = [],
  shapes: List<Shape> = [],
  // Whether a fact could be found many times over, or again in a later round.
  checks_repeats: Bool = false,
}

// One of a stratum's relations, and the order that its columns will be stored in.
pub data Member { relation: Size, order: List<Size>, witness_count: Size }

// A rule that's derived by itself first. Its stratum then starts from its facts, as from given
// ones.
pub data Ahead { member: Size, origin: Origin, plan: Plan }

// `orders` says how each relation's columns are stored so far, and `given` is how many facts the
// members start with.
pub fn Plan.new(
  relations: [Size],
  book: Rulebook,
  orders: [List<Size>],
  fanout: fn(Probe) -> F64,
  given: Size,
  may_run_ahead: Bool,
) -> Plan {
  claim result.members.map(member => member.relation) == relations

  // A stratum is only sliced by its pivots, and each member is stored with its pivot first.
  claim if result.is_sliced { are_pivots(first_columns(result.members), relations, book) }

  // Each recursive rule's routines are all in the plan.
  claim every relation in relations {
    every clause in book.deriving(relation) {
      if is_recursive_in(clause, relations) {
        any round_routines(_, compiled, group, _) returned routines {
          compiled == clause
            and group == relations
            and every it in routines { result.each_round.has(it) }
        }
      }
    }
  }

  recursive = recursive_clauses(relations, book)
  starters = starters_of(relations, book, orders, fanout)
  stratum = Stratum { starters, recursive, given, may_run_ahead }
  strategy = stratum.best_strategy(pivot_choices(relations, book))

  inside = strategy.placements.filter(it => not it.runs_ahead)
  var plan = Plan.of(relations, strategy.pivots, inside, recursive, orders, fanout)
  plan.ahead = strategy.placements.filter(it => it.runs_ahead).map(it => Ahead(it, orders, fanout))
  plan
}

// It's planned as a stratum that has just the one rule.
fn Ahead.new(placement: Placement, orders: [List<Size>], fanout: fn(Probe) -> F64) -> Ahead {
  clause = placement.starter.clause
  pivots = placement.start.pivot.map(column => [column].list())
  plan = Plan.of([clause.head.relation], pivots, [placement], [], orders, fanout)
  Ahead { member: placement.starter.member, origin: clause.origin, plan }
}

// Lays out the members and compiles their rules, once all has been decided.
fn Plan.of(
  relations: [Size],
  pivots: Pivots,
  placements: [Placement],
  recursive: [read Clause],
  orders: [List<Size>],
  fanout: fn(Probe) -> F64,
) -> Plan {
  claim result.members.map(member => member.relation) == relations
  claim result.is_sliced == (pivots is not none)
  claim if pivots is some(columns) and columns.size == relations.size {
    first_columns(result.members) == columns
  }

  claim every clause in recursive {
    any round_routines(_, compiled, group, _) returned routines {
      compiled == clause
        and group == relations
        and every it in routines { result.each_round.has(it) }
    }
  }

  members =
    members_of(relations, pivots, placements.map(it => it.starter.clause) + recursive, orders)
  var compiler = Compiler(Map.of(members, it => (it.relation, it.order[..])), orders)
  once = placements.map(it => it.starter.compile(it.start, edit compiler))
  var each_round = List<Routine>()
  for clause in recursive {
    each_round.append(round_routines(edit compiler, clause, relations, fanout))
  }

  Plan {
    members,
    is_sliced: pivots is not none,
    once,
    each_round,
    shapes: compiler.shapes.keys(),
    checks_repeats: not recursive.is_empty() or members.any(it => it.witness_count > 0),
  }
}

fn recursive_clauses(relations: [Size], book: Rulebook) -> List<read Clause> {
  claim every relation in relations {
    every clause in book.deriving(relation) {
      if is_recursive_in(clause, relations) { result.has(clause) }
    }
  }

  var recursive = List<read Clause>()
  for member, relation in relations {
    for at, clause in book.deriving(relation) {
      invariant every done in relations[..member] {
        every other in book.deriving(done) {
          if is_recursive_in(other, relations) { recursive.has(other) }
        }
      }

      invariant every other in book.deriving(relation)[..at] {
        if is_recursive_in(other, relations) { recursive.has(other) }
      }

      if clause.reads_any(relations) { recursive.push(clause) }
    }
  }

  recursive
}

// Their rows have room for the witnesses of these clauses.
fn members_of(
  relations: [Size],
  pivots: Pivots,
  clauses: [read Clause],
  orders: [List<Size>],
) -> List<Member> {
  claim result.map(member => member.relation) == relations
  claim if pivots is some(columns) and columns.size == relations.size {
    first_columns(result) == columns
  }

  counts = witness_counts(clauses)
  List.filled_by(relations.size, at => Member {
    relation: relations[at],
    order: order_from(
      if pivots is some(it) { it[at..at + 1] } else { [] },
      orders[relations[at]].size,
    ),
    witness_count: counts.get(relations[at]) else 0,
  })
}

spec fn is_recursive_in(clause: Clause, relations: [Size]) -> Bool {
  any goal in clause.present { relations.has(goal.relation) }
}

spec fn first_columns(members: [Member]) -> [Size] {
  members.map(member => member.order.first() else 0)
}

// A recursive rule gets a routine for each condition that can match a new fact.
fn round_routines(
  edit compiler: Compiler,
  clause: Clause,
  relations: [Size],
  fanout: fn(Probe) -> F64,
) -> List<Routine> {
  spec recursive = clause.present.map(goal => relations.has(goal.relation))

  // Each recursive condition drives one routine, with the windows that join each combination once.
  claim result.size == recursive.count(it => it)
  claim every driver in 0..recursive.size {
    if recursive[driver] {
      any Compiler.compile(_, _, chosen, _, _) returned routine {
        chosen == windows(recursive, driver) and result.has(routine)
      }
    }
  }

  is_recursive = clause.present.map(goal => relations.has(goal.relation))
  var routines = List<Routine>()
  for driver in 0..is_recursive.size {
    invariant every done in 0..driver {
      if recursive[done] {
        any Compiler.compile(_, _, chosen, _, _) returned routine {
          chosen == windows(recursive, done) and routines.has(routine)
        }
      }
    }

    if not is_recursive[driver] { continue }
    routines.push(
      compiler.compile(clause, windows(is_recursive, driver), loop_order(clause, driver, fanout))
    )
  }

  routines
}

// Returns each condition's window, in the routine whose outer loop is the condition at `driver`.
fn windows(is_recursive: [Bool], driver: Int) -> List<Window> {
  List.filled_by(is_recursive.size, position => {
    if position == driver {
      :latest
    } else if position < driver and is_recursive[position] {
      :earlier
    } else {
      :all
    }
  })
}

// Take one fact for each of a rule's conditions, where `is_latest` says which of them the last
// round found. A round joins them in exactly one routine if any is that new, and otherwise in none.
pub proof fn each_combination_is_joined_once(is_recursive: [Bool], is_latest: [Bool], driver: Int) {
  require is_latest.size == is_recursive.size, 0 <= driver < is_recursive.size
  require every position in 0..is_latest.size {
    if is_latest[position] { is_recursive[position] }
  }

  claim is_seen(windows(is_recursive, driver), is_latest) == (is_latest.find(true) == driver)
}

spec fn is_seen(chosen: [Window], is_latest: [Bool]) -> Bool {
  chosen.size == is_latest.size and every position, window in chosen {
    window == :all or (window == :latest) == is_latest[position]
  }
}
