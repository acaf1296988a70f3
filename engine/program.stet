// Compiles a list of rules into routines, grouped in the order that they have to run.

import ./bytecode { IndexShape, Routine, Window }
import ./clause { Rulebook }
import ./compiler { Compiler }
import ./evaluation { evaluate }
import ./facts { Facts }
import ./problem { Problem }
import ./rules { Rule, Term }
import ./schema { Schema }
import ./solution { Solution }
import ./strata { Strata, stratify, stratum_of }
import ./validation { check_rule }

// Rules that have been checked and compiled. One program can be run on any number of sets of facts.
pub type Program {
  internal rules: List<Rule>,
  internal book: Frozen<Rulebook>,
  internal schema: Schema,
  internal constants: List<Text>,
  internal shapes: List<IndexShape>,
  internal strata: List<Stratum>,
}

// The routines that derive one group of relations. Those in `once` read none of the group, and
// those in `each_round` are driven by the group's latest facts.
internal data Stratum {
  relations: Set<Size> = Set(),
  once: List<Routine> = [],
  each_round: List<Routine> = [],
}

// Fails if a rule is malformed, or depends on its own negation.
pub fn Program.new(rules: [Rule]) -> Program fails Problem {
  // The rules' order is always checked.
  claim if succeeds { stratify(rules, _) returned _ }

  for rule in rules { check_rule(rule) }
  schema = Schema.of(rules)
  order = stratify(rules, schema)

  // There can't be more strata than relations.
  var strata = List.filled(schema.relations.size, Stratum {})
  var compiler = Compiler(rules, schema)
  for number, rule in rules {
    strata[stratum_of(rule.head, order)].add(edit compiler, rule, number, order)
  }

  strata.retain(stratum => not stratum.relations.is_empty())
  Program {
    rules,
    book: Frozen.of(Rulebook(rules, schema)),
    schema,
    constants: compiler.constants.keys(),
    shapes: compiler.shapes.keys(),
    strata,
  }
}

// A recursive rule gets a routine for each condition that can match a new fact.
fn Stratum.add(edit self, edit compiler: Compiler, rule: Rule, number: Size, order: Strata) {
  @relations.add(compiler.schema.number(rule.head.relation))
  is_recursive = rule.present.map(atom => stratum_of(atom, order) == stratum_of(rule.head, order))
  if not is_recursive.has(true) {
    @once.push(compiler.compile(rule, number, List<Window>.filled(rule.present.size, :all)))
  }

  for driver in 0..is_recursive.size {
    if is_recursive[driver] {
      @each_round.push(compiler.compile(rule, number, windows(is_recursive, driver)))
    }
  }
}

// Returns each condition's window, in the routine whose outer loop is the condition at `driver`.
fn windows(is_recursive: [Bool], driver: Int) -> List<Window> {
  List.filled_by(is_recursive.size, position => {
    if position == driver {
      :latest
    } else if position < driver and is_recursive[position] {
      :earlier
    } else {
      :all
    }
  })
}

// Derives everything that follows from the facts. It fails if they give one of the rules' relations
// a different arity.
pub fn Program.run(self, take facts: Facts) -> Solution fails Problem { evaluate(self, facts) }

// Returns the bytecode as text, for a person to read.
pub fn Program.listing(self) -> Text {
  var lines = List<Text>()
  for register, constant in @constants { lines.push("r{register} = {Term.value(constant)}") }
  for number, stratum in @strata {
    for (when, routines) in [("once", stratum.once[..]), ("each round", stratum.each_round[..])] {
      for routine in routines {
        lines.push("stratum {number}, {when}: {@rules[routine.rule]}")
        lines.append(routine.listing(@schema, @shapes).map(line => "  {line}"))
      }
    }
  }

  lines.join("\n")
}

// Take one fact for each of a rule's conditions, where `is_latest` says which of them the last
// round found. A round joins them in exactly one routine if any is that new, and otherwise in none.
pub proof fn each_combination_is_joined_once(is_recursive: [Bool], is_latest: [Bool], driver: Int) {
  require is_latest.size == is_recursive.size, 0 <= driver < is_recursive.size
  require every position in 0..is_latest.size {
    if is_latest[position] { is_recursive[position] }
  }

  claim is_seen(windows(is_recursive, driver), is_latest) == (is_latest.find(true) == driver)
}

spec fn is_seen(chosen: [Window], is_latest: [Bool]) -> Bool {
  chosen.size == is_latest.size and every position, window in chosen {
    window == :all or (window == :latest) == is_latest[position]
  }
}
