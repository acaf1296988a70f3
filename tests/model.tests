// A slow and obvious evaluator, written from the spec. It tries every value for every variable, and
// shares nothing with the package but the types that rules are written in.

import fixpoint { Atom, Choice, Comparison, Operator, Rule, Term }

// A relation's name, and then the values.
pub type Known = Set<List<Text>>

// Returns the relations that one depends on, by any number of rules, including itself.
fn sources(rules: [Rule], name: Str) -> Set<Text> {
  var found = Set<Text>()
  found.add(name)
  for _ in rules {
    for rule in rules {
      if not found.has(rule.head.relation.name) { continue }
      for atom in rule.present + rule.absent { found.add(atom.relation.name) }
    }
  }

  found
}

pub fn depends_on_own_negation(rules: [Rule], rule: Rule) -> Bool {
  rule.absent.any(atom => sources(rules, atom.relation.name).has(rule.head.relation.name))
}

// Whether a recursive condition has a variable whose value could tell two rival ways apart.
pub fn could_change_own_choice(rules: [Rule], rule: Rule) -> Bool {
  choice = rule.choices.first() else return false
  var conditions = (rule.present + rule.absent).map(atom => atom.terms)
  for it in rule.comparisons { conditions.push([it.left, it.right]) }
  for edit terms in conditions {
    terms.retain(term => term is :variable(_) and not choice.for_each.has(term))
  }

  var telling: List<Term> = [choice.term]
  for _ in conditions {
    telling = conditions.filter(terms => terms.any(term => telling.has(term))).flatten()
  }

  rule.present.any(atom => {
    atom.terms.any(term => telling.has(term))
      and sources(rules, atom.relation.name).has(rule.head.relation.name)
  })
}

// A relation that's negated has fewer sources than the head, so that count gives an order.
pub fn in_order(rules: [Rule]) -> List<List<Rule>> {
  rules
    .sorted_by(rule => source_count(rules, rule))
    .group_by(rule => source_count(rules, rule))
    .values()
}

pub fn final_facts(rules: [Rule], given: Known, values: [Text]) -> Known {
  var known = copy given
  for group in in_order(rules) {
    loop {
      size_before = known.size
      for rule in group { known.extend(consequences(rule, known, values)) }
      if known.size == size_before { break }
    }
  }

  known
}

fn source_count(rules: [Rule], rule: Rule) -> Int { sources(rules, rule.head.relation.name).size }

fn consequences(rule: Rule, known: Known, values: [Text]) -> List<List<Text>> {
  all = ways(rule, known, values)
  all.filter(way => is_kept(rule, way, all)).map(way => {
    [rule.head.relation.name].list() + rule.head.terms.filter_map(term => value_of(term, way))
  })
}

// Returns all the ways of meeting a rule's conditions, absences and comparisons.
pub fn ways(rule: Rule, known: Known, values: [Text]) -> List<Assignment> {
  assignments(rule, values).filter(assignment => {
    rule.present.all(atom => is_matched(atom, assignment, known))
      and not rule.absent.any(atom => is_matched(atom, assignment, known))
      and rule.comparisons.all(it => holds(it, assignment))
  })
}

// Whether a rule's choice, if it has one, keeps one of all the ways of meeting it.
pub fn is_kept(rule: Rule, way: Assignment, all: [Assignment]) -> Bool {
  choice = rule.choices.first() else return true
  own = value_of(choice.term, way) else panic("it has a value")
  if choice.way is :as_numbers and not is_number(own) { return false }

  operator: Operator = if choice.extreme is :greatest { :greater } else { :less }
  is_better = Comparison(choice.term, operator, :value(own), choice.way)
  not all.any(other => {
    choice.for_each.all(term => value_of(term, other) == value_of(term, way))
      and holds(is_better, other)
  })
}

// Returns a rule's choice as a derivation has to show it.
pub fn shown_choice(rule: Rule, assignment: Assignment) -> Choice? {
  choice = try rule.choices.first()
  Choice {
    ..choice,
    term: :value(try value_of(choice.term, assignment)),
    for_each: choice.for_each.filter_map(term => value_of(term, assignment)).map(it => :value(it)),
  }
}

pub type Assignment = Map<Text, Text>

pub fn assignments(rule: Rule, values: [Text]) -> List<Assignment> {
  var all: List<Assignment> = [Map()]
  for term in rule.present.flat_map(atom => atom.terms) {
    :variable(name) = term else continue
    if all[0].has(name) { continue }
    all = all.flat_map(assignment => values.map(value => {
      var extended = copy assignment
      extended[name] = value
      extended
    }))
  }

  all
}

pub fn is_matched(atom: Atom, assignment: Assignment, known: Known) -> Bool {
  known.any(fact => fits(atom, assignment, fact))
}

pub fn fits(atom: Atom, assignment: Assignment, fact: [Text]) -> Bool {
  if fact[0] != atom.relation.name { return false }
  for column, term in atom.terms {
    if value_of(term, assignment) is some(value) and value != fact[column + 1] { return false }
  }

  true
}

pub fn value_of(term: Term, assignment: Assignment) -> Text? {
  match term {
    :variable(name) => assignment[name]
    :value(value) => value
    :anything => none
  }
}

pub fn holds(comparison: Comparison, assignment: Assignment) -> Bool {
  var left = value_of(comparison.left, assignment) else panic("a side has a value")
  var right = value_of(comparison.right, assignment) else panic("a side has a value")
  if comparison.way is :as_text {
    return is_so(comparison, left.bytes.map(byte => Int(byte)), right.bytes.map(byte => Int(byte)))
  }

  width = left.size + right.size
  is_number(left)
    and is_number(right)
    and is_so(comparison, signed_digits(left, width), signed_digits(right, width))
}

// Returns a rule's comparisons as a derivation has to show them.
pub fn filled_in(rule: Rule, assignment: Assignment) -> List<Comparison> {
  rule.comparisons.map(it => Comparison {
    ..it,
    left: :value(value_of(it.left, assignment) else panic("a side has a value")),
    right: :value(value_of(it.right, assignment) else panic("a side has a value")),
  })
}

fn is_so(comparison: Comparison, left: List<Int>, right: List<Int>) -> Bool {
  match comparison.operator {
    :equal => left == right
    :unequal => left != right
    :less => left < right
    :at_most => left <= right
    :greater => left > right
    :at_least => left >= right
  }
}

// With each run of digits as one 9, a number has one of four shapes.
pub fn is_number(value: Str) -> Bool {
  var shape = value.bytes.map(byte => if '0' <= byte <= '9' { u8('9') } else { byte })
  shape = shape
    .chunks_by(byte => byte)
    .flat_map(run => if run[0] == '9' { run[..1].list() } else { run.list() })
  ["9", "-9", "9.9", "-9.9"].any(it => it.bytes == shape)
}

// Pads a number to `width` digits on each side of its point, and gives each digit the number's
// sign.
fn signed_digits(number: Str, width: Size) -> List<Int> {
  (whole, fraction) = number.trim_prefix("-").cut('.')
  padded = whole.pad_start(width, '0') + (fraction else "").pad_end(width, '0')
  padded.bytes.map(digit => (Int(digit) - 48) * if number.starts_with("-") { -1 } else { 1 })
}
