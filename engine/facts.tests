test "a fact with the wrong arity is refused, and changes nothing" {
  var facts = Facts()
  facts.add(Relation("split", 2), ["a", "b"])
  before = facts
  expect facts.add(Relation("split", 2), ["c"]) fails :wrong_arity(_)
  expect facts.add(Relation("split", 1), ["c"]) fails :wrong_arity(_)
  expect facts.add(Relation("note", 2), ["c"]) fails :wrong_arity(_)
  expect facts == before
}

test "facts keep their values across queues and chunks" {
  var facts = Facts()
  for n in 0..40_000 {
    facts.add(Relation("pair", 2), ["{n % 300}", "{n / 300}"])
    if n % 1000 == 0 { facts.add(Relation("open", 0), []) }
  }

  (symbols, relations) = facts.numbered(["constant"])
  expect symbols.find("constant") is not none and relations[1].sum(rows => rows.size) == 40
  var n = 0
  for rows in relations[0] {
    for row in 0..rows.size {
      expect rows.row(row).map(symbol => symbols.text(symbol).to_int()) == [n % 300, n / 300]
      n += 1
    }
  }

  expect n == 40_000 and relations[0].size == 2
}

// No two columns of a fact have the same value, and the last queue goes to a chunk that's begun.
test "each value stays in its own column, however wide the facts are" {
  arity = each(1, 3, 4, 7)
  size = 140_000 / arity
  var facts = Facts()
  for n in 0..size {
    values = List.filled_by(arity, column => "{n % 1009 * arity + column}")
    facts.add(Relation("deed", arity), values.map(value => value[..]))
  }

  (symbols, relations) = facts.numbered([])
  for column in 0..arity {
    found = relations[0].flat_map(rows => rows.columns[column])
    expect found.size == size
    for n, symbol in found {
      expect symbols.text(symbol).to_int() == n % 1009 * arity + column
    }
  }
}

test "relations are told apart however many there are, and however long their names" {
  relations = List.filled_by(600, n => Relation("{"r".repeat(n % 20)}{n}", 1))
  var facts = Facts()
  for round in 0..3 {
    for number, relation in relations {
      if number % 3 >= round { facts.add(relation, ["{round}"]) }
    }
  }

  (_, given) = facts.numbered([])
  expect given.map(chunks => chunks[0].size) == List.filled_by(600, number => 1 + number % 3)
}
