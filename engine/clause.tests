import ../tests/notation { rule }

test "the variables that a head leaves out are its witnesses, with one for each blank" {
  rules = [rule("a X north if b X Y _, b Y X _, not c Y _"), rule("a X X if c X south")]
  book = Rulebook(rules, Schema.of(rules))
  clause = book.deriving(0)[0]
  expect clause.head.operands == [:variable(0), :constant(0)] and clause.witnesses == [1, 2, 3]
  expect clause.present[1].operands == [:variable(1), :variable(0), :variable(3)]
  expect clause.absent[0].operands == [:variable(1), :anything]
  expect witness_counts(book.deriving(0).map(it => it))[0] == 3
    and book.constants.keys() == ["north", "south"]
  expect book.deriving(1).is_empty() and book.deriving(9).is_empty()
}

test "variables that are equal as text get one number, and those that are equal as numbers don't" {
  rules = [rule("a W if b W X Y Z V, W = X, Y = Z, Z = X, V = W as numbers")]
  clause = Rulebook(rules, Schema.of(rules)).deriving(0)[0]
  expect clause.present[0].variables() == [0, 0, 0, 0, 1]
}

test "a comparison is a filter of each condition that has its variables" {
  rules = [rule("a X if b X Y, c Y Z, Y < 5, X < Y, X < Z, 1 < 2")]
  book = Rulebook(rules, Schema.of(rules))
  (clause, written) = (book.deriving(0)[0], book.comparisons[0])
  expect clause.present[0].filters == written[..2] and clause.present[1].filters == written[..1]
  expect clause.constraints == written[2..]
}
