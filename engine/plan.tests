import ./notation { rule }
import ./schema { Schema }

test "a join goes before a cross product" {
  rules = [rule("a X Z if b X, c Z, d X Z")]
  expect loop_order(Rulebook(rules, Schema.of(rules)).deriving(0)[0], none) == [0, 2, 1]
}
