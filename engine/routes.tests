import ../tests/notation { rule }
import ./clause { Rulebook }
import ./schema { Schema }

fn guessed_order(text: Str) -> List<Size> {
  require (rule(text).present.size > 0) catch _ { false }

  rules = [rule(text)]
  schema = Schema.of(rules)
  loop_order(Rulebook(rules, schema).deriving(0)[0], 0, guessed_fanout)
}

test "a test goes before a join, and a join before a cross product" {
  expect guessed_order("a X Z if b X, c Z, d X Z") == [0, 2, 1]
  expect guessed_order("a X Y if b X, d X Y, c X") == [0, 2, 1]
  expect guessed_order("a X Y if b X, d X Y, d _ X") == [0, 2, 1]
}
