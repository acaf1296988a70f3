import ../tests/notation { rule }
import ./schema { Schema }

fn choices(texts: [Str], relations: [Size]) -> List<List<Size>> {
  rules = texts.map(rule)
  pivot_choices(relations, Rulebook(rules, Schema.of(rules)))
}

expect choices(["path X Y if edge X Y", "path X Z if path X Y, edge Y Z"], [0]) == [[0]]
expect choices(["path X Y if edge X Y", "path X Z if edge X Y, path Y Z"], [0]) == [[1]]
expect choices(["path X Y if edge X Y", "path X Z if path X Y, path Y Z"], [0]).is_empty()
expect choices(["near X Y if near Y X"], [0]).is_empty()

expect choices(["path a b", "path X Z if path X Y, edge Y Z"], [0]) == [[0]]
expect choices(["path a Z if path a Y, edge Y Z"], [0]).is_empty()

test "any column will do if nothing is recursive" {
  expect choices(["a X Y Z if b X Y Z", "a X north X if b X _ _"], [0]) == [[0], [1], [2]]
  expect choices(["open if b _"], [0]).is_empty()
}

test "relations that are derived from each other may have their pivots in different columns" {
  expect choices(["odd S Y if even X S, edge X Y", "even Y S if odd S X, edge X Y"], [0, 1])
    == [[0, 1]]
}
