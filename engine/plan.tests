import ./notation { rule }
import ./program { Program }

const descent: List<Text> = [
  "descends C P if became P C",
  "descends C A if descends P A, became P C",
  "heir C A if descends C A, present C",
]

test "a stratum is stored by its pivot, and the next is sliced the way that it's stored" {
  plans = Program(descent.map(text => rule(text))).plans
  expect plans.map(plan => plan.is_sliced) == [true, true]
  expect plans.map(plan => plan.members[0].order) == [[1, 0], [1, 0]]
  expect plans.map(plan => plan.checks_repeats) == [true, false]
}

test "a table that a slice starts from is sorted by the pivot" {
  plan =
    Program([rule("bears L N if noted L N"), rule("bears C N if bears P N, became P C")]).plans[0]
  expect plan.shapes[plan.once[0].shapes[0]].order == [1, 0]
}

test "a stratum with no pivot isn't sliced" {
  expect not Program([rule("path X Z if path X Y, path Y Z")]).plans[0].is_sliced
}
