import ../tests/notation { rule }
import ./program { Program }

fn can_run(texts: [Str], order: [Int]) -> Bool {
  program = Program(texts.map(rule))
  can_run_in_order(order.filter_map(at => copy program.plans.get(at)), program.book)
}

test "a plan can't run before what it reads or needs to be absent, and none can be left out" {
  texts: [Str; 2] = [each("a X if c X, not b X", "a X if b X"), "b X if b Y, d X Y"]
  expect can_run(texts, [0, 1])
  expect not can_run(texts, [1, 0]) and not can_run(texts, [1]) and not can_run(texts, [0])
}

test "a plan can't need one of its own relations to be absent" {
  program = Program([rule("a X if c X, not b X"), rule("b X if c X")])
  joined = Plan { members: program.plans.flat_map(plan => plan.members) }
  expect not can_run_in_order([joined], program.book)
}
