import ./notation { rule }

fn listing(text: Str, windows: [Window]) -> List<Text> {
  rules = [rule(text)]
  var compiler = Compiler(rules, Schema.of(rules))
  routine = compiler.compile(rules[0], 0, windows)
  routine.listing(compiler.schema, compiler.shapes.keys())
}

test "the latest facts are the outer loop, and premises are emitted in the rule's order" {
  expect listing("path X Z if edge X Y, path Y Z", [:all, :latest]) == [
    "0 halt",
    "1 scan c1 part of latest path",
    "2 next c1 into r0..r2 else 0",
    "3 seek c0 all edge(_, r0)",
    "4 next c0 into r3..r5 else 2",
    "5 emit r3 r1 r5 r2 then 4",
  ]
}

test "constants and repeated variables are tested as soon as they're loaded" {
  expect listing("a X if b X X north", [:all]) == [
    "0 halt",
    "1 scan c0 part of all b",
    "2 next c0 into r1..r4 else 0",
    "3 equal r2 r1 else 2",
    "4 equal r3 r0 else 2",
    "5 emit r1 r4 then 2",
  ]
}

test "an absence is tested as soon as its variables have values" {
  expect listing("a X Y if b X, c X Y, not d X _, not e _", [:all, :all]) == [
    "0 halt",
    "1 empty e else 0",
    "2 scan c0 part of all b",
    "3 next c0 into r0..r1 else 0",
    "4 absent d(r0, _) else 3",
    "5 seek c1 all c(r0, _)",
    "6 next c1 into r2..r4 else 3",
    "7 emit r0 r3 r1 r4 then 6",
  ]
}

test "a join goes before a cross product" {
  lines = listing("a X Z if b X, c Z, d X Z", [:all, :all, :all])
  expect lines[3] == "3 seek c2 all d(r0, _)" and lines[5] == "5 seek c1 all c(r3)"
}

test "a loop that can't give a different fact isn't resumed" {
  expect listing("a X if b X, c X _, d X Y, e Y", [:all, :all, :all, :all]) == [
    "0 halt",
    "1 scan c0 part of all b",
    "2 next c0 into r0..r1 else 0",
    "3 seek c1 all c(r0, _)",
    "4 next c1 into r2..r4 else 2",
    "5 seek c2 all d(r0, _)",
    "6 next c2 into r5..r7 else 2",
    "7 seek c3 all e(r6)",
    "8 next c3 into r8..r9 else 6",
    "9 emit r0 r1 r4 r7 r9 then 2",
  ]
}

test "an outer loop that stops at its first row isn't split" {
  expect listing("a X if a _, b X", [:latest, :all]) == [
    "0 halt",
    "1 scan c0 latest a",
    "2 next c0 into r0..r1 else 0",
    "3 scan c1 all b",
    "4 next c1 into r2..r3 else 0",
    "5 emit r2 r1 r3 then 4",
  ]
}
