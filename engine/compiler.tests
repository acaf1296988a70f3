import ../tests/notation { rule }
import ./clause { Rulebook }
import ./orders { plain_order }
import ./schema { Schema }

// The loops are in the rule's own order, unless another is given.
fn listing(text: Str, windows: [Window], order: [Size] = [0, 1, 2, 3]) -> List<Text> {
  rules = [rule(text)]
  schema = Schema.of(rules)
  orders = schema.relations.map(relation => plain_order(relation.arity))
  var compiler = Compiler(Map.of_pairs([(Size(0), orders[0][..])]), orders)
  routine = compiler.compile(Rulebook(rules, schema).deriving(0)[0], windows, order[..windows.size])
  routine.listing(schema, compiler.shapes.keys())
}

test "the latest facts are the outer loop, and a fact is emitted with its witnesses" {
  expect listing("path X Z if edge X Y, path Y Z", [:all, :latest], [1, 0]) == [
    "0 halt",
    "1 scan c0 latest path",
    "2 next c0 r0=[0] r1=[1] else 0",
    "3 seek c1 all edge(_, r0)",
    "4 next c1 r2=r1 r3=r0 r4=[0] else 2",
    "5 emit r4 r2 by r3 then 4",
  ]
}

test "constants and repeated variables are tested as soon as they're loaded" {
  expect listing("a X if b X X north", [:all]) == [
    "0 halt",
    "1 scan c0 all b",
    "2 next c0 r0=[0] r1=[1] r2=[2] else 0",
    "3 set r3 to k0",
    "4 equal r2 r3 else 2",
    "5 equal r1 r0 else 2",
    "6 emit r0 then 2",
  ]
}

test "an absence is tested as soon as its variables have values" {
  expect listing("a X Y if b X, c X Y, not d X _, not e _", [:all, :all]) == [
    "0 halt",
    "1 absent e(_) else 0",
    "2 scan c0 all b",
    "3 next c0 r0=[0] else 0",
    "4 absent d(r0, _) else 3",
    "5 seek c1 all c(r0, _)",
    "6 next c1 r1=r0 r2=[1] else 3",
    "7 emit r1 r2 then 6",
  ]
}

test "loops that can't give a different fact stop at their first match" {
  expect listing("a X if b X, c X _, d X Y, e Y", [:all, :all, :all, :all]) == [
    "0 halt",
    "1 scan c0 all b",
    "2 next c0 r0=[0] else 0",
    "3 seek c1 one of all c(r0, _)",
    "4 next c1 r1=r0 r2=[1] else 2",
    "5 begin s2 in r3",
    "6 seek c2 all d(r1, _)",
    "7 next c2 r4=r1 r5=r2 r6=r3 r7=[1] else 4",
    "8 seek c3 one of all e(r7)",
    "9 next c3 r8=r4 r9=r5 r10=r7 r11=r6 else 7",
    "10 first of s2 in r11 else 9",
    "11 emit r8 by r9 r10 then 9",
  ]
}

test "an outer loop may stop at its first row" {
  expect listing("a X if a _, b X", [:latest, :all]) == [
    "0 halt",
    "1 scan c0 one of latest a",
    "2 next c0 r0=[0] else 0",
    "3 seek c1 all b(_)",
    "4 next c1 r1=r0 r2=[0] else 2",
    "5 emit r2 by r1 then 4",
  ]
}

test "a comparison is made as soon as its variables have values" {
  expect listing("a X if b X, c Y, X < Y as numbers, 1 != 2", [:all, :all]) == [
    "0 halt",
    "1 set r0 to k0",
    "2 set r1 to k1",
    "3 compare r0 != r1 else 0",
    "4 scan c0 all b",
    "5 next c0 r2=[0] else 0",
    "6 begin s1 in r3",
    "7 seek c1 all c(_)",
    "8 next c1 r4=r2 r5=r3 r6=[0] else 5",
    "9 compare r4 < r6 as numbers else 8",
    "10 first of s1 in r5 else 8",
    "11 emit r4 by r6 then 8",
  ]
}

test "a complete relation is filtered before its loop, and one that's being derived inside it" {
  expect listing("a Y if a X, b X Y, 5 <= X, X != Y as numbers", [:latest, :all]) == [
    "0 halt",
    "1 scan c0 latest a",
    "2 next c0 r0=[0] else 0",
    "3 set r1 to k0",
    "4 compare r1 <= r0 else 2",
    "5 seek c1 all b(r0, _) where k0 <= [0] and [0] != [1] as numbers",
    "6 next c1 r2=r0 r3=[1] else 2",
    "7 emit r3 by r2 then 6",
  ]
}

test "a loop seeks the range of a column that's bounded on both sides, and tests any other" {
  expect listing("a K if b K L H, c X Y K, X < H, L <= Y, H > Y", [:all, :all])[3..] == [
    "3 begin s1 in r3",
    "4 seek c1 all c(_, _, r0) where [1] >= r1 and [1] < r2",
    "5 next c1 r4=r0 r5=r1 r6=r2 r7=r3 r8=[1] r9=[0] else 2",
    "6 compare r9 < r6 else 5",
    "7 first of s1 in r7 else 5",
    "8 emit r4 by r5 r6 r9 r8 then 5",
  ]
}
