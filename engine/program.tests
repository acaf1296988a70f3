import ../tests/notation { rule }

test "strata are listed in the order that they run, whatever order the rules came in" {
  program = Program([
    rule("far X if node X, not near X"),
    rule("near Y if near X, edge X Y"),
    rule("near home"),
  ])
  expect program.listing() == """
    k0 = "home"
    stratum 0, once: near("home")
      0 halt
      1 set r0 to k0
      2 emit r0 then 0
    stratum 0, each round: near(Y) if near(X), edge(X, Y)
      0 halt
      1 scan c0 latest near
      2 next c0 r0=[0] else 0
      3 seek c1 all edge(r0, _)
      4 next c1 r1=r0 r2=[1] else 2
      5 emit r2 by r1 then 4
    stratum 1, once: far(X) if node(X), not near(X)
      0 halt
      1 scan c0 all node
      2 next c0 r0=[0] else 0
      3 absent near(r0) else 2
      4 emit r0 then 2
    """
}

test "a rule gets a routine for each of its recursive conditions" {
  program = Program([rule("path X Z if path X Y, open Y, path Y Z")])
  loops = program.listing().lines().filter(line => line.contains("scan") or line.contains("seek"))
  expect loops.map(line => line.trim()) == [
    "1 scan c0 latest path",
    "3 seek c1 one of all open(r1)",
    "5 seek c2 all path(r3, _)",
    "1 scan c0 latest path",
    "3 seek c1 one of all open(r0)",
    "5 seek c2 earlier path(_, r3)",
  ]
}

test "a program with any bad rule is refused" {
  expect Program([rule("a X if b X"), rule("c X if b Y")]) fails :unbound_term(_)
  expect Program([rule("a X if b X"), rule("c X if b X X")]) fails :wrong_arity(_)
  expect Program([rule("a X if b X"), rule("b X if c X, not a X")]) fails :negation_cycle(_)
}
