import ../tests/notation { rule }
import ../tests/outcomes { solve }
import ./facts { Facts }
import ./program { Program }

const at_risk = "at_risk X if town X T, town Y T, disputed Y, not settled Y _"

// Returns the size of each stratum.
fn strata_of(text: Str) -> List<Int> { Program([rule(text)]).plans.map(plan => plan.members.size) }

test "a helper goes before its rule's stratum, unless it reads that stratum" {
  expect strata_of(at_risk) == [1, 1]
  expect strata_of("wet Y if wet X, town X T, town Y T") == [2]
  expect strata_of("far X if edge X Y, edge Y Z, edge Z _") == [1, 1, 1]
}

test "a rule isn't split if a helper would be all of it, or could outgrow what it reads" {
  expect strata_of("near Y if near X, edge X Y, not shut Y") == [1]
  expect strata_of("path X Z if path X Y, edge Y Z") == [1]
  expect strata_of("kept A B if town A T, town B T, became A B") == [1]
}

test "a helper passes its stratum's pivot on" {
  plan = Program([rule("bears Y N if bears X N, joint N, town X T N, town Y T _")]).plans.last()
  expect plan?.members.size == 2 and plan?.is_sliced == true
}

test "a listing says which routines are a rule's helpers" {
  listing = Program([rule("a X if b X, c _")]).listing()
  expect listing.lines().filter(line => line.starts_with("stratum"))
    == ["stratum 0, once: helper 3 of a(X) if b(X), c(_)", "stratum 1, once: a(X) if b(X), c(_)"]
}

test "a derivation has the rule's own conditions, in their own order" {
  solution = solve(
    [at_risk],
    ["town a t", "town b t", "town c t", "disputed b", "disputed c", "settled b d"],
  )
  expect "{try solution.why(Relation("at_risk", 1), ["a"])}" == """
    1. town("a", "t"): given
    2. town("c", "t"): given
    3. disputed("c"): given
    4. at_risk("a"): {at_risk}, from 1 and 2 and 3 and no settled("c", _)
    """
}

test "a helper's facts can't be given, asked about or counted" {
  program = Program([rule("a X if b X, c _")])
  namesake = Relation("helper 3", 0)
  var facts = Facts()
  facts.add(Relation("b", 1), ["p"])
  var with_namesake = facts
  with_namesake.add(namesake, [])
  expect program.run(with_namesake) fails :unmentioned_relation(_)
  with_namesake.allow([namesake])
  expect program.run(with_namesake).count(Relation("a", 1)) == 0

  facts.add(Relation("c", 1), ["q"])
  solution = program.run(facts)
  expect solution.count(namesake) fails :unknown_relation(_)
  expect solution.work.derived == 1
}

test "a condition whose rows are sought by a range is only split off along with another" {
  expect strata_of("late X if cut X D, noted _ E, D < E") == [1]
  expect strata_of("late X if cut X D, noted _ E, D != E") == [1, 1]
  expect strata_of("late X if cut X D, noted N E, urgent N, D < E") == [1, 1]
}

test "a chain of comparisons is split from its far end, while each link is one seek" {
  expect strata_of("a X if b X, c Y, d Z, e W, X < Y, Y < Z, Z < W") == [1, 1, 1]
  expect strata_of("a X if b X, c Y, d Z, X < Y, Y < Z as numbers") == [1]
  expect strata_of("a X if b X, c Y, a Z, X < Y, Y < Z") == [1]
}
