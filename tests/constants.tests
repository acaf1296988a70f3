// A caller may have its rules compiled, and even run, when its own program is built.

import fixpoint { Facts, Program, Solution }

import ../demo/land

const program = compiled()
const solution = solved()

fn compiled() -> Program {
  Program(land.rules()) catch _ { panic("the demo's rules are valid") }
}

fn solved() -> Solution {
  var facts = Facts()
  {
    facts.add(land.split, ["Farm", "Field"])
    facts.add(land.split, ["Field", "Yard"])
    program.run(facts)
  } catch _ {
    panic("the facts suit the rules")
  }
}

test "a program and a solution can be constants" {
  expect solution.has(land.descends, ["Yard", "Farm"])
  expect program.run(Facts()).count(land.descends) == 0
}
