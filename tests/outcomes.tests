// Runs rules for a test, and gives what came of them in a form that's easy to compare.

import fixpoint { Problem, Program, Relation, Rule, Solution }

import ./notation { Unreadable, allowed_facts_of, rule }

// Runs rules on facts that they needn't mention. Both are written in the tests' notation.
pub fn solve(rules: [Str], lines: [Text]) -> Solution { solve_rules(rules.map(rule), lines) }

pub fn solve_rules(rules: [Rule], lines: [Text]) -> Solution {
  Program(rules).run(allowed_facts_of(lines))
}

// Returns a relation's facts in order, each as its values with spaces between.
pub fn answers(solution: Solution, relation: Relation) -> List<Text> {
  var found = List<Text>()
  solution.each(relation, values => found.push(values.join(" ")))
  found.sorted()
}

// Returns the sentence that a call is refused with, or else "accepted".
pub fn refusal<T: Owned>(call: fn() -> T fails Problem | Unreadable) -> Text {
  _ = call() catch Problem(problem) { return "{problem}" }
  "accepted"
}

// Returns a rule if `Program` would accept it. Tests that go around it have to check that
// themselves.
pub fn accepted(text: Str) -> Rule? {
  it = rule(text) catch _ { return none }
  _ = Program([it]) catch _ { return none }
  it
}
