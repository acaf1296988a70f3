// Facts under a relation that no rule mentions, which is usually a misspelled one.

import fixpoint { Facts, Program, Relation, Rule }

import ../demo/land
import ../engine/notation { rule }

fn facts_of(lines: [Str]) -> Facts {
  var facts = Facts()
  for line in lines {
    words = line.words().list()
    facts.add(Relation(words[0], words.size - 1), words[1..])
  }

  facts
}

fn refusal(rules: [Rule], take facts: Facts) -> Text {
  _ = Program(rules).run(facts) catch problem { return "{problem}" }
  "accepted"
}

fn refused_for(name: Str) -> Text { "there are facts under \"{name}\", which no rule mentions" }

test "a misspelled release is refused, and of several relations the first is named" {
  var facts = facts_of(["parcel Farm", "noted Farm mortgage", "relased Farm mortgage"])
  expect refusal(land.rules(), facts) == refused_for("relased")
  facts.add(Relation("area", 2), ["Farm", "9"])
  expect refusal(land.rules(), facts) == refused_for("area")
}

test "a misspelled absence is noticed once there are facts under the right name" {
  rules = [rule("bears L N if noted L N, not relased L N")]
  expect refusal(rules, facts_of(["noted Farm mortgage", "released Farm mortgage"]))
    == refused_for("released")
  expect Program(rules).run(facts_of(["noted Farm mortgage"])).has(land.bears, ["Farm", "mortgage"])
}
