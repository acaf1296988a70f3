// Numbers relations from 0, and holds each name to one arity.

import ./problem { Problem }
import ./rules { Atom, Relation, Rule }
import ./validation { check_arity }

pub type Schema { pub readonly relations: List<Relation> = [], numbers: Map<Text, Size> = Map() }

pub fn Schema.new() -> Schema { Schema {} }

// Returns the relations that the rules mention.
pub fn Schema.of(rules: [Rule]) -> Schema fails Problem {
  claim if succeeds { result.is_for(rules) }

  var schema = Schema()
  for rule in rules {
    _ = schema.add(rule.head.relation)
    schema.add_all(rule.present)
    schema.add_all(rule.absent)
  }

  schema
}

fn Schema.add_all(edit self, atoms: [Atom]) fails Problem {
  claim if succeeds {
    every name: Text {
      @has(name) == ((old self).has(name) or any atom in atoms { atom.relation.name == name })
    }
  }

  for atom in atoms { _ = @add(atom.relation) }
}

// Returns the relation's number, which is the next one if the relation is new.
pub fn Schema.add(edit self, relation: Relation) -> Size fails Problem {
  claim if succeeds {
    every name: Text {
      @has(name) == ((old self).has(name) or name == relation.name)
    }
  }

  if @find(relation) is some(number) { return number }
  number = @relations.size
  @numbers[relation.name] = number
  @relations.push(relation)
  number
}

// Gives the next number to a relation that no name finds, so no fact or question can reach it.
pub fn Schema.add_hidden(edit self, take relation: Relation) { @relations.push(relation) }

pub fn Schema.find(self, relation: Relation) -> Size? fails Problem {
  number = try @numbers.get(relation.name)
  check_arity(@relations[number], relation.arity)
  number
}

pub fn Schema.has(self, name: Text) -> Bool { @numbers.has(name) }

pub fn Schema.names(self) -> List<Text> {
  claim every name: Text { result.has(name) == @has(name) }

  @numbers.keys()
}

// Returns the number of a relation that has been added.
pub fn Schema.number(self, relation: Relation) -> Size { @numbers[relation.name] }

// Whether it has the names that these rules mention, and no others.
pub spec fn Schema.is_for(self, rules: [Rule]) -> Bool {
  every name: Text {
    @has(name) == any rule in rules { rule.mentions(name) }
  }
}
