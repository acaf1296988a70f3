// What it means for a comparison of two values to hold.

import ./number { Number }

// Each says whether it holds when the left side is below the right, level with it, or above it.
pub table Operator | sign: Str | if_below: Bool | if_level: Bool | if_above: Bool {
  equal            | "="       | false          | true           | false
  unequal          | "!="      | true           | false          | true
  less             | "<"       | true           | false          | false
  at_most          | "<="      | true           | true           | false
  greater          | ">"       | false          | false          | true
  at_least         | ">="      | false          | true           | true
}

pub type Way = as_text | as_numbers

pub fn Operator.holds(self, left: Str, right: Str, way: Way) -> Bool {
  match way {
    :as_text => @holds_if(is_below: left < right, is_level: left == right)
    :as_numbers => @holds_for_numbers(Number.of(left), Number.of(right))
  }
}

// Nothing holds of a value that isn't a number, not even `unequal`.
fn Operator.holds_for_numbers(self, left: Number?, right: Number?) -> Bool {
  left is some(first)
    and right is some(second)
    and @holds_if(is_below: first.is_below(second), is_level: first == second)
}

inline fn Operator.holds_if(self, is_below: Bool, is_level: Bool) -> Bool {
  if is_below { @if_below } else if is_level { @if_level } else { @if_above }
}

pub fn Operator.between(self, left: Str, right: Str, way: Way) -> Text {
  "{left} {@sign} {right}{if way is :as_numbers { " as numbers" } else { "" }}"
}
