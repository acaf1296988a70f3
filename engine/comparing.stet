// What it means for a comparison of two values to hold.

import ./number { Number, is_number, numbers_compare_by_value, value_of }
import ./rows { Span, all_values, select }
import ./symbols { Symbols }

// Each says whether it holds when the left side is below the right, level with it, or above it.
pub table Operator | sign: Str | if_below: Bool | if_level: Bool | if_above: Bool {
  equal            | "="       | false          | true           | false
  unequal          | "!="      | true           | false          | true
  less             | "<"       | true           | false          | false
  at_most          | "<="      | true           | true           | false
  greater          | ">"       | false          | false          | true
  at_least         | ">="      | false          | true           | true
}

pub type Way = as_text | as_numbers

internal fn Operator.holds(self, left: Str, right: Str, way: Way) -> Bool {
  spec places = left.size + right.size

  claim if way == :as_text { result == @means(left < right, right < left) }
  claim if way == :as_numbers {
    result
      == (is_number(left.bytes)
        and is_number(right.bytes)
        and @relates(value_of(left.bytes, places), value_of(right.bytes, places)))
  }

  proof if Number.of(left) is some(first) and Number.of(right) is some(second) {
    numbers_compare_by_value(first, second, places)
  }

  match way {
    :as_text => @holds_if(is_below: left < right, is_level: left == right)
    :as_numbers => @holds_for_numbers(Number.of(left), Number.of(right))
  }
}

// The same, for two columns of symbols. It lists the lanes where it holds, and returns how many.
internal fn Operator.passing(
  self,
  lefts: [u32],
  rights: [u32],
  way: Way,
  symbols: Symbols,
  edit lanes: [u32],
) -> Size {
  require rights.size == lefts.size

  // Symbols are in the order of their texts.
  if way is :as_text {
    return select(
      lefts.size,
      lane => @holds_if(lefts[lane] < rights[lane], lefts[lane] == rights[lane]),
      edit lanes,
    )
  }

  // A side is often the same in every lane, and a number may be long, so it isn't read again.
  var left: Number? = none, right: Number? = none
  select(lefts.size, lane => {
    if lane == 0 or lefts[lane] != lefts[lane - 1] { left = Number.of(symbols.text(lefts[lane])) }
    if lane == 0 or rights[lane] != rights[lane - 1] {
      right = Number.of(symbols.text(rights[lane]))
    }

    @holds_for_numbers(left, right)
  }, edit lanes)
}

// Nothing holds of a value that isn't a number, not even `unequal`.
fn Operator.holds_for_numbers(self, left: Number?, right: Number?) -> Bool {
  left is some(first)
    and right is some(second)
    and @holds_if(is_below: first.is_below(second), is_level: first == second)
}

inline fn Operator.holds_if(self, is_below: Bool, is_level: Bool) -> Bool {
  if is_below { @if_below } else if is_level { @if_level } else { @if_above }
}

// Returns the operator that says the same with its sides swapped.
internal fn Operator.flipped(self) -> Operator {
  claim every left: Int {
    every right: Int { result.relates(right, left) == @relates(left, right) }
  }

  match self {
    :equal | :unequal => self
    :less => :greater
    :at_most => :at_least
    :greater => :less
    :at_least => :at_most
  }
}

// Returns a range that has each symbol that passes on the left of this one, as text. It has no
// others, unless the operator is `unequal`.
internal inline fn Operator.range_for(self, right: u32) -> Span {
  claim every left: u32 {
    (result.start <= left < result.end) == (self == :unequal or @relates(left, right))
  }

  Span {
    start: if @if_below { all_values.start } else { Int(right) + Int(not @if_level) },
    end: if @if_above { all_values.end } else { Int(right) + Int(@if_level) },
  }
}

internal fn Operator.between(self, left: Str, right: Str, way: Way) -> Text {
  "{left} {@sign} {right}{way.suffix()}"
}

internal fn Way.suffix(self) -> Str {
  if self is :as_numbers { " as numbers" } else { "" }
}

internal spec fn Operator.relates(self, left: Int, right: Int) -> Bool {
  @means(left < right, right < left)
}

// What each operator means, stated without its table.
spec fn Operator.means(self, is_less: Bool, is_greater: Bool) -> Bool {
  match self {
    :equal => not is_less and not is_greater
    :unequal => is_less or is_greater
    :less => is_less
    :at_most => not is_greater
    :greater => is_greater
    :at_least => not is_less
  }
}
