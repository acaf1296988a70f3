// An order lists a relation's columns in the sequence that a table stores them, and sorts by them.
// A column's position there is its place.

// Returns the order that leaves each column where it is.
pub fn plain_order(arity: Size) -> List<Size> { List.filled_by(arity, column => column) }

pub fn place_in(order: [Size], column: Size) -> Size {
  order.find(column) else panic("an order has every column")
}

// Whether an order has these columns first, in any order.
pub fn begins_with(order: [Size], columns: [Size]) -> Bool {
  order[..columns.size].all(column => columns.has(column))
}

// Returns the order that has some columns first, and then the rest as they are in the relation.
pub fn order_from(first: [Size], arity: Size) -> List<Size> {
  claim first.is_prefix_of(result)

  var order = copy first
  for column in 0..arity { order.push_unique(column) }
  order
}
