test "text that isn't in the notation is refused" {
  expect rule(each("", "N if  is ", "P if P = ", "a if b X, X is best")) fails Unreadable { .. }
  expect facts_of([""]) fails Unreadable { .. }
}
