test "a rule prints as its head and its conditions" {
  parcel = Term.variable("parcel")
  kept = Rule("kept", Relation("kept", 2).of([parcel, :value("north")]))
    .unless(Relation("split", 2).of([parcel, :anything]))
    .when(Relation("parcel", 1).of([parcel]))
  expect "{kept}" == `kept(parcel, "north") if parcel(parcel), not split(parcel, _)`
  expect "{Rule("open", Relation("open", 0).of([]))}" == "open()"
}

test "a value can't print as two values or two lines" {
  expect Term.value("a\", \"b\\\n").text() == `"a\", \"b\\\n"`
}

test "a character that can't be printed is given by its number" {
  expect Term.value("é\u{1b}\t").text() == `"é\u{1b}\t"`
}
