fn number(text: Str) -> Number {
  require Number.of(text) is not none

  Number.of(text) else panic("it's a number")
}

test "only a sign, digits and a point between digits make a number" {
  text = each(
    "",
    "-",
    ".",
    "+5",
    " 5",
    "5 ",
    "5\n",
    ".5",
    "5.",
    "-.5",
    "--5",
    "5-",
    "1e3",
    "1,200",
    "1.2.3",
    "1.-2",
    "0x10",
    "٣",
    "1990-05-01",
  )

  expect Number.of(text) is none
}

test "numbers are ordered by their values, however they're spelled" {
  nines = "9".repeat(500)
  rising: List<List<Text>> = [
    ["-1{nines}"],
    ["-{nines}"],
    ["-10", "-010.00"],
    ["-9.5"],
    ["-0.001"],
    ["0", "-0", "000", "-0.000", "0.0"],
    ["0.01"],
    ["0.1", "00.10"],
    ["0.10000000000000000001"],
    ["0.{nines}"],
    ["1"],
    ["9"],
    ["10", "010.0"],
    ["100"],
    ["9007199254740992"],
    ["9007199254740993"],
    [nines, "0{nines}.0"],
  ]

  for at, lefts in rising {
    for other, rights in rising {
      for left in lefts {
        for right in rights {
          expect number(left).is_below(number(right)) == (at < other)
          expect (number(left) == number(right)) == (at == other)
        }
      }
    }
  }
}

fn spelled(thousandths: i16, zeros: Size) -> Text {
  (sign, size) = (if thousandths < 0 { "-" } else { "" }, Int(thousandths).abs())
  "{sign}{"0".repeat(zeros)}{size / 1000}.{(size % 1000).zero_pad(3)}{"0".repeat(zeros)}"
}

test "thousandths are ordered as their counts are" (left: i16, right: i16) {
  (first, second) = (spelled(left, each(0, 2)), spelled(right, each(0, 1)))
  expect number(first).is_below(number(second)) == (left < right)
  expect (number(first) == number(second)) == (left == right)
}
