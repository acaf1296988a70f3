test "values come back as they went in, at every width" (seeds: List<u32>, from: u8) {
  bits = each(0..=32)
  values = seeds.map(seed => u32.max_value() - u32(u64(seed *% 0x9e37_79b9) >> (32 - bits)))
  packed = Packed(values)
  expect List.filled_by(values.size, at => packed.get(at)) == values

  start = from % (values.size + 1)
  var out = List.filled(values.size - start, u32(0))
  packed.read(start, edit out)
  expect out == values[start..]
}

test "a search finds the first value that's large enough" (numbers: List<u8>, wanted: u8) {
  values = numbers.sorted().map(number => u32(number))
  expect Packed(values).first_at_least(Span { start: 0, end: values.size }, wanted)
    == values.count(value => value < wanted)
}

test "rising values come back as they went in" (steps: List<u32>, from: u8) {
  var values: List<u32> = [0, 0]
  for step in steps {
    values.push(values[values.size - 1].saturating_add(step >> (step % 32)))
  }

  rising = Rising(values)
  start = from % values.size
  var out = List.filled(values.size - start, u32(0))
  rising.read(start, edit out)
  expect out == values[start..] and rising.get(start) == values[start]
  expect rising.first_at_least(Span { start: 0, end: values.size }, values[start])
    == values.find(values[start])
}

expect Rising(List.filled_by(1000, n => u32(3 * n))).distances.words.is_empty()
