test "a spelling gives its text back, whatever its size" {
  bytes = "the long meadow by the river".bytes[..each(0..=28)]
  var long_texts = copy "earlier".bytes
  spelling = if bytes.size <= longest_short {
    short(bytes)
  } else {
    long(bytes, 5, edit long_texts)
  }

  expect bytes_of(spelling, long_texts) == bytes
  expect is_long(spelling) == (bytes.size > longest_short)
  if is_long(spelling) { expect shard_in(spelling) == 5 }
}
