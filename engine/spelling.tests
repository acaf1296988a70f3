test "a spelling gives its text back, whatever its size" {
  bytes = "the long meadow by the river".bytes[..each(0..=28)]
  var long_texts = copy "earlier".bytes
  words = if bytes.size <= longest_short { short(bytes) } else { long(bytes, 5, edit long_texts) }
  spelling = words.spelling()
  expect bytes_of(spelling, long_texts) == bytes and are_same(words_of(spelling), words)
  expect words.is_long() == (bytes.size > longest_short)
  if words.is_long() { expect words.shard() == 5 }
}
