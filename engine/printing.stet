// Keeps a caller's names and values from changing how the text around them reads.

import unicode

// Escapes keep a value that has a quote or a line break from reading as several values or facts.
pub fn quoted(value: Str) -> Text {
  "\"{on_one_line(value.replace(`\`, `\\`).replace(`"`, `\"`))}\""
}

// Escapes each character that would end a line, move the cursor or reorder what follows, and each
// format character, since most of those can't be seen.
pub fn on_one_line(text: Str) -> Text {
  var line = ""
  for it in text.chars {
    match it {
      '\n' => line.add(`\n`)
      '\r' => line.add(`\r`)
      '\t' => line.add(`\t`)
      _ if it.is_unsafe_to_print() or unicode.category(it) is :format =>
        line.add("\\u\{{Int(it).hex(1)}}")
      else => line.push_char(it)
    }
  }

  line
}
