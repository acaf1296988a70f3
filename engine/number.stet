// Reads values as decimal numbers of any length, and orders them exactly.

// It has no zeros before its whole part or after its fraction, and zero isn't negative. So two
// numbers are equal exactly if their fields are.
pub type Number { is_negative: Bool, whole: [u8], fraction: [u8] }

Number is Equal

// A number is an optional minus sign, some digits, and optionally a point and some more.
pub fn Number.of(text: [u8]) -> Number? {
  has_sign = text.first() == '-'
  (before, after) = text[Int(has_sign)..].cut('.')
  if not are_digits(before) or (after is some(digits) and not are_digits(digits)) { return none }

  whole = before.trim_start_chars("0")
  fraction = (after else before[..0]).trim_end_chars("0")
  Number { is_negative: has_sign and whole.size + fraction.size > 0, whole, fraction }
}

fn are_digits(text: [u8]) -> Bool { text.size > 0 and text.all(byte => byte.is_digit()) }

pub fn Number.is_below(self, other: Number) -> Bool {
  if @is_negative != other.is_negative { return @is_negative }
  if @is_negative { other.is_nearer_zero(self) } else { @is_nearer_zero(other) }
}

fn Number.is_nearer_zero(self, other: Number) -> Bool {
  if @whole.size != other.whole.size { return @whole.size < other.whole.size }
  if @whole != other.whole { @whole.less(other.whole) } else { @fraction.less(other.fraction) }
}
