// Reads values as decimal numbers of any length, and orders them exactly.

part proofs/number

// It has no zeros before its whole part or after its fraction, and zero isn't negative. So two
// numbers are equal exactly if their fields are.
pub type Number { is_negative: Bool, whole: [u8], fraction: [u8] }
  claim are_all_digits(@whole) and are_all_digits(@fraction)
  claim @whole.first() != '0' and @fraction.last() != '0'
  claim not @is_negative or @whole.size + @fraction.size > 0

Number is Equal

// A number is an optional minus sign, some digits, and optionally a point and some more.
pub fn Number.of(text: [u8]) -> Number? {
  claim (result is not none) == is_number(text)
  claim if result is some(it) {
    every places: Int {
      if places >= text.size {
        it.has_places(places) and it.value(places) == value_of(text, places)
      }
    }
  }

  has_sign = text.first() == '-'
  (before, after) = text[Int(has_sign)..].cut('.')
  if not are_digits(before) or (after is some(digits) and not are_digits(digits)) { return none }

  whole = before.trim_start_chars("0")
  fraction = (after else before[..0]).trim_end_chars("0")
  proof first_zeros_add_nothing(before, before.size - whole.size)
  prove every places: Int { leading(fraction, places) == leading(after else [], places) } by {
    last_zeros_add_nothing(after else [], fraction.size, places)
  }

  Number { is_negative: has_sign and whole.size + fraction.size > 0, whole, fraction }
}

fn are_digits(text: [u8]) -> Bool { text.size > 0 and text.all(byte => byte.is_digit()) }

pub fn Number.is_below(self, other: Number) -> Bool {
  if @is_negative != other.is_negative { return @is_negative }
  if @is_negative { other.is_nearer_zero(self) } else { @is_nearer_zero(other) }
}

fn Number.is_nearer_zero(self, other: Number) -> Bool {
  if @whole.size != other.whole.size { return @whole.size < other.whole.size }
  if @whole != other.whole { @whole.less(other.whole) } else { @fraction.less(other.fraction) }
}

// Every byte is a digit, but for a minus sign at the start and one point between two digits.
pub spec fn is_number(text: [u8]) -> Bool {
  text.size > 0
    and is_digit_at(text, text.size - 1)
    and (every at, byte in text {
      is_digit_at(text, at)
        or (byte == '-' and at == 0)
        or (byte == '.'
          and is_digit_at(text, at - 1)
          and every earlier in 0..at { text[earlier] != '.' })
    })
}

spec fn is_digit_at(text: [u8], at: Int) -> Bool { 0 <= at < text.size and '0' <= text[at] <= '9' }

spec fn are_all_digits(text: [u8]) -> Bool {
  every byte in text { '0' <= byte <= '9' }
}

// What a number's text stands for, in units of the last of this many decimal places.
pub spec fn value_of(text: [u8], places: Int) -> Int {
  is_negative = text.first() == '-'
  (whole, fraction) = text[Int(is_negative)..].cut('.')
  size = size_of(whole, fraction else [], places)
  if is_negative { -size } else { size }
}

pub spec fn Number.value(self, places: Int) -> Int {
  size = size_of(@whole, @fraction, places)
  if @is_negative { -size } else { size }
}

pub spec fn Number.has_places(self, places: Int) -> Bool { @fraction.size <= places }

spec fn size_of(whole: [u8], fraction: [u8], places: Int) -> Int {
  leading(whole, whole.size) * 10.power(places) + leading(fraction, places)
}

// The number that the first `count` digits spell, with zeros for any that are missing.
spec fn leading(digits: [u8], count: Int) -> Int {
  decreases digits.size

  if count <= 0 or digits.size == 0 { return 0 }
  (digits[0] - 48) * 10.power(count - 1) + leading(digits[1..], count - 1)
}
