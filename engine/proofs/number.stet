// Why comparing trimmed digits is comparing values.

part of number

proof fn leading_fits(digits: [u8], count: Int) {
  require are_all_digits(digits)
  decreases digits.size
  claim 0 <= leading(digits, count) < 10.power(count)

  if count > 0 and digits.size > 0 { leading_fits(digits[1..], count - 1) }
}

proof fn first_zeros_add_nothing(digits: [u8], count: Int) {
  require 0 <= count <= digits.size, every at in 0..count { digits[at] == '0' }
  decreases count
  claim leading(digits[count..], digits.size - count) == leading(digits, digits.size)

  if count > 0 { first_zeros_add_nothing(digits[1..], count - 1) }
}

proof fn last_zeros_add_nothing(digits: [u8], kept: Int, count: Int) {
  require 0 <= kept <= digits.size, every at in kept..digits.size { digits[at] == '0' }
  decreases digits.size
  claim leading(digits[..kept], count) == leading(digits, count)

  if digits.size > 0 {
    last_zeros_add_nothing(digits[1..], max(kept - 1, 0), count - 1)
  }
}

proof fn earlier_digits_are_less(low: [u8], high: [u8], count: Int) {
  require are_all_digits(low), are_all_digits(high), low.less(high), high.size <= count
  require low.size == high.size or high[high.size - 1] != '0'
  decreases low.size
  claim leading(low, count) < leading(high, count)

  if low.size == 0 { return }
  if low[0] == high[0] {
    earlier_digits_are_less(low[1..], high[1..], count - 1)
  } else {
    // All that follows a digit is worth less than one step of it.
    leading_fits(low[1..], count - 1)
    leading_fits(high[1..], count - 1)
  }
}

proof fn powers_rise(low: Int, high: Int) {
  require 0 <= low <= high
  decreases high
  claim 10.power(low) <= 10.power(high)

  if low < high { powers_rise(low, high - 1) }
}

proof fn fewer_digits_are_less(low: [u8], high: [u8]) {
  require are_all_digits(low), are_all_digits(high), low.size < high.size, high[0] != '0'
  claim leading(low, low.size) < leading(high, high.size)

  leading_fits(low, low.size)
  powers_rise(low.size, high.size - 1)
}

spec fn comes_first(low: Number, high: Number) -> Bool {
  if low.whole.size != high.whole.size { return low.whole.size < high.whole.size }
  if low.whole != high.whole {
    low.whole.less(high.whole)
  } else {
    low.fraction.less(high.fraction)
  }
}

proof fn first_is_nearer_zero(low: Number, high: Number, places: Int) {
  require comes_first(low, high), high.fraction.size <= places
  claim size_of(low.whole, low.fraction, places) < size_of(high.whole, high.fraction, places)

  if low.whole == high.whole {
    earlier_digits_are_less(low.fraction, high.fraction, places)
  } else {
    if low.whole.size < high.whole.size {
      fewer_digits_are_less(low.whole, high.whole)
    } else {
      // Whole parts of the same length are in the order of their digits.
      earlier_digits_are_less(low.whole, high.whole, high.whole.size)
    }

    leading_fits(low.fraction, places)
  }
}

proof fn only_zero_has_no_size(it: Number, places: Int) {
  require it.fraction.size <= places
  claim size_of(it.whole, it.fraction, places) >= Int(it.whole.size + it.fraction.size > 0)
}

// Numbers are ordered, and equal, just as their values are.
pub proof fn numbers_compare_by_value(left: Number, right: Number, places: Int) {
  require left.has_places(places), right.has_places(places)
  claim left.is_below(right) == (left.value(places) < right.value(places))
  claim (left == right) == (left.value(places) == right.value(places))

  only_zero_has_no_size(left, places)
  only_zero_has_no_size(right, places)
  less_order(left.whole, right.whole, [])
  less_order(left.fraction, right.fraction, [])
  if comes_first(left, right) { first_is_nearer_zero(left, right, places) }
  if comes_first(right, left) { first_is_nearer_zero(right, left, places) }
}
