// Lemmas about numbers that are written in decimal.

pub proof fn same_value_is_same_digits(left: [u8], right: [u8]) {
  require every byte in left { byte is '0'..='9' }
  require every byte in right { byte is '0'..='9' }
  claim (value_of_digits(left, 10) == value_of_digits(right, 10))
    == (left.trim_start_chars("0") == right.trim_start_chars("0"))

  leading_zeros_add_nothing(left, left.skip(0, "0"))
  leading_zeros_add_nothing(right, right.skip(0, "0"))
  one_decimal(left.trim_start_chars("0"))
  one_decimal(right.trim_start_chars("0"))
}

proof fn leading_zeros_add_nothing(digits: [u8], zeros: Int) {
  require 0 <= zeros <= digits.size, every byte in digits[..zeros] { byte == '0' }
  claim value_of_digits(digits, 10) == value_of_digits(digits[zeros..], 10)

  if digits.size > 0 {
    leading_zeros_add_nothing(digits[..digits.size - 1], min(zeros, digits.size - 1))
  }
}
