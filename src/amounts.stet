// Exact amounts as a register writes them, such as 1234,50, and running totals of them.
import ./lines { is_digits }

// Money has two places, but quantities and unit prices have up to six.
pub type Amount = Decimal(6)

// A total or a difference of amounts, in millionths. It holds more of them than memory could.
pub type Total = i128

// An empty field is zero. A point is refused, since it might separate either cents or thousands.
pub fn parse(field: [u8]) -> Amount? {
  if field.is_empty() { return 0 }
  (whole, fraction) = (field.strip_prefix("-") else field).cut(',')
  if not is_digits(whole) or fraction is some(digits) and not is_digits(digits) { return none }
  Amount.read(field.replace(",", ".").utf8_lossy())
}

// Writes two places, or as many more as the amount needs.
pub fn format(amount: Amount) -> Text { without_spare_zeros(amount.text().replace(".", ",")) }

pub fn format_total(total: Total) -> Text {
  digits = total.abs().text().pad_start(Amount.places + 1, '0')
  comma = digits.size - Amount.places
  without_spare_zeros("{if total < 0 { "-" } else { "" }}{digits[..comma]},{digits[comma..]}")
}

fn without_spare_zeros(take text: Text) -> Text {
  for _ in 2..Amount.places {
    if text.ends_with("0") { text.truncate(text.size - 1) }
  }

  text
}

// Adds each amount to the sum in the same position. Returns none if a sum would be too large.
pub fn added(sums: [Amount], amounts: [Amount]) -> List<Amount>? {
  require sums.size == amounts.size
  claim if result is some(totals) {
    totals.size == sums.size
      and every at in 0..sums.size { totals[at].units == sums[at].units + amounts[at].units }
  }

  claim if result is none {
    any at in 0..sums.size {
      not (Int.min_value() <= sums[at].units + amounts[at].units <= Int.max_value())
    }
  }

  var totals = List<Amount>()
  for at, sum in sums { totals.push(try sum.checked_add(amounts[at])) }
  totals
}
