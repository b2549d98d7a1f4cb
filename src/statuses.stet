// Decides whether a record's status is one of those that cancel it.
part status_rules

import ./layout { Kind }
import ./lines
import ./proofs/numbers

pub fn is_canceled(kind: Kind, line: [u8]) -> Bool {
  claim result == is_canceled_by_rule(kind, line)

  cancellation = kind.cancellation else return false
  status = lines.field(line, cancellation.field).trim_chars(lines.padding)
  not status.is_empty() and cancellation.values.any(value => is_same_status(status, value))
}

// Numbers are compared by their digits, since they may be too long for an Int.
fn is_same_status(status: [u8], value: [u8]) -> Bool {
  claim result
    == if is_number(status) and is_number(value) {
      value_of_digits(status, 10) == value_of_digits(value, 10)
    } else {
      status == value
    }

  if not lines.is_digits(status) or not lines.is_digits(value) { return status == value }
  proof numbers.same_value_is_same_digits(status, value)
  status.trim_start_chars("0") == value.trim_start_chars("0")
}
