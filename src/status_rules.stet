// Which statuses have to cancel a record. Only claims use this.
part of statuses

spec fn is_number(text: [u8]) -> Bool {
  not text.is_empty() and every byte in text { byte is '0'..='9' }
}

// A field's padding is ignored, numbers of any size match by value, and a blank matches nothing.
spec fn has_status(field: [u8], value: [u8]) -> Bool {
  status = field.trim_chars(lines.padding)
  if is_number(status) and is_number(value) {
    value_of_digits(status, 10) == value_of_digits(value, 10)
  } else {
    not status.is_empty() and status == value
  }
}

// Whether the record's status is one of those that cancel it.
pub spec fn is_canceled_by_rule(kind: Kind, line: [u8]) -> Bool {
  kind.cancellation is some(rule)
    and any value in rule.values { has_status(lines.field_of(line, rule.field), value) }
}
