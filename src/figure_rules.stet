// Which figures have to be reported. Only claims use this.
part of figures

// A proof's text may be longer than any that the code can be given.
spec fn as_amount(text: [u8]) -> amounts.Amount? {
  if text.size <= Size.max_items() { amounts.parse(text) } else { none }
}

// What a row has in one column of its group. A number that can be read is written in just one way.
spec fn group_cell(columns: [Column], row: [u8], field: Int) -> [u8] {
  text = lines.field_of(row, field)
  match columns.get(field) {
    some(:sum(_)) => []
    some(:group_by_number(_)) if not text.is_empty() and as_amount(text) is some(number) => {
      amounts.format(number).bytes
    }
    else => text
  }
}

spec fn group_of(columns: [Column], row: [u8]) -> [u8] {
  range_list(0, columns.size).flat_map(field => group_cell(columns, row, field) + ['|'])
}

spec fn has_figure(columns: [Column], row: [u8], figure: Figure) -> Bool {
  columns.get(figure.field) is some(:sum(_)) and group_of(columns, row) == figure.group
}

spec fn addend(columns: [Column], row: [u8], figure: Figure) -> Int {
  amount = as_amount(lines.field_of(row, figure.field)) else return 0
  if has_figure(columns, row, figure) { amount.units } else { 0 }
}

// The exact total of the amounts that these rows have for a figure, which is 0 if they have none.
spec fn total_of(columns: [Column], rows: [[u8]], figure: Figure) -> Int {
  rows.sum(row => addend(columns, row, figure))
}

// The first text that these rows have for a figure and that isn't an amount.
spec fn first_misfit(columns: [Column], rows: [[u8]], figure: Figure) -> [u8]? {
  last = try rows.last()
  if first_misfit(columns, rows[..rows.size - 1], figure) is some(earlier) { return earlier }
  text = lines.field_of(last, figure.field)
  if has_figure(columns, last, figure) and as_amount(text) is none { text } else { none }
}

spec fn is_value_of(columns: [Column], rows: [[u8]], figure: Figure, value: Value) -> Bool {
  match value {
    :total(total) => {
      first_misfit(columns, rows, figure) is none and total == total_of(columns, rows, figure)
    }
    :not_amount(text) => first_misfit(columns, rows, figure) == text
  }
}

spec fn value_in(values: Map<Figure, Value>, figure: Figure) -> Value {
  values.get(figure) else :total(0)
}

spec fn is_changed(columns: [Column], filed: [[u8]], rebuilt: [[u8]], figure: Figure) -> Bool {
  first_misfit(columns, filed, figure) is not none
    or total_of(columns, filed, figure) != total_of(columns, rebuilt, figure)
}
