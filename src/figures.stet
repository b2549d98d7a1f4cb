// Compares the rows of a summary that were filed under one parent with the rebuilt ones.
import ./amounts { Total }
import ./layout { Column }
import ./lines

// One of a group's sums. The group has a value for each of the summary's fields, which is empty for
// a sum, and a pipe after each.
pub data Figure { group: List<u8>, field: Size }

// What some rows have for a figure: their total, or else their first text that isn't an amount.
pub type Value = total(Total) | not_amount(List<u8>)

pub data Difference { figure: Figure, filed: Value, rebuilt: Total }

// The rebuilt groups come first, and then the others as they were filed.
pub fn differences(columns: [Column], filed: [[u8]], rebuilt: [[u8]]) -> List<Difference> {
  if filed == rebuilt { return [] }  // This is usual, and saves reading the rows.
  filed_values = values_in(columns, filed)
  rebuilt_values = values_in(columns, rebuilt)
  var found = List<Difference>()
  for figure, value in rebuilt_values {
    :total(total) = value else panic("a rebuilt sum is an amount")
    filed_value = filed_values.get(figure) else :total(0)
    if filed_value != value {
      found.push(Difference { figure, filed: filed_value, rebuilt: total })
    }
  }

  for figure, value in filed_values {
    if not rebuilt_values.has(figure) and value != :total(0) {
      found.push(Difference { figure, filed: value, rebuilt: 0 })
    }
  }

  found
}

// The figures are in the order that their groups first appear, and then in that of their fields.
fn values_in(columns: [Column], rows: [[u8]]) -> Map<Figure, Value> {
  var values = Map<Figure, Value>()
  for row in rows {
    group = group_in(columns, row)
    for field, column in columns {
      if column is :sum(_) {
        values.get_or_insert(Figure { group: copy group, field }, :total(0))
          .add(lines.field(row, field))
      }
    }
  }

  values
}

fn Value.add(edit self, text: [u8]) {
  :total(total) = self else return
  self = if amounts.parse(text) is some(amount) {
    :total(total + amount.units)
  } else {
    :not_amount(text)
  }
}

fn group_in(columns: [Column], row: [u8]) -> List<u8> {
  var group = List<u8>()
  for field, column in columns {
    text = lines.field(row, field)
    match column {
      :group_by_number(_) if not text.is_empty() and amounts.parse(text) is some(number) => {
        group.extend(amounts.format(number))
      }
      :group_by_number(_) | :group_by_text(_) | :constant(_) => group.extend(text)
      :sum(_) => {}
    }

    group.push('|')
  }

  group
}
