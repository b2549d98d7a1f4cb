// Compares the rows of a summary that were filed under one parent with the rebuilt ones.
part figure_rules

import ./amounts { Total }
import ./layout { Column }
import ./lines

// One of a group's sums. The group has a value for each of the summary's fields, which is empty for
// a sum, and a pipe after each.
pub data Figure { group: List<u8>, field: Size }

// What some rows have for a figure: their total, or else their first text that isn't an amount.
pub type Value = total(Total) | not_amount(List<u8>)

pub data Difference { figure: Figure, filed: Value, rebuilt: Total }

// The rebuilt groups come first, and then the others as they were filed.
pub fn differences(columns: [Column], filed: [[u8]], rebuilt: [[u8]]) -> List<Difference> {
  // Each figure that changes is there once, and no other is. (An extract's sums are all amounts.)
  claim every figure: Figure {
    if first_misfit(columns, rebuilt, figure) is none {
      result.count(each => each.figure == figure)
        == Int(is_changed(columns, filed, rebuilt, figure))
    }
  }

  // Each has just what was filed, and what the extract says.
  claim every each in result {
    is_value_of(columns, filed, each.figure, each.filed)
      and is_value_of(columns, rebuilt, each.figure, :total(each.rebuilt))
  }

  // Nobody is sent to look for a difference of zero.
  claim every each in result { each.filed != :total(each.rebuilt) }

  if filed == rebuilt { return [] }  // This is usual, and saves reading the rows.
  filed_values = values_in(columns, filed)
  rebuilt_values = values_in(columns, rebuilt)
  var found = List<Difference>()
  for figure, value in rebuilt_values {
    invariant every other: Figure {
      is_done = rebuilt_values.has(other) and not _rest.has(other)
      found.count(each => each.figure == other)
        == Int(is_done and value_in(filed_values, other) != value_in(rebuilt_values, other))
    }

    :total(total) = value else panic("a rebuilt sum is an amount")
    filed_value = filed_values.get(figure) else :total(0)
    if filed_value != value {
      found.push(Difference { figure, filed: filed_value, rebuilt: total })
    }
  }

  for figure, value in filed_values {
    invariant every other: Figure {
      is_done = rebuilt_values.has(other) or not _rest.has(other)
      found.count(each => each.figure == other)
        == Int(is_done and value_in(filed_values, other) != value_in(rebuilt_values, other))
    }

    if not rebuilt_values.has(figure) and value != :total(0) {
      found.push(Difference { figure, filed: value, rebuilt: 0 })
    }
  }

  found
}

// The figures are in the order that their groups first appear, and then in that of their fields.
fn values_in(columns: [Column], rows: [[u8]]) -> Map<Figure, Value> {
  claim every figure: Figure { is_value_of(columns, rows, figure, value_in(result, figure)) }

  var values = Map<Figure, Value>()
  for at, row in rows {
    invariant every figure: Figure {
      is_value_of(columns, rows[..at], figure, value_in(values, figure))
    }

    group = group_in(columns, row)
    for field, column in columns {
      invariant every figure: Figure {
        done = if figure.field < field { rows[..at + 1] } else { rows[..at] }
        is_value_of(columns, done, figure, value_in(values, figure))
      }

      if column is :sum(_) {
        values.get_or_insert(Figure { group: copy group, field }, :total(0))
          .add(lines.field(row, field))
      }
    }
  }

  values
}

fn Value.add(edit self, text: [u8]) {
  :total(total) = self else return
  self = if amounts.parse(text) is some(amount) {
    :total(total + amount.units)
  } else {
    :not_amount(text)
  }
}

fn group_in(columns: [Column], row: [u8]) -> List<u8> {
  claim result == group_of(columns, row)

  var group = List<u8>()
  for field, column in columns {
    invariant group == range_list(0, field).flat_map(done => group_cell(columns, row, done) + ['|'])

    text = lines.field(row, field)
    match column {
      :group_by_number(_) if not text.is_empty() and amounts.parse(text) is some(number) => {
        group.extend(amounts.format(number))
      }
      :group_by_number(_) | :group_by_text(_) | :constant(_) => group.extend(text)
      :sum(_) => {}
    }

    group.push('|')
  }

  group
}
