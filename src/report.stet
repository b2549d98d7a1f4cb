// Puts a comparison into words.
import ./amounts
import ./comparison { Comparison }
import ./figures { Difference }
import ./layout { Kind }
import ./lines
import ./records { Record }

const heading = "|LINE|STORE|CODE|GROUP|FIELD|FILED|REBUILT|DIFFERENCE|PARENT|"

spec fn starts_like_end(line: [u8]) -> Bool { line is ['|', 'E', ..] }

// Returns the heading, a line for each difference and their count, without line endings.
pub fn lines_of(comparison: Comparison, extract: [Record]) -> List<List<u8>> {
  // The last line counts the differences, and a report that's cut off has no line like it.
  claim result.size >= 2
    and result[result.size - 1] == "|END|".bytes + decimal(result.size - 2) + ['|']
  claim every line in result[..result.size - 1] { not starts_like_end(line) }

  var numbered: List<(Int, List<u8>)> = [(0, copy heading.bytes)]
  for _, kind in comparison.layout.kinds {
    invariant numbered.size > 0 and every line in numbered { not starts_like_end(line.1) }

    comparison.each_difference(kind, extract, (parent, difference) => {
      numbered.push((parent.line_number, line_of(comparison.stores, kind, parent, difference)))
    })
  }

  // The sort is stable, so one parent's lines stay in the layout's order.
  numbered.sort_by_int(line => line.0)
  var texts = List<List<u8>>()
  for (_, text) in take numbered { texts.push(text) }

  texts.push(concat(["|END|{texts.size - 1}|"]))
  texts
}

fn line_of(stores: [List<u8>], kind: Kind, parent: Record, difference: Difference) -> List<u8> {
  claim not starts_like_end(result)

  (filed, change) = match difference.filed {
    :total(total) => {
      (amounts.format_total(total).into_bytes(), amounts.format_total(difference.rebuilt - total))
    }
    :not_amount(text) => (copy text, Text(""))
  }

  concat([
    "|{parent.line_number}|",
    if parent.store is some(position) { stores[position][..] } else { [] },
    "|{kind.code}|",
    named_values(kind, difference.figure.group),
    "|{kind.fields[difference.figure.field]}|",
    filed,
    "|{amounts.format_total(difference.rebuilt)}|{change}",
    parent.text,
  ])
}

fn named_values(kind: Kind, group: [u8]) -> List<u8> {
  summary = kind.summary else panic("only a summary has groups")
  values = group.split('|').list()
  var pairs = List<List<u8>>()
  for field, column in summary.columns {
    if column is not :sum(_) { pairs.push(concat([kind.fields[field], "=", values[field]])) }
  }

  pairs.join(" ")
}

// Returns a message for each summary that couldn't be compared, unless it was omitted.
pub fn of_uncompared(comparison: Comparison) -> List<Text> {
  comparison.layout.kinds.filter_map((code, kind) => {
    if comparison.layout.omitted.has(code) or not comparison.needs_unchosen_stores(kind) {
      return none
    }

    "{code} wasn't compared, since it covers the whole chain and some stores weren't chosen"
  })
}

// Returns a warning for each summary and store that would have lines in the report. The differences
// are only counted, since there may be more of them than the extract has lines.
pub fn of_differences(comparison: Comparison, extract: [Record]) -> List<Text> {
  var warnings = List<Text>()
  for code, kind in comparison.layout.kinds {
    var counts = Map<Size?, Int>()
    comparison.each_difference(kind, extract, (parent, _) => counts.increment(parent.store))
    for store in counts.keys().sorted_by(store => store else 0) {
      whose = if store is some(position) {
        " of store {lines.quoted(comparison.stores[position])}"
      } else {
        ""
      }

      sums = if counts[store] == 1 { "1 sum" } else { "{counts[store]} sums" }
      warnings.push("{code}{whose} differs from what was filed in {sums} (see --compare)")
    }
  }

  warnings
}
