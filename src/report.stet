// Writes the report that --compare asks for.
import ./amounts
import ./comparison { Comparison }
import ./figures { Difference }
import ./layout { Kind }
import ./records { Record }

const heading = "|LINE|STORE|CODE|GROUP|FIELD|FILED|REBUILT|DIFFERENCE|PARENT|"

spec fn starts_like_end(line: [u8]) -> Bool { line is ['|', 'E', ..] }

pub data Report {
  lines: List<List<u8>>,  // The heading, one for each difference, and END, without line endings.
  differences: Size,
}

pub fn Report.of(comparison: Comparison, extract: [Record]) -> Report {
  // The last line counts the differences, and a report that's cut off has no line like it.
  claim result.lines.size == result.differences + 2
    and result.lines[result.differences + 1] == "|END|".bytes + decimal(result.differences) + ['|']
  claim every line in result.lines[..result.lines.size - 1] { not starts_like_end(line) }

  var numbered = List<(Int, List<u8>)>()  // Each difference's line, after its parent's number.
  for _, kind in comparison.layout.kinds {
    invariant every line in numbered { not starts_like_end(line.1) }

    comparison.each_difference(kind, extract, (parent, difference) => {
      numbered.push((parent.line_number, line_of(comparison.stores, kind, parent, difference)))
    })
  }

  // The sort is stable, so one parent's lines stay in the layout's order.
  numbered.sort_by_int(line => line.0)
  differences = numbered.size
  var lines: List<List<u8>> = [copy heading.bytes]
  for (_, text) in take numbered { lines.push(text) }

  lines.push(concat(["|END|{differences}|"]))
  Report { lines, differences }
}

fn line_of(stores: [List<u8>], kind: Kind, parent: Record, difference: Difference) -> List<u8> {
  claim not starts_like_end(result)

  (filed, change) = match difference.filed {
    :total(total) => {
      (amounts.format_total(total).into_bytes(), amounts.format_total(difference.rebuilt - total))
    }
    :not_amount(text) => (copy text, Text(""))
  }

  concat([
    "|{parent.line_number}|",
    if parent.store is some(position) { stores[position][..] } else { [] },
    "|{kind.code}|",
    named_values(kind, difference.figure.group),
    "|{kind.fields[difference.figure.field]}|",
    filed,
    "|{amounts.format_total(difference.rebuilt)}|{change}",
    parent.text,
  ])
}

fn named_values(kind: Kind, group: [u8]) -> List<u8> {
  summary = kind.summary else panic("only a summary has groups")
  values = group.split('|').list()
  var pairs = List<List<u8>>()
  for field, column in summary.columns {
    if column is not :sum(_) { pairs.push(concat([kind.fields[field], "=", values[field]])) }
  }

  pairs.join(" ")
}
