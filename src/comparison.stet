// Finds where the register's own summaries differ from an extract's.
import ./figures { Difference }
import ./layout { Kind, Layout }
import ./lines { Code }
import ./omitting { Omitted }
import ./records { Record }

// All that it takes to compare an extract, apart from its own records.
pub data Comparison {
  layout: Layout,
  omitted: Omitted,
  stores: List<List<u8>>,  // The chosen ones' names.
  has_every_store: Bool,
  filed: Map<Code, List<Record>>,  // Each summary's rows, in the register's order.
}

// A summary that was filed for the whole chain can't be compared with only some stores' sums.
pub fn Comparison.needs_unchosen_stores(self, kind: Kind) -> Bool {
  claim result
    == (not @has_every_store
      and kind.summary is some(rule)
      and not @layout.is_per_store_by_rule(kind)
      and @layout.kinds.get(rule.source) is some(source)
      and @layout.is_per_store_by_rule(source))

  summary = kind.summary else return false
  not @has_every_store
    and not @layout.is_per_store(kind)
    and @layout.is_per_store(@layout.kinds[summary.source])
}

// Passes on each difference in this kind's rows, along with their parent, in the extract's order.
// It reads the extract's own rows, so that it can't report a figure that the extract doesn't have.
pub fn Comparison.each_difference(
  self,
  kind: Kind,
  extract: [Record],
  handle: fn(Record, Difference),
) {
  summary = kind.summary else return
  if @omitted.codes.has(kind.code) or @needs_unchosen_stores(kind) { return }
  parent_code = kind.ancestors.last() else panic("a summary is under a record or an opener")
  var filed: [Record] = if @filed.get(kind.code) is some(rows) { rows[..] } else { [] }
  for at, parent in extract {
    if parent.code != parent_code { continue }

    // On both sides, this parent's rows are those before the next parent.
    later = extract[at + 1..]
    next = later.find_where(record => record.code == parent_code)
    rebuilt = later[..next else later.size]
    own = rows_before(filed, next.map(position => later[position].line_number))
    filed = filed[own.size..]
    found = figures.differences(summary.columns, texts_of(kind, own), texts_of(kind, rebuilt))
    for difference in found { handle(parent, difference) }
  }
}

fn rows_before(rows: [Record], line_number: Int?) -> [Record] {
  end = line_number else return rows
  rows[..rows.find_where(row => row.line_number > end) else rows.size]
}

fn texts_of(kind: Kind, records: [Record]) -> List<[u8]> {
  records.filter_map(record => if record.code == kind.code { record.text[..] } else { none })
}
