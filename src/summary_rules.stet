// What the summaries have to be. Only claims use this.
part of summaries

pub spec fn without_summaries(layout: Layout, records: [Record]) -> [Record] {
  records.filter(record => not layout.rebuilds(record.code))
}

spec fn depth_of(layout: Layout, record: Record) -> Int {
  if layout.kinds.get(record.code) is some(kind) { kind.ancestors.size } else { 0 }
}

// The position of the record at this depth that the one at `at` is under, or else is itself.
spec fn enclosing(layout: Layout, records: [Record], at: Int, depth: Int) -> Int {
  if not (0 < at < records.size) or depth_of(layout, records[at]) == depth { return at }
  enclosing(layout, records, at - 1, depth)
}

// The positions of a record and all those that it's under, from the outermost.
spec fn path_to(layout: Layout, records: [Record], at: Int) -> [Int] {
  record = records.get(at) else return []
  range_list(0, depth_of(layout, record) + 1).map(depth => enclosing(layout, records, at, depth))
}

spec fn is_marked_canceled(layout: Layout, records: [Record], at: Int) -> Bool {
  record = records.get(at) else return false
  layout.kinds.get(record.code) is some(kind) and statuses.is_canceled_by_rule(kind, record.text)
}

// Whether a record is canceled, or is at any depth under one that is.
spec fn is_void(layout: Layout, records: [Record], at: Int) -> Bool {
  any outer in path_to(layout, records, at) { is_marked_canceled(layout, records, outer) }
}

spec fn scope_of(layout: Layout, kind: Kind, source: Record, path: [Int]) -> Scope? {
  if source.code.value[0] == kind.code.value[0] {
    return :under(try Size.of(try path.get(kind.ancestors.size - 1)))
  }

  if layout.is_per_store_by_rule(kind) { :store(try source.store) } else { :extract }
}

spec fn field_at(records: [Record], path: [Int], place: FieldAt) -> [u8] {
  outer = path.get(place.depth) else return []
  record = records.get(outer) else return []
  lines.field_of(record.text, place.field)
}

// What a source puts in one column of its group's key.
spec fn cell(records: [Record], path: [Int], column: Column) -> [u8] {
  match column {
    :group_by_text(place) => field_at(records, path, place)
    :group_by_number(place) => {
      text = field_at(records, path, place)
      if not text.is_empty() and amounts.parse(text) is some(amount) {
        amounts.format(amount).bytes
      } else {
        []
      }
    }
    :constant(text) => text.bytes
    :sum(_) => []
  }
}

spec fn key_of(kind: Kind, columns: [Column], records: [Record], path: [Int]) -> [u8] {
  ['|']
    + kind.code.value[..]
    + ['|']
    + columns.flat_map(column => cell(records, path, column) + ['|'])
}

data GroupName { scope: Scope, key: List<u8> }

// Whether the record at `at` has to be added to this group of this scope.
spec fn adds_to(
  layout: Layout,
  kind: Kind,
  summary: Summary,
  records: [Record],
  at: Int,
  group: GroupName,
) -> Bool {
  record = records.get(at) else return false
  path = path_to(layout, records, at)
  record.code == summary.source
    and not is_void(layout, records, at)
    and scope_of(layout, kind, record, path) == group.scope
    and key_of(kind, summary.columns, records, path) == group.key
}

spec fn summed_fields(columns: [Column]) -> [Size] {
  columns.filter_map(column => if column is :sum(field) { field } else { none })
}

// What a record has for one of a summary's sums, in millionths.
spec fn addend(summary: Summary, record: Record, which: Int) -> Int {
  field = summed_fields(summary.columns).get(which) else return 0
  if amounts.parse(lines.field_of(record.text, field)) is some(amount) { amount.units } else { 0 }
}

spec fn has_group(totals: Map<Scope, Groups>, group: GroupName) -> Bool {
  totals.get(group.scope) is some(groups) and groups.has(group.key)
}

// One of a group's sums, in millionths.
spec fn sum_in(totals: Map<Scope, Groups>, group: GroupName, which: Int) -> Int {
  groups = totals.get(group.scope) else return 0
  found = groups.get(group.key) else return 0
  if found.sums.get(which) is some(sum) { sum.units } else { 0 }
}

// There's a group just if one of the first `size` records adds to it, and its sums are exact.
spec fn are_exact_totals(
  layout: Layout,
  kind: Kind,
  summary: Summary,
  records: [Record],
  size: Int,
  totals: Map<Scope, Groups>,
) -> Bool {
  0 <= size <= records.size and every group: GroupName {
    has_group(totals, group)
        == (any at in 0..size { adds_to(layout, kind, summary, records, at, group) })
      and every which: Size {
        sum_in(totals, group, which) == range_list(0, size).sum(at => {
          is_added = adds_to(layout, kind, summary, records, at, group)
          if is_added { addend(summary, records[at], which) } else { 0 }
        })
      }
  }
}

// Whatever follows a canceled record adds to no sum, until the register is back at that level.
pub proof fn canceled_records_add_nothing(
  layout: Layout,
  kind: Kind,
  summary: Summary,
  records: [Record],
  canceled: Size,
  at: Size,
) {
  require canceled <= at < records.size, is_marked_canceled(layout, records, canceled)
  require every inner in records[canceled + 1..at + 1] {
    depth_of(layout, inner) > depth_of(layout, records[canceled])
  }

  claim every group: GroupName { not adds_to(layout, kind, summary, records, at, group) }

  spec depth = depth_of(layout, records[canceled])
  prove every inner in canceled..=at { enclosing(layout, records, inner, depth) == canceled }
  prove path_to(layout, records, at)[depth] == canceled
}

// A group's row is its key, with its sums filled in.
spec fn row_of(kind: Kind, columns: [Column], key: [u8], sums: [Amount]) -> [u8] {
  ['|']
    + kind.code.value[..]
    + ['|']
    + range_list(0, columns.size).flat_map(field => row_cell(columns, key, sums, field) + ['|'])
}

spec fn row_cell(columns: [Column], key: [u8], sums: [Amount], field: Int) -> [u8] {
  if columns.get(field) is not some(:sum(_)) { return lines.field_of(key, field) }
  sum = sums.get(summed_fields(columns[..field]).size) else Amount(0)
  amounts.format(sum).bytes
}

// There's a row for each group. A summary that groups by nothing has one even if it's all zeros.
spec fn rows_of(kind: Kind, columns: [Column], groups: [MapEntry<List<u8>, Group>]) -> [List<u8>] {
  if groups.is_empty() and every column in columns { column is :sum(_) | :constant(_) } {
    return [row_of(kind, columns, key_of(kind, columns, [], []), [])]
  }

  groups.map(group => row_of(kind, columns, group.key, group.value.sums))
}

spec fn groups_in(totals: Map<Scope, Groups>, scope: Scope?) -> [MapEntry<List<u8>, Group>] {
  if scope is some(known) and totals.get(known) is some(groups) { groups.entry_list() } else { [] }
}

// The scope whose groups go under the parent at this position.
spec fn scope_under(
  layout: Layout,
  kind: Kind,
  summary: Summary,
  parent: Record,
  at: Int,
) -> Scope? {
  if summary.source.value[0] == kind.code.value[0] { return :under(try Size.of(at)) }
  if layout.is_per_store_by_rule(kind) { :store(try parent.store) } else { :extract }
}

// Whether one of the first `size` records is the parent of this scope's rows.
spec fn has_parent(
  layout: Layout,
  kind: Kind,
  summary: Summary,
  records: [Record],
  size: Int,
  scope: Scope,
) -> Bool {
  any at, record in records {
    at < size
      and kind.ancestors.last() == record.code
      and scope_under(layout, kind, summary, record, at) == scope
  }
}

spec fn covers(missing: MissingParent, scope: Scope) -> Bool {
  if missing.store is some(position) { scope == :store(position) } else { scope is :extract }
}

// An outline has just a summary's rows, their parents, and any record that ends a parent.
spec fn is_in_outline(layout: Layout, kind: Kind, record: Record) -> Bool {
  record.code == kind.code
    or kind.ancestors.last() == record.code
    or depth_of(layout, record) < kind.ancestors.size
}

spec fn outline_of(layout: Layout, kind: Kind, records: [Record]) -> [List<u8>] {
  records.filter(record => is_in_outline(layout, kind, record)).map(record => record.text)
}

// The outline of the first `size` records, with each parent followed by its own rows.
spec fn outline_with_rows(
  layout: Layout,
  kind: Kind,
  summary: Summary,
  totals: Map<Scope, Groups>,
  records: [Record],
  size: Int,
) -> [List<u8>] {
  if not (0 < size <= records.size) { return [] }
  last = records[size - 1]
  earlier = outline_with_rows(layout, kind, summary, totals, records, size - 1)
  if not is_in_outline(layout, kind, last) { return earlier }
  if kind.ancestors.last() != last.code { return earlier + [last.text] }
  groups = groups_in(totals, scope_under(layout, kind, summary, last, size - 1))
  earlier + [last.text] + rows_of(kind, summary.columns, groups)
}
