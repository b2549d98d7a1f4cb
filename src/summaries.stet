// Works out the summaries afresh from the extract's own records.
part summary_rules, proofs/summaries

import ./amounts { Amount }
import ./layout { Column, FieldAt, Kind, Layout, Summary }
import ./lines { Code }
import ./omitting { Omitted }
import ./proofs/lists
import ./records { Record }
import ./statuses

// The records that are added up together: those under the record at this position, or else, for a
// summary in another block, those of a store or of the whole extract.
type Scope = under(Size) | store(Size) | extract

// Each key is a summary's line with its sums left empty.
type Groups = Map<List<u8>, Group>
type Group { first_line: Int, sums: List<Amount> }

// A summary has no parent for its rows, so the uncanceled sources of this chosen store, or else of
// the whole extract, don't reach it.
pub data MissingParent { summary: Code, store: Size? }

// `records` mustn't have any of the register's own summaries.
pub fn add_all(
  layout: Layout,
  omitted: Omitted,
  take records: List<Record>,
  edit missing_parents: List<MissingParent>,
) -> List<Record> {
  // It adds only summaries, and leaves the other records as they are.
  claim if succeeds {
    without_summaries(layout, result) == without_summaries(layout, old records)
  }

  // It adds no rows of an omitted summary.
  claim if succeeds {
    every record in result {
      not omitted.codes.has(record.code) or (old records).has(record)
    }
  }

  for _, kind in layout.kinds {
    if kind.summary is some(summary) and not omitted.codes.has(kind.code) {
      var totals = add_up(layout, kind, summary, records)
      records = with_rows(layout, kind, summary, edit totals, records)
      missing_parents.append(missing_parents_of(kind, totals))
      proof lists.narrower_filter(
        records,
        each => each.code != kind.code,
        each => not layout.rebuilds(each.code),
      )
    }
  }

  records
}

// `unplaced` has the totals that no parent took. The stores come in the order that they were
// chosen.
fn missing_parents_of(kind: Kind, unplaced: Map<Scope, Groups>) -> List<MissingParent> {
  claim result.size == unplaced.size
  claim every scope, _ in unplaced {
    any missing in result { missing.summary == kind.code and covers(missing, scope) }
  }

  var missing_parents = List<MissingParent>()
  for scope, _ in unplaced {
    store: Size? = match scope {
      :store(position) => position
      :extract => none
      :under(_) => panic("in a summary's own block, each source is under its parent")
    }

    missing_parents.push(MissingParent { summary: kind.code, store })
  }

  missing_parents.sorted_by(missing => missing.store else 0)
}

fn add_up(layout: Layout, kind: Kind, summary: Summary, records: [Record]) -> Map<Scope, Groups> {
  claim if succeeds {
    are_exact_totals(layout, kind, summary, records, records.size, result)
  }

  var totals = Map<Scope, Groups>()
  var path = List<Size>()  // The positions of the latest record and those that it's under.
  for at, record in records {
    invariant every depth, outer in path { outer == enclosing(layout, records, at - 1, depth) }
    invariant are_exact_totals(layout, kind, summary, records, at, totals)

    record_depth = layout.kinds[record.code].depth()
    if record_depth > path.size {
      panic("a record is only kept along with those that it's under")
    }

    path.truncate(record_depth)
    path.push(at)
    prove path == path_to(layout, records, at)
    if record.code != summary.source { continue }
    if path.any(outer => is_canceled(layout, records[outer])) {
      prove is_void(layout, records, at)
      continue
    }

    prove not is_void(layout, records, at)
    scope = shared_scope(layout, kind, summary, record) else :under(path[kind.depth() - 1])
    key = group_key(kind, summary, records, path)
    prove every group: GroupName {
      adds_to(layout, kind, summary, records, at, group)
        == (group.scope == scope and group.key == key)
    }

    add_to_group(edit totals, scope, key, kind, summary, record)
  }

  totals
}

fn add_to_group(
  edit totals: Map<Scope, Groups>,
  scope: Scope,
  key: [u8],
  kind: Kind,
  summary: Summary,
  record: Record,
) {
  claim every name: GroupName {
    if succeeds {
      has_group(totals, name)
        == (has_group(old totals, name) or name.scope == scope and name.key == key)
    }
  }

  claim every name: GroupName {
    every which: Size {
      if succeeds {
        sum_in(totals, name, which)
          == sum_in(old totals, name, which)
            + if name.scope == scope and name.key == key {
              addend(summary, record, which)
            } else {
              0
            }
      }
    }
  }

  addends = addends_in(summary, record)
  edit group = totals.get_or_insert(scope, Map())
    .get_or_insert_by(key, () => empty_group(summary, record.line_number))
  group.sums =
    amounts.added(group.sums, addends) else fail record.error("a sum in {kind.code} is too large")
}

fn addends_in(summary: Summary, record: Record) -> List<Amount> {
  claim if succeeds {
    result.size == summed_fields(summary.columns).size
      and every which, amount in result { amount.units == addend(summary, record, which) }
  }

  var addends = List<Amount>()
  for at, column in summary.columns {
    invariant addends.size == summed_fields(summary.columns[..at]).size
    invariant every which, field in summed_fields(summary.columns[..at]) {
      amounts.parse(lines.field_of(record.text, field)) == addends[which]
    }

    if column is :sum(field) { addends.push(amount_in(record, field)) }
  }

  addends
}

fn is_canceled(layout: Layout, record: Record) -> Bool {
  statuses.is_canceled(layout.kinds[record.code], record.text)
}

// Returns the scope that a source or a summary's parent falls in, if they're in different blocks.
fn shared_scope(layout: Layout, kind: Kind, summary: Summary, record: Record) -> Scope? {
  if summary.source.block() == kind.code.block() { return none }
  if not layout.is_per_store(kind) { return :extract }
  :store(record.store else panic("a store's summary is made from stores' records"))
}

fn group_key(kind: Kind, summary: Summary, records: [Record], path: [Size]) -> List<u8> {
  claim if succeeds { result == key_of(kind, summary.columns, records, path) }

  var key = lines.start(kind.code)
  for at, column in summary.columns {
    invariant key == key_of(kind, summary.columns[..at], records, path)

    match column {
      :group_by_text(place) => key.extend(records[path[place.depth]].field(place.field))
      :group_by_number(place) => {
        record = records[path[place.depth]]
        if not record.field(place.field).is_empty() {
          key.extend(amounts.format(amount_in(record, place.field)))
        }
      }
      :constant(text) => key.extend(text)
      :sum(_) => {}
    }

    key.push('|')
  }

  key
}

fn amount_in(record: Record, field: Size) -> Amount {
  text = record.field(field)
  amounts.parse(text)
    else fail record.error("{lines.quoted(text)} isn't an amount like 1234,56, or is out of range")
}

fn empty_group(summary: Summary, first_line: Int) -> Group {
  Group {
    first_line,
    sums: List.filled(summary.columns.count(column => column is :sum(_)), Amount(0)),
  }
}

// Puts each scope's rows under its parent, ahead of any kinds that the layout declares later. The
// scopes that have no parent are left in `totals`.
fn with_rows(
  layout: Layout,
  kind: Kind,
  summary: Summary,
  edit totals: Map<Scope, Groups>,
  take records: List<Record>,
) -> List<Record> {
  require every record in records { record.code != kind.code }

  // Nothing changes but this summary's rows.
  claim if succeeds {
    result.filter(record => record.code != kind.code) == old records
  }

  // Each parent has the rows of its own groups under it, and no others.
  claim if succeeds {
    outline_of(layout, kind, result)
      == outline_with_rows(layout, kind, summary, old totals, old records, (old records).size)
  }

  // No sums are dropped: they go under a parent, or else they're left to be warned of.
  claim every scope: Scope {
    if succeeds {
      totals.has(scope)
        == ((old totals).has(scope)
          and not has_parent(layout, kind, summary, old records, (old records).size, scope))
    }
  }

  var merged = List<Record>(), waiting = List<Record>(), summarized = Set<Scope>()
  for at, record in take records {
    invariant every row in waiting { row.code == kind.code }
    invariant merged.filter(each => each.code != kind.code) == (old records)[..at]
    invariant outline_of(layout, kind, merged) + waiting.map(row => row.text)
      == outline_with_rows(layout, kind, summary, old totals, old records, at)
    invariant every scope: Scope {
      is_taken = if scope is :under(parent) { parent < at } else { summarized.has(scope) }
      is_taken or identical(groups_in(totals, scope), groups_in(old totals, scope))
    }

    invariant every scope: Scope {
      totals.has(scope)
        == ((old totals).has(scope)
          and not has_parent(layout, kind, summary, old records, at, scope))
    }

    // A new parent always ends the last one's place, so no rows are overwritten below.
    is_parent = kind.ancestors.last() == record.code
    if not waiting.is_empty()
        and (is_parent or layout.comes_after(layout.kinds[record.code], kind)) {
      proof adding_rows(layout, kind, merged, waiting)
      merged.append(replace(edit waiting, []))
    }

    prove outline_of(layout, kind, merged) + waiting.map(row => row.text)
      == outline_with_rows(layout, kind, summary, old totals, old records, at)
    prove waiting.is_empty() or not is_in_outline(layout, kind, record)
    if is_parent {
      shared = shared_scope(layout, kind, summary, record)
      if shared is some(scope) and not summarized.add(scope) {
        fail record.error(
          "a second {record.code} would count the same {summary.source} records again"
        )
      }

      scope = shared else :under(at)
      prove scope_under(layout, kind, summary, record, at) == scope
      prove identical(groups_in(totals, scope), groups_in(old totals, scope))
      waiting = rows(kind, summary, take_groups(edit totals, scope), record)
    }

    proof adding_record(layout, kind, merged, record)
    merged.push(record)
  }

  proof adding_rows(layout, kind, merged, waiting)
  merged.append(waiting)
  merged
}

fn take_groups(edit totals: Map<Scope, Groups>, scope: Scope) -> Groups {
  claim identical(result.entry_list(), groups_in(old totals, scope))
  claim every other: Scope {
    other == scope or identical(groups_in(totals, other), groups_in(old totals, other))
  }

  claim every other: Scope {
    totals.has(other) == (other != scope and (old totals).has(other))
  }

  totals.swap_remove(scope) else Map()
}

fn rows(kind: Kind, summary: Summary, groups: Groups, parent: Record) -> List<Record> {
  claim if succeeds {
    every row in result { row.code == kind.code and row.store == parent.store }
  }

  claim if succeeds {
    result.map(row => row.text) == rows_of(kind, summary.columns, groups.entry_list())
  }

  // A plain total has its one row even if there's nothing to add up.
  if groups.is_empty() and summary.columns.all(column => column is :sum(_) | :constant(_)) {
    key = group_key(kind, summary, [], [])
    zeros = empty_group(summary, parent.line_number).sums
    proof missing_sums_are_zero(kind, summary.columns, key, zeros)
    return [
      Record(kind.code, with_sums(kind, summary, key, zeros), parent.line_number, parent.store),
    ]
  }

  groups.map((key, group) => {
    Record(kind.code, with_sums(kind, summary, key, group.sums), group.first_line, parent.store)
  })
}

fn with_sums(kind: Kind, summary: Summary, key: [u8], sums: [Amount]) -> List<u8> {
  claim lines.has_code(result, kind.code)
  claim result == row_of(kind, summary.columns, key, sums)

  var text = lines.start(kind.code), next_sum = 0
  for field, column in summary.columns {
    invariant next_sum == summed_fields(summary.columns[..field]).size
    invariant text
      == ['|']
        + kind.code.value[..]
        + ['|']
        + range_list(0, field).flat_map(done => row_cell(summary.columns, key, sums, done) + ['|'])

    if column is :sum(_) {
      text.extend(amounts.format(sums[next_sum]))
      next_sum += 1
    } else {
      text.extend(lines.field(key, field))
    }

    text.push('|')
  }

  text
}
