// Which definitions an extract has to have. Only claims use this.
part of definitions

pub spec fn plain_records(layout: Layout, records: [Record]) -> [Record] {
  records.filter(record => layout.is_plain(record.code))
}

spec fn defined_name(layout: Layout, record: Record) -> Name? {
  kind = try layout.kinds.get(record.code)
  Name {
    code: record.code,
    store: record.store,
    key: lines.field_of(record.text, try kind.key_field),
  }
}

spec fn referred_name(layout: Layout, record: Record, reference: Reference) -> Name? {
  key = lines.field_of(record.text, reference.field)
  if key.is_empty() { return none }
  is_own = layout.is_per_store_by_rule(try layout.kinds.get(reference.target))
  Name { code: reference.target, store: if is_own { record.store } else { none }, key }
}

spec fn refers_to(layout: Layout, record: Record, name: Name) -> Bool {
  layout.kinds.get(record.code) is some(kind)
    and any reference in kind.references { referred_name(layout, record, reference) == name }
}

spec fn times_defined(layout: Layout, records: [Record], name: Name) -> Int {
  records.count(record => defined_name(layout, record) == name)
}

// What the latest definition at or before this position defines.
spec fn latest_name(layout: Layout, records: [Record], at: Int) -> Name? {
  if not (0 <= at < records.size) { return none }
  defined_name(layout, records[at]) else latest_name(layout, records, at - 1)
}

// The definition that a record is, or is under. It's none for an ordinary record.
spec fn definition_of(layout: Layout, records: [Record], at: Int) -> Name? {
  record = try records.get(at)
  if layout.is_in_definition_by_rule(try layout.kinds.get(record.code)) {
    latest_name(layout, records, at)
  } else {
    none
  }
}

// Whether a record is an ordinary one, or part of one of these definitions.
spec fn is_kept(layout: Layout, records: [Record], at: Int, names: [Name]) -> Bool {
  if definition_of(layout, records, at) is some(name) { names.has(name) } else { true }
}

// Those of the first `size` records that are kept, in order.
spec fn kept_of(layout: Layout, records: [Record], size: Int, names: [Name]) -> [Record] {
  if not (0 < size <= records.size) { return [] }
  earlier = kept_of(layout, records, size - 1, names)
  if is_kept(layout, records, size - 1, names) { earlier + [records[size - 1]] } else { earlier }
}

// Whether an ordinary record, or part of one of these definitions, refers to a name.
spec fn is_used(layout: Layout, records: [Record], names: [Name], name: Name) -> Bool {
  any at, record in records {
    is_kept(layout, records, at, names) and refers_to(layout, record, name)
  }
}

// The names include all that's used. And each is used by an ordinary record or by an earlier one's
// definition, so none is there for nothing, or just for an unused cycle.
spec fn are_just_the_needed(layout: Layout, records: [Record], names: [Name]) -> Bool {
  (every name: Name { not is_used(layout, records, names, name) or names.has(name) })
    and every at, name in names { is_used(layout, records, names[..at], name) }
}
