// Which records an extract has to have, and which of them are warned of. Only claims use this.
part of extraction

// A record's text, and the name of the store that it belongs to.
spec data Selected { text: List<u8>, store: List<u8>? }

spec fn has_omitted_code(omitted: Omitted, line: [u8]) -> Bool {
  line is ['|', a, b, c, d, '|', ..] and omitted.codes.has(Code([a, b, c, d]))
}

// The records of the wanted stores, and the whole chain's that aren't omitted. They're the
// register's rows of this summary, or else all that aren't any summary's.
spec fn selected(
  omitted: Omitted,
  entries: [Entry],
  wanted: Set<List<u8>>?,
  summary: Code?,
) -> [Selected] {
  last = entries.last() else return []
  earlier = selected(omitted, entries[..entries.size - 1], wanted, summary)
  store = selection.store_at(entries, last.depth())
  if last.kind.summary.map(_ => last.kind.code) != summary { return earlier }
  if store is some(name) and wanted is some(names) and not names.has(name) { return earlier }
  if store is none and has_omitted_code(omitted, last.text) { return earlier }
  earlier + [Selected { text: last.text, store }]
}

spec fn are_numbered(records: [Record], chosen: Set<List<u8>>) -> Bool {
  every record in records {
    if record.store is some(position) { position < chosen.size }
  }
}

spec fn rows_in(filed: Map<Code, List<Record>>, summary: Code) -> [Record] {
  if filed.get(summary) is some(rows) { rows } else { [] }
}

spec fn as_selected(record: Record, chosen: Set<List<u8>>) -> Selected {
  store = if record.store is some(position) { chosen.keys().get(position) } else { none }
  Selected { text: record.text, store }
}

// Whether a record is a chosen store's, a definition's, a rebuilt summary or part of the frame.
spec fn is_accounted_for(layout: Layout, record: Record) -> Bool {
  record.store is not none
    or record.code.is_header_or_opener_by_rule()
    or layout.kinds.get(record.code) is some(kind)
      and (kind.summary is not none or layout.is_in_definition_by_rule(kind))
}
