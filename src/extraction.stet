// Turns a register's lines into the extract's records.
part extraction_rules

import ./checker { BadRegister, Checker }
import ./comparison { Comparison }
import ./definitions
import ./layout { Layout }
import ./lines { Code }
import ./omitting { CantOmit, Omitted }
import ./proofs/lists
import ./records { Record }
import ./selection { Entry, Selection }
import ./summaries { MissingParent }

pub type Extraction {
  layout: Layout,
  omitted: Omitted,
  checker: Checker,
  selection: Selection,
  records: List<Record> = [],
  filed: Map<Code, List<Record>> = Map(),  // The register's own rows of each summary.
}
  // It holds every record of the chosen stores, unchanged and in order, and none of another store.
  claim @records.map(record => as_selected(record, @selection.chosen))
    == selected(@omitted, @selection.seen, @selection.wanted(), none)
  // The same goes for the rows that were filed.
  claim every summary: Code {
    rows_in(@filed, summary).map(record => as_selected(record, @selection.chosen))
      == selected(@omitted, @selection.seen, @selection.wanted(), summary)
  }
  // Of what's omitted, it holds only the chosen stores' records, for which it will refuse.
  claim every record in @records {
    record.store is not none or not @omitted.codes.has(record.code)
  }
  claim are_numbered(@records, @selection.chosen)
  claim every summary: Code { are_numbered(rows_in(@filed, summary), @selection.chosen) }

// With no list of stores, it chooses them all.
pub fn Extraction.new(
  take layout: Layout,
  take omitted: Omitted,
  stores: [List<u8>]?,
  ignores_counts: Bool,
) -> Extraction {
  claim every name: List<u8> {
    result.selection.chosen.has(name) == (stores else []).has(name)
  }

  claim result.selection.chooses_all == (stores is none)
  claim result.selection.seen.is_empty()
  claim identical(result.layout, old layout) and identical(result.omitted, old omitted)

  Extraction { layout, omitted, checker: Checker(ignores_counts), selection: Selection(stores) }
}

// Other stores' records and omitted ones are dropped here, so memory grows with the extract and not
// the register.
pub fn Extraction.add(edit self, line: [u8]) {
  claim identical(@layout, old @layout) and identical(@omitted, old @omitted)
  claim identical(@selection.wanted(), (old @selection).wanted())

  // The selection sees each of the register's records once, as the kind that its code names.
  spec earlier = old @selection.seen
  claim if succeeds {
    if @selection.seen == earlier {
      if (old @checker).has_ended() {
        not lines.holds_record(line)
      } else {
        checker.is_closer_or_census(line)
      }
    } else {
      any code, kind in @layout.kinds {
        lines.has_code(line, code) and @selection.seen == earlier + [Entry { kind, text: line }]
      }
    }
  }

  code = @checker.check(@layout, line) else return
  line_number = @checker.line_number
  kind = @layout.kinds[code]
  store: Size? = match @selection.owner_of(kind, line, line_number) {
    :chain => none
    :chosen_store(position) => position
    :other_store => return
  }

  if store is none and @omitted.codes.has(code) { return }

  record = Record(code, line, line_number, store)
  if kind.summary is none {
    @records.push(record)
  } else {
    @filed.get_or_insert(kind.code, []).push(record)  // It's rebuilt at the end, and then compared.
  }
}

// The extract's records, and the facts that warnings.stet and report.stet put into words.
pub data Extracted {
  records: List<Record>,
  miscounts: List<BadRegister>,
  of_no_store: List<Code>,  // The codes that may show the figures of stores that weren't chosen.
  missing_parents: List<MissingParent>,
  comparison: Comparison,
}

pub fn Extraction.finish(take self) -> Extracted {
  // Apart from summaries and definitions, the extract has just the records that were selected.
  spec given = old @records
  spec layout = old @layout
  claim if succeeds {
    definitions.plain_records(layout, result.records) == definitions.plain_records(layout, given)
  }

  claim if succeeds {
    every record in result.records { layout.rebuilds(record.code) or given.has(record) }
  }

  // No record has an omitted code, not even a rebuilt one.
  claim if succeeds {
    every record in result.records { not (old @omitted).codes.has(record.code) }
  }

  // If a store was left out, just the records that nothing accounts for have their codes noted.
  claim every code: Code {
    if succeeds {
      result.of_no_store.has(code)
        == (not (old @selection).has_every_store and any record in result.records {
          record.code == code and not is_accounted_for(layout, record)
        })
    }
  }

  // The comparison gets just the rows that were filed, and knows whether any store was left out.
  claim if succeeds {
    identical(result.comparison.filed, old @filed)
      and result.comparison.has_every_store == (old @selection).has_every_store
  }

  // Nothing is extracted unless the checker reached the register's end.
  claim if succeeds { (old @checker).has_ended() }

  @checker.finish()
  @selection.finish()
  @check_stores_are_whole()

  // Summaries come first, since they may need definitions too.
  var missing_parents = List<MissingParent>()
  summarized = summaries.add_all(@layout, @omitted, take @records, edit missing_parents)
  proof lists.narrower_filter(
    summarized,
    each => not layout.rebuilds(each.code),
    each => layout.is_plain(each.code),
  )
  proof lists.narrower_filter(
    given,
    each => not layout.rebuilds(each.code),
    each => layout.is_plain(each.code),
  )
  records = definitions.keep_needed(@layout, @omitted, summarized)
  of_no_store = if @selection.has_every_store { [] } else { codes_of_no_store(@layout, records) }
  Extracted {
    records,
    miscounts: @checker.miscounts,
    of_no_store,
    missing_parents,
    comparison: Comparison {
      layout: @layout,
      omitted: @omitted,
      stores: @selection.chosen.keys(),
      has_every_store: @selection.has_every_store,
      filed: take @filed,
    },
  }
}

// A store's record may be under one of the chain's, and can be neither dropped nor kept without it.
fn Extraction.check_stores_are_whole(self) {
  claim succeeds == every record in @records { not @omitted.codes.has(record.code) }

  for record in @records {
    position = record.store else continue
    named = @omitted.codes.get(record.code) else continue
    whose = lines.quoted(@selection.chosen.key_at(position))
    fail CantOmit {
      name: named.value,
      reason: "the {record.code} of store {whose} on line {record.line_number} is under it",
    }
  }
}

// Returns the codes that were copied just because they belong to no store, in the layout's order.
fn codes_of_no_store(layout: Layout, records: [Record]) -> List<Code> {
  claim every code: Code {
    result.has(code)
      == any record in records { record.code == code and not is_accounted_for(layout, record) }
  }

  var found = Set<Code>()
  for at, record in records {
    invariant every code in found { layout.kinds.has(code) }
    invariant every code: Code {
      found.has(code)
        == any done in records[..at] { done.code == code and not is_accounted_for(layout, done) }
    }

    code = record.code
    if record.store is not none or code.is_header_or_opener() { continue }
    kind = layout.kinds[code]
    if kind.summary is none and not layout.is_in_definition(kind) { found.add(code) }
  }

  layout.kinds.keys().filter(code => found.has(code))
}
