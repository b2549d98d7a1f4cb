// Lemmas for summaries.stet.
part of summaries

proof fn adding_rows(layout: Layout, kind: Kind, records: [Record], added: [Record]) {
  require every row in added { row.code == kind.code }
  claim (records + added).filter(each => each.code != kind.code)
    == records.filter(each => each.code != kind.code)
  claim outline_of(layout, kind, records + added)
    == outline_of(layout, kind, records) + added.map(row => row.text)
}

proof fn adding_record(layout: Layout, kind: Kind, records: [Record], record: Record) {
  claim outline_of(layout, kind, records + [record])
    == outline_of(layout, kind, records)
      + if is_in_outline(layout, kind, record) { [record.text] } else { [] }
}

proof fn missing_sums_are_zero(kind: Kind, columns: [Column], key: [u8], zeros: [Amount]) {
  require every sum in zeros { sum == 0 }
  claim row_of(kind, columns, key, zeros) == row_of(kind, columns, key, [])
}
