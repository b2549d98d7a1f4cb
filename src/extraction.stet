// Turns a register's lines into the extract's records.
import ./checker { Checker }
import ./layout { Layout }
import ./records { Record }

pub type Extraction { layout: Layout, checker: Checker, records: List<Record> = [] }

pub fn Extraction.new(take layout: Layout, ignores_counts: Bool) -> Extraction {
  Extraction { layout, checker: Checker(ignores_counts) }
}

pub fn Extraction.add(edit self, line: [u8]) {
  code = @checker.check(@layout, line) else return
  @records.push(Record { code, text: line, line_number: @checker.line_number })
}

pub fn Extraction.finish(take self) -> List<Record> {
  @checker.finish()
  take @records
}
