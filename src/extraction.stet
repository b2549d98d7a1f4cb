// Turns a register's lines into the extract's records.
import ./checker { Checker }
import ./definitions
import ./layout { Layout }
import ./records { Record }
import ./selection { Selection }
import ./summaries

pub type Extraction {
  layout: Layout,
  checker: Checker,
  selection: Selection,
  records: List<Record> = [],
}

pub fn Extraction.new(take layout: Layout, stores: [List<u8>], ignores_counts: Bool) -> Extraction {
  Extraction { layout, checker: Checker(ignores_counts), selection: Selection(stores) }
}

// Other stores' records are dropped here, so memory grows with the extract and not the register.
pub fn Extraction.add(edit self, line: [u8]) {
  code = @checker.check(@layout, line) else return
  line_number = @checker.line_number
  kind = @layout.kinds[code]
  if kind.summary is not none { return }  // It's rebuilt at the end.

  store: Size? = match @selection.owner_of(kind, line, line_number) {
    :chain => none
    :chosen_store(position) => position
    :other_store => return
  }

  @records.push(Record { code, text: line, line_number, store })
}

pub fn Extraction.finish(take self) -> List<Record> {
  @checker.finish()
  @selection.finish()

  // Summaries come first, since they may need definitions too.
  definitions.keep_needed(@layout, summaries.add_all(@layout, take @records))
}
