// Decides what a run that succeeds warns of, in which order and in which words.
import ./comparison { Comparison }
import ./extraction { Extracted }
import ./lines { Code }
import ./records { Record }
import ./summaries { MissingParent }

// Returns all of a run's warnings, in the order that they're printed.
pub fn of_run(extracted: Extracted, register_name: Str, is_report: Bool) -> List<Text> {
  comparison = extracted.comparison
  var warnings = extracted.miscounts.map(fault => fault.describe(register_name))
  if not is_report { warnings.append(extracted.of_no_store.map(of_copied_code)) }
  warnings.append(extracted.missing_parents.map(missing => of_missing_parent(comparison, missing)))
  if is_report {
    warnings.append(of_uncompared(comparison))
  } else {
    warnings.append(of_differences(comparison, extracted.records))
  }

  warnings
}

fn of_copied_code(code: Code) -> Text {
  "{code} belongs to no store, so it's copied as it is and may show other stores' figures"
}

fn of_missing_parent(comparison: Comparison, missing: MissingParent) -> Text {
  kind = comparison.layout.kinds[missing.summary]
  summary = kind.summary else panic("only a summary leaves records out")
  whose = if missing.store is some(position) {
    store_name(comparison, position)
  } else {
    "the extract"
  }

  parent = comparison.layout.parent_of(kind).code
  lacking = if parent.is_header_or_opener() { "block {Char(parent.block())}" } else { "{parent}" }
  "{whose} has no {lacking}, so {kind.code} leaves out its {summary.source} records"
}

// Returns a warning for each summary that couldn't be compared, unless it was omitted.
pub fn of_uncompared(comparison: Comparison) -> List<Text> {
  comparison.layout.kinds.filter_map((code, kind) => {
    if comparison.omitted.codes.has(code) or not comparison.needs_unchosen_stores(kind) {
      return none
    }

    "{code} wasn't compared, since it covers the whole chain and some stores weren't chosen"
  })
}

// Returns a warning for each summary and store that would have lines in the report. The differences
// are only counted, since there may be more of them than the extract has lines.
pub fn of_differences(comparison: Comparison, extract: [Record]) -> List<Text> {
  var warnings = List<Text>()
  for code, kind in comparison.layout.kinds {
    var counts = Map<Size?, Int>()
    comparison.each_difference(kind, extract, (parent, _) => counts.increment(parent.store))
    for store in counts.keys().sorted_by(store => store else 0) {
      whose = if store is some(position) { " of {store_name(comparison, position)}" } else { "" }
      sums = if counts[store] == 1 { "1 sum" } else { "{counts[store]} sums" }
      warnings.push("{code}{whose} differs from what was filed in {sums} (see --compare)")
    }
  }

  warnings
}

fn store_name(comparison: Comparison, position: Size) -> Text {
  "store {lines.quoted(comparison.stores[position])}"
}
