// Compares whole reports and warnings with a slow, plain model that's written from README.md.
import ./extraction { Extraction }
import ./helpers { Encoding, money }
import ./layout_file
import ./omitting { Omitted }
import ./report { Report }
import ./warnings

const layout_text = """
  record 0000 has
  record C100 has STORE STATUS
    store STORE
    canceled when STATUS is 02
  record C170 under C100 has KIND RATE AMOUNT TAX
  record C190 under C100 has KIND RATE AMOUNT TAX
    summarizes C170 as KIND number(RATE) sum(AMOUNT) sum(TAX)
  record E010 has STORE
    store STORE
  record E110 under E010 has KIND RATE AMOUNT TAX
    summarizes C170 as KIND number(RATE) sum(AMOUNT) sum(TAX)
  record E200 has KIND RATE AMOUNT TAX
    summarizes C170 as KIND number(RATE) sum(AMOUNT) sum(TAX)
  """

table Store | text: Str {
  first     | "1"
  second    | "01"
  third     | "São"
}

table Rate   | text: Str | shown: Str {
  seven      | "7"       | "7,00"
  padded     | "07,000"  | "7,00"
  zero       | "0"       | "0,00"
  blank      | ""        | ""
  unreadable | "7.0"     | "7.0"
}

table Sum    | text: Str | cents: Int? {
  blank      | ""        | 0
  small      | "0,050"   | 5
  whole      | "12"      | 1200
  negative   | "-12,00"  | -1200
  with_point | "12.00"   | none
  word       | "não"     | none
}

data Row { is_exempt: Bool, rate: Rate, sums: [Sum; 2] }

// A parent may have a row for each of its sources, which is right, and any others.
data Filing { has_sources: Bool, others: List<Row> }
data Receipt { store: Store, is_canceled: Bool, items: List<Row>, filing: Filing }
data Month { receipts: List<Receipt>, of_stores: [Filing; 3], of_chain: Filing }

// A parent of a summary's rows.
data Parent {
  line: Int,
  text: Text,
  store: Store?,
  code: Text,
  filed: List<Row>,
  sources: List<Row>,
}

fn Row.kind(self) -> Str {
  if @is_exempt { "isenção" } else { "" }
}

fn Row.group(self) -> Text { "KIND={@kind()} RATE={@rate.shown}" }

fn Row.line(self, code: Str) -> Text {
  "|{code}|{@kind()}|{@rate.text}|{@sums[0].text}|{@sums[1].text}|"
}

// An item whose numbers can't be read would refuse the extract, so those are only filed.
fn Receipt.sound_items(self) -> List<Row> {
  @items.filter(item => item.rate != :unreadable and item.sums.all(sum => sum.cents is not none))
}

fn counted_items(receipts: [Receipt]) -> List<Row> {
  receipts.filter(receipt => not receipt.is_canceled).flat_map(receipt => receipt.sound_items())
}

type Register { lines: List<Text>, parents: List<Parent> = [] }

fn Register.add_parent(
  edit self,
  text: Str,
  store: Store?,
  code: Str,
  filing: Filing,
  receipts: [Receipt],
) {
  sources = counted_items(receipts)
  filed = if filing.has_sources { filing.others + sources } else { filing.others }
  @lines.push(text)
  @parents.push(Parent { line: @lines.size, text, store, code, filed, sources })
  @lines.append(filed.map(row => row.line(code)))
}

// Its counts are wrong.
fn Month.register(self) -> Register {
  var register = Register { lines: ["|0000|", "|0001|1|", "|0990|0|", "|C001|0|"] }
  for receipt in @receipts {
    text = "|C100|{receipt.store.text}|{if receipt.is_canceled { "02" } else { "00" }}|"
    register.add_parent(text, receipt.store, "C190", receipt.filing, [receipt])
    register.lines.append(receipt.sound_items().map(item => item.line("C170")))
  }

  register.lines.push("|C990|0|")
  register.add_parent("|E001|1|", none, "E200", @of_chain, @receipts)
  for store in Store.all {
    own = @receipts.filter(receipt => receipt.store == store)
    register.add_parent("|E010|{store.text}|", store, "E110", @of_stores[Int(store)], own)
  }

  register.lines.append(["|E990|0|", "|9001|0|", "|9990|0|", "|9999|0|"])
  register
}

fn Parent.report_lines(self) -> List<Text> {
  var groups = List<Text>(), found = List<Text>()
  for row in @sources + @filed { groups.push_unique(row.group()) }
  for group in groups {
    for which, field in ["AMOUNT", "TAX"] {
      sums = @filed.filter(row => row.group() == group).map(row => row.sums[which])
      filed = sums.filter_map(sum => sum.cents).sum()
      rebuilt =
        @sources.filter(row => row.group() == group).filter_map(row => row.sums[which].cents).sum()
      start = "|{@line}|{@store?.text else ""}|{@code}|{group}|{field}"
      if sums.first_where(sum => sum.cents is none) is some(bad) {
        found.push("{start}|{bad.text}|{money(rebuilt)}|{@text}")
      } else if filed != rebuilt {
        found.push("{start}|{money(filed)}|{money(rebuilt)}|{money(rebuilt - filed)}{@text}")
      }
    }
  }

  found
}

fn model_warnings(compared: [Parent], stores: [Store]) -> List<Text> {
  var expected = List<Text>()
  for code in ["C190", "E110", "E200"] {
    for store in stores.map(store => some(store)) + [none] {
      count = compared
        .filter(parent => parent.code == code and parent.store == store)
        .sum(parent => parent.report_lines().size)
      whose = if store is some(named) { " of store \"{named.text}\"" } else { "" }
      sums = "{count} sum{if count == 1 { "" } else { "s" }}"
      if count > 0 {
        expected.push("{code}{whose} differs from what was filed in {sums} (see --compare)")
      }
    }
  }

  expected
}

test "the report and the warnings match the model's" (
  month: Month,
  options: List<Store>,
  omits_e200: Bool,
  encoding: Encoding,
) {
  var chosen = List<Store>()
  every_store = month.receipts.map(receipt => receipt.store) + Store.all.map(store => store)
  for store in if options.is_empty() { every_store } else { options } { chosen.push_unique(store) }
  register = month.register()
  compared = register.parents.filter(parent => {
    if parent.store is some(store) {
      chosen.has(store)
    } else {
      chosen.size == 3 and not omits_e200
    }
  })

  names = options.map(store => encoding.encode(store.text))
  wanted = if options.is_empty() { none } else { names[..] }
  layout = layout_file.parse(layout_text)
  var omitted = Omitted()
  if omits_e200 { omitted.add(layout, "E200") }
  var extraction = Extraction(layout, omitted, wanted, ignores_counts: true)
  for line in register.lines { extraction.add(encoding.encode(line)) }
  extract = extraction.finish()
  differences = compared.flat_map(parent => parent.report_lines())
  expect Report.of(extract.comparison, extract.records).lines[1..]
      .map(line => encoding.decode(line))
    == differences + ["|END|{differences.size}|"]
  expect warnings.of_differences(extract.comparison, extract.records)
    == model_warnings(compared, chosen)
  expect warnings.of_uncompared(extract.comparison).size == Int(chosen.size < 3 and not omits_e200)
}
