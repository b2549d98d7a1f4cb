// Compares whole extracts with a slow, plain model that's written from SPEC.md and README.md.
import ./helpers { Encoding, extracted, money, reported }
import ./layout_file
import ./omitting { CantOmit, Omitted }
import ./samples { Rule, Sample, accepted_rules, layout_with, sample_records }
import ./warnings
import ./writer

const layout_text = """
  record 0000 has NAME
  record 0190 has CODE
    defines CODE
  record 0200 has CODE UNIT
    defines CODE
    refers UNIT to 0190
  record 0210 under 0200 has INGREDIENT
    refers INGREDIENT to 0200
  record 0211 under 0210 has UNIT
    refers UNIT to 0190
  record C100 has STORE STATUS
    store STORE
    canceled when STATUS is 02 03 NÃO
  record C170 under C100 has PRODUCT STATUS RATE TAX
    refers PRODUCT to 0200
    canceled when STATUS is 03
  record C171 under C170 has FEE
  record C190 under C100 has RATE TAX
    summarizes C170 as RATE sum(TAX)
  record E010 has STORE
    store STORE
  record E110 under E010 has RATE TAX
    summarizes C170 as RATE sum(TAX)
  record E900 has TAX
    summarizes C170 as sum(TAX)
  record E910 has FEE
    summarizes C171 as sum(FEE)
  """

// Stores, products, units and rates share a few names, so that they often meet.
type Id = Int where 0 <= it <= 3

// 03 cancels a receipt or an item, and 02 and NÃO only a receipt, however they're padded. The
// others are near misses.
table Status | text: Str {
  regular    | "00"
  canceled   | "02"
  voided     | "03"
  accented   | "NÃO"
  unpadded   | "2"
  padded     | "\t003 "
  spaced     | " NÃO"
  misspelled | "NÂO"
  longer     | "021"
  tenfold    | "20"
  shorter    | "0"
  blank      | ""
}

data Ingredient { product: Id, unit: Id? }
data Product { unit: Id?, ingredients: List<Ingredient> }
data Item { product: Id, status: Status, rate: Id, cents: i32, fees: List<i32> }
data Receipt { store: Id, status: Status, items: List<Item> }
data Month { products: [Product; 4], receipts: List<Receipt> }

fn rate_rows(code: Str, items: [Item]) -> List<Text> {
  var rates = List<Id>()
  for item in items { rates.push_unique(item.rate) }
  rates.map(rate => {
    "|{code}|{rate}|{money(items.filter(item => item.rate == rate).sum(item => Int(item.cents)))}|"
  })
}

fn counted_items(receipts: [Receipt]) -> List<Item> {
  receipts
    .filter(
      receipt => receipt.status is not :canceled | :voided | :accented | :unpadded | :padded
        | :spaced
    )
    .flat_map(receipt => receipt.items)
    .filter(item => item.status is not :voided | :padded)
}

fn block(name: Str, records: [Text], lines_before: Int = 0) -> List<Text> {
  var framed: List<Text> = ["|{name}001|{if records.is_empty() { 1 } else { 0 }}|"]
  framed.extend(records)
  framed + ["|{name}990|{lines_before + records.size + 2}|"]
}

// Writes the census with blanks, and then fills them in by counting the finished file.
fn with_census(body: List<Text>) -> List<Text> {
  var codes = List<Text>()
  for line in body { codes.push_unique(line[1..5]) }
  codes.append(["9001", "9900", "9990", "9999"])
  draft = body + ["|9001|0|"] + codes.map(_ => Text("|9900|")) + ["|9990|", "|9999|"]
  body
    + ["|9001|0|"]
    + codes.map(code => "|9900|{code}|{draft.count(line => line.starts_with("|{code}|"))}|")
    + ["|9990|{draft.count(line => line.starts_with("|9"))}|", "|9999|{draft.size}|"]
}

table Omittable | code: Str {
  ingredients   | "0210"
  measures      | "0211"
  tax_total     | "E900"
  fee_total     | "E910"
}

fn register(
  month: Month,
  stores: [Id],
  products: [Id],
  units: [Id],
  omit: [Omittable] = [],
) -> List<Text> {
  var catalog = units.map(unit => "|0190|{unit}|")
  for id in products {
    product = month.products[id]
    catalog.push(if product.unit is some(unit) { "|0200|{id}|{unit}|" } else { "|0200|{id}||" })
    for ingredient in product.ingredients {
      catalog.push("|0210|{ingredient.product}|")
      if ingredient.unit is some(unit) { catalog.push("|0211|{unit}|") }
    }
  }

  receipts = month.receipts.filter(receipt => stores.has(receipt.store))
  var sales = List<Text>()
  for receipt in receipts {
    sales.push("|C100|{receipt.store}|{receipt.status.text}|")
    for item in receipt.items {
      sales.push("|C170|{item.product}|{item.status.text}|{item.rate}|{money(item.cents)}|")
      for fee in item.fees { sales.push("|C171|{money(fee)}|") }
    }

    sales.append(rate_rows("C190", counted_items([receipt])))
  }

  var taxes = List<Text>()
  for store in stores {
    taxes.push("|E010|{store}|")
    taxes.append(rate_rows("E110", counted_items(receipts.filter(each => each.store == store))))
  }

  items = counted_items(receipts)
  tax = items.sum(item => Int(item.cents))
  fees = items.flat_map(item => item.fees).sum(fee => Int(fee))
  if not omit.has(:tax_total) { taxes.push("|E900|{money(tax)}|") }
  if not omit.has(:fee_total) { taxes.push("|E910|{money(fees)}|") }
  header: List<Text> = ["|0000|Chain|"]
  with_census(header + block("0", catalog, 1) + block("C", sales) + block("E", taxes))
}

const everything: List<Id> = [0, 1, 2, 3]

fn measures_in(product: Product, unit: Id) -> Bool {
  product.unit == unit or product.ingredients.any(ingredient => ingredient.unit == unit)
}

fn model_extract(take month: Month, stores: [Id], omit: [Omittable]) -> List<Text> {
  for edit product in month.products {
    if omit.has(:ingredients) { product.ingredients.clear() }
    if omit.has(:measures) {
      for edit ingredient in product.ingredients { ingredient.unit = none }
    }
  }

  var needed = month.receipts
    .filter(receipt => stores.has(receipt.store))
    .flat_map(receipt => receipt.items.map(item => item.product))
  for _ in everything {
    for id in everything {
      if needed.has(id) {
        needed.append(month.products[id].ingredients.map(each => each.product))
      }
    }
  }

  products = everything.filter(id => needed.has(id))
  units = everything.filter(unit => products.any(id => measures_in(month.products[id], unit)))
  register(month, stores, products, units, omit)
}

fn real_extract(
  input: [Text],
  stores: [Id],
  encoding: Encoding = :utf8,
  omit: [Omittable] = [],
) -> List<Text> {
  names = stores.map(store => copy "{store}".bytes)
  layout = layout_file.parse(layout_text)
  var omitted = Omitted()
  for named in omit { omitted.add(layout, named.code) }
  var extraction = Extraction(layout, omitted, names, ignores_counts: false)
  for line in input { extraction.add(encoding.encode(line)) }
  extract = extraction.finish()
  expect extract.missing_parents.is_empty()
  expect warnings.of_differences(extract.comparison, extract.records).is_empty()
  writer.write(extract.records).map(line => encoding.decode(line))
}

test "the extract matches the model's" (
  month: Month,
  first: Id,
  others: List<Id>,
  encoding: Encoding,
  omit: List<Omittable>,
) {
  chosen = [first] + others
  input = register(month, everything, everything, everything)
  stores = everything.filter(store => chosen.has(store))
  expect real_extract(input, chosen, encoding) == model_extract(month, stores, [])
  expect real_extract(input, chosen, encoding, omit) == model_extract(month, stores, omit)
}

test "an extract is a sound register, from which one store comes out the same" (
  month: Month,
  first: Id,
  second: Id,
) {
  input = register(month, everything, everything, everything)
  expect real_extract(real_extract(input, [first, second]), [first]) == real_extract(input, [first])
}

test "any layout that's accepted can be followed, and a second extraction changes nothing" (
  proposed: List<(Sample, Rule)>,
) {
  layout = layout_with(accepted_rules(proposed))
  once = extracted(layout, sample_records, "1")
  is_refused = once.starts_with("|")
  if not is_refused {
    expect extracted(layout, once, "1") == once
    expect reported(layout, once, "1").is_empty()

    // Each line of a report ends with one of the extract's records, or else with an opener.
    for line in reported(layout, sample_records, "1").filter(line => line.starts_with("|")) {
      parent = line.split('|').list()[9..].join("|").trim_suffix("|")
      expect once.words().has(parent) or parent.ends_with("001|0")
    }
  }
}

test "on any layout, omitting is like deleting by hand, unless the extract can't do without" (
  proposed: List<(Sample, Rule)>,
) {
  (outer, inner) = each((Sample.outer_0, Sample.inner_0), (Sample.outer_e, Sample.inner_e))
  named = each(outer, inner)
  gone = [named.code, inner.code]
  rules = accepted_rules(proposed)
  layout = layout_with(rules)
  if rules.has((outer, :store)) or rules.has((named, :store)) {
    expect extracted(layout, sample_records, "1", omit: named.code) fails CantOmit {
      reason: "it belongs to a store",
      ..,
    }

    return
  }

  with_option = extracted(layout, sample_records, "1", omit: named.code)
  if rules.has((inner, :store)) {
    expect with_option.starts_with("can't omit {named.code}: the {inner.code} of store \"1\"")
    return
  }

  // With no rule to rebuild it, a deleted summary stays deleted.
  unbuilt =
    rules.filter(((owner, rule)) => not (gone.has(owner.code) and rule is :summarizes(_, _)))
  left = sample_records.words().filter(record => not gone.has(record[..4])).join(" ")
  by_hand = extracted(layout_with(unbuilt), left, "1")
  if gone.any(code => by_hand.contains("needs the {code}")) {
    expect with_option.starts_with("can't omit {named.code}: ")
  } else {
    // A refusal names the same record, but any line numbers after that have moved.
    expect with_option.cut(':').0 == by_hand.cut(':').0
  }
}
