// Reads a layout, and refuses one that the rest of the program couldn't follow. README.md describes
// the format.
import unicode
import ./layout { Cancellation, Column, FieldAt, Kind, Layout, Reference, Summary }
import ./lines { Code }

pub data BadLayout { line_number: Int, message: Text }

// A line of the layout, without its comment.
type Statement { line_number: Int, words: List<Text> }

fn Statement.error(self, message: Str) -> BadLayout {
  BadLayout { line_number: @line_number, message }
}

const data_blocks = "012345678ABCDEFGHIJKLMNOPQRSTUVWXYZ"

const rule_forms: List<Text> = [
  "`store FIELD`",
  "`defines FIELD`",
  "`refers FIELD to CODE`",
  "`canceled when FIELD is VALUE...`",
  "`summarizes CODE as COLUMN...`",
]

// Returns a layout's text, or names its first line that isn't UTF-8.
pub fn decode(bytes: [u8]) -> Str {
  if bytes.utf8() is some(text) { return text }
  index = bytes.lines().find_where(line => line.utf8() is none)
    else panic("the bytes that aren't UTF-8 are in some line")
  fail BadLayout { line_number: index + 1, message: "the line isn't UTF-8" }
}

pub fn parse(text: Str) -> Layout {
  var layout = Layout { kinds: Map() }
  for block in data_blocks.bytes {
    code = lines.opener_of(block)
    layout.kinds[code] = Kind { code, fields: ["IND_MOV"] }
  }

  // Rules wait until every record is declared, since they may name a later one.
  var rules = List<(Code, Statement)>(), latest: Code? = none
  for statement in statements(text) {
    if statement.words[0] == "record" {
      kind = declared_kind(layout, statement)
      latest = kind.code
      layout.kinds[kind.code] = kind
    } else {
      code = latest else fail statement.error("a rule has to follow the record that it's about")
      rules.push((code, statement))
    }
  }

  if not layout.kinds.has(lines.header_code) {
    fail BadLayout { line_number: 1, message: "the layout has to declare record 0000" }
  }

  for (code, rule) in rules { apply_rule(edit layout, code, rule) }
  for (code, rule) in rules { check_rule(layout, layout.kinds[code], rule) }

  layout
}

fn statements(text: Str) -> List<Statement> {
  var found = List<Statement>()
  for index, line in text.trim_prefix("\u{feff}").lines() {
    words: List<Text> = line.cut('#').0.words().map(word => Text(word))
    if not words.is_empty() { found.push(Statement { line_number: index + 1, words }) }
  }

  found
}

fn declared_kind(layout: Layout, statement: Statement) -> Kind {
  words = statement.words[..]
  (has_parent, fields) = match words {
    ["record", _, "under", _, "has", ..] => (true, words[5..])
    ["record", _, "has", ..] => (false, words[3..])
    else => fail statement.error("expected `record CODE [under CODE] has FIELD...`")
  }

  code = read_code(statement, words[1])
  block = code.block()
  if block == '9' or code == lines.opener_of(block) or code == lines.closer_of(block) {
    fail statement.error("{code} is built in, and can't be declared")
  }

  if layout.kinds.has(code) { fail statement.error("{code} is declared twice") }
  check_field_names(statement, fields)
  if code == lines.header_code {
    if has_parent { fail statement.error("0000 can't be under another record") }
    return Kind { code, fields }
  }

  parent_code = if has_parent { read_code(statement, words[3]) } else { lines.opener_of(block) }
  parent = layout.kinds.get(parent_code)
    else fail statement.error("{parent_code} has to be declared before what's under it")
  if parent_code == lines.header_code { fail statement.error("nothing can be under 0000") }
  if parent_code.block() != block {
    fail statement.error("{code} and {parent_code} are in different blocks")
  }

  Kind { code, fields, ancestors: parent.path() }
}

fn apply_rule(edit layout: Layout, code: Code, rule: Statement) {
  if rule.words[..] is ["summarizes", source, "as", ..] {
    summary = read_summary(layout, find_kind(layout, read_code(rule, source), rule), rule)
    set_once(edit layout.kinds[code].summary, summary, rule)
    return
  }

  edit kind = layout.kinds[code]
  match rule.words[..] {
    ["store", field] => set_once(edit kind.store_field, find_field(rule, kind, field), rule)
    ["defines", field] => set_once(edit kind.key_field, find_field(rule, kind, field), rule)
    ["refers", field, "to", target] => kind.references.push(Reference {
      field: find_field(rule, kind, field),
      target: read_code(rule, target),
    })
    ["canceled", "when", field, "is", _, ..] => {
      index = find_field(rule, kind, field)
      values = rule.words[4..]
      for value in values { check_status(rule, value) }
      cancellation = Cancellation { field: index, values: values.flat_map(lines.spellings) }
      set_once(edit kind.cancellation, cancellation, rule)
    }
    else => fail rule.error("expected {rule_forms.join(", or ")}")
  }
}

// Any other word is likely meant as a list, a range or a negation, and would cancel the wrong
// records.
fn check_status(rule: Statement, word: Str) {
  if word.equals_no_case_ascii("not") {
    fail rule.error("`{word}` can't be a status, so list those that cancel, as in `is 02 03`")
  }

  if not unicode.nfc(word).char_list().all(char => unicode.is_letter(char) or char.is_digit()) {
    fail rule.error(
      "a status has only letters and digits, with spaces between statuses, as in `is 02 03`"
    )
  }
}

fn read_summary(layout: Layout, source: Kind, rule: Statement) -> Summary {
  columns = rule.words[3..].map(word => read_column(layout, source, word, rule))
  Summary { source: source.code, columns }
}

fn read_column(layout: Layout, source: Kind, word: Str, rule: Statement) -> Column {
  if between(word, "\"", "\"") is some(text) {
    if text.has('|') { fail rule.error("a field can't hold a |") }
    if not text.is_ascii() { fail rule.error("a summary's fixed text has to be ASCII") }
    return :constant(text)
  }

  if between(word, "sum(", ")") is some(name) { return :sum(find_field(rule, source, name)) }
  if between(word, "number(", ")") is some(name) {
    return :group_by_number(find_field_at(layout, source, name, rule))
  }

  :group_by_text(find_field_at(layout, source, word, rule))
}

fn between(word: Str, start: Str, end: Str) -> Str? {
  (try word.strip_prefix(start)).strip_suffix(end)
}

// Reads FIELD or CODE.FIELD.
fn find_field_at(layout: Layout, source: Kind, word: Str, rule: Statement) -> FieldAt {
  (prefix, some(name)) = word.cut('.')
    else return FieldAt { depth: source.depth(), field: find_field(rule, source, word) }
  code = read_code(rule, prefix)
  depth = source.path().find(code) else fail rule.error("{source.code} isn't under {code}")
  FieldAt { depth, field: find_field(rule, layout.kinds[code], name) }
}

fn set_once<T>(edit setting: T?, take value: T, rule: Statement) {
  if setting is not none {
    fail rule.error("a record can only have one `{rule.words[0]}` rule")
  }

  setting = value
}

// Refuses a rule that makes no sense beside the layout's other rules.
fn check_rule(layout: Layout, kind: Kind, rule: Statement) {
  if rule.words[..] is ["refers", _, "to", word] {
    check_reference(layout, kind, read_code(rule, word), rule)
    return
  }

  // An opener isn't declared, and so has no rules.
  if kind.code.is_header_or_opener() { fail rule.error("0000 can only have `refers` rules") }
  parent = layout.parent_of(kind)
  if layout.is_in_definition(parent) {
    fail rule.error("{kind.code} is under a definition, so it can only have `refers` rules")
  }

  if kind.key_field is not none and rule.words[0] != "defines" {
    fail rule.error("{kind.code} is a definition, so it can't have a `{rule.words[0]}` rule")
  }

  if rule.words[0] == "store" and layout.is_per_store(parent) {
    fail rule.error("{kind.code} is already under a store's record")
  }

  if kind.summary is some(summary) { check_summary(layout, kind, summary, rule) }
}

fn check_summary(layout: Layout, kind: Kind, summary: Summary, rule: Statement) {
  if kind.store_field is not none or kind.cancellation is not none {
    fail rule.error("{kind.code} is a summary, so its other rules can only be `refers`")
  }

  if summary.columns.size != kind.fields.size {
    fail rule.error("{kind.code} needs one column for each of its fields")
  }

  if layout.kinds.any((_, other) => other.ancestors.has(kind.code)) {
    fail rule.error("{kind.code} is a summary, so nothing can be under it")
  }

  source = layout.kinds[summary.source]
  if source.code.is_header_or_opener()
      or source.summary is not none
      or layout.is_in_definition(source) {
    fail rule.error("a summary can't be made from a header, a definition or another summary")
  }

  if source.code.block() == kind.code.block() and not source.ancestors.starts_with(kind.ancestors) {
    fail rule.error("{kind.code} has to be under a record that {source.code} is under too")
  }

  if layout.is_per_store(kind) and not layout.is_per_store(source) {
    fail rule.error("each store has its own {kind.code}, but {source.code} belongs to no store")
  }
}

fn check_reference(layout: Layout, kind: Kind, target_code: Code, rule: Statement) {
  target = find_kind(layout, target_code, rule)
  if target.key_field is none { fail rule.error("{target.code} has no `defines` rule") }
  if layout.is_per_store(target) and not layout.is_per_store(kind) {
    fail rule.error("each store has its own {target.code}, but {kind.code} belongs to no store")
  }
}

fn find_kind(layout: Layout, code: Code, rule: Statement) -> read Kind {
  layout.kinds.get(code) else fail rule.error("{code} isn't declared")
}

fn find_field(rule: Statement, kind: Kind, name: Str) -> Size {
  kind.fields.find_where(field => field == name)
    else fail rule.error("{kind.code} has no field {name}")
}

fn read_code(statement: Statement, word: Str) -> Code {
  Code.read(word) else fail statement.error("{word} isn't four digits or capital letters")
}

fn check_field_names(statement: Statement, names: [Text]) {
  var seen = Set<Text>()
  for name in names {
    if not name.bytes.all(byte => byte.is_letter() or byte.is_digit() or byte == '_') {
      fail statement.error("the field name {name} may only have letters, digits and _")
    }

    if not seen.add(name) { fail statement.error("two fields are named {name}") }
  }
}
