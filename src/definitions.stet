// Keeps the definitions that the extract's records need, and drops the others.
import graph
import ./layout { Layout, Reference }
import ./lines { Code }
import ./records { Record }

// What a reference asks for. Two stores may each have their own definition with the same key.
type Name { code: Code, store: Size?, key: List<u8> }

// Numbers every name that's defined or referred to. The lists are indexed by those numbers.
type Catalog {
  names: Set<Name> = Set(),
  defined_on: List<List<Int>> = [],  // Line numbers. A name that's needed has to have just one.
  needs: List<List<Size>> = [],
}

fn Catalog.number_of(edit self, take name: Name) -> Size {
  if @names.position(name) is some(number) { return number }
  @names.put(name)
  @defined_on.push([])
  @needs.push([])
  @names.size - 1
}

pub fn keep_needed(layout: Layout, take records: List<Record>) -> List<Record> {
  var catalog = Catalog {}, needed_directly = Set<Size>()
  var part_of = List<Size?>(), latest: Size? = none
  for record in records {
    kind = layout.kinds[record.code]
    if kind.key_field is some(index) {
      name = Name { code: record.code, store: record.store, key: record.field(index) }
      number = catalog.number_of(name)
      catalog.defined_on[number].push(record.line_number)
      latest = number
    }

    // Definitions don't nest, so a record that's under one is under the latest.
    owner = if layout.is_in_definition(kind) { latest } else { none }
    part_of.push(owner)
    for reference in kind.references {
      number = catalog.number_of(name_in(layout, record, reference) else continue)
      if owner is some(user) {
        catalog.needs[user].push(number)
      } else {
        needed_directly.add(number)
      }
    }
  }

  needed = all_needed(needed_directly.keys(), catalog.needs)
  var kept = List<Record>()
  for at, record in take records {
    if part_of[at] is some(number) and not needed.has(number) { continue }
    catalog.check_references(layout, record)
    kept.push(record)
  }

  kept
}

// Returns the definitions in `direct`, along with all that they need in turn.
fn all_needed(direct: [Size], needs: [List<Size>]) -> Set<Size> {
  require every number in direct { number < needs.size }
  require every numbers in needs {
    every number in numbers { number < needs.size }
  }

  claim every number in result { number < needs.size }

  // Nothing that's needed is left out.
  claim every number in direct { result.has(number) }
  claim every user in result {
    every number in needs[user] { result.has(number) }
  }

  // Each one is needed directly or by an earlier one, so none is kept just by an unused cycle.
  claim every at, number in result.keys() {
    direct.has(number) or any user in result.keys()[..at] { needs[user].has(number) }
  }

  graph.reachable(direct, user => needs[user])
}

// An empty field refers to nothing.
fn name_in(layout: Layout, record: Record, reference: Reference) -> Name? {
  key = record.field(reference.field)
  if key.is_empty() { return none }
  store = if layout.is_per_store(layout.kinds[reference.target]) { record.store } else { none }
  Name { code: reference.target, store, key }
}

fn Catalog.check_references(self, layout: Layout, record: Record) {
  for reference in layout.kinds[record.code].references {
    name = name_in(layout, record, reference) else continue
    number = @names.position(name) else panic("every reference has been numbered")
    problem = match @defined_on[number][..] {
      [_] => continue
      [] => if name.store is none { "isn't defined" } else { "isn't defined for this store" }
      [first, second, ..] => "is defined on both line {first} and line {second}"
    }

    fail record.error(
      "{record.code} needs the {name.code} {lines.quoted(name.key)}, which {problem}"
    )
  }
}
