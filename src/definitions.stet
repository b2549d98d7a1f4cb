// Keeps the definitions that the extract's records need, and drops the others.
part definition_rules, proofs/definitions

import graph
import ./layout { Layout, Reference }
import ./lines { Code }
import ./omitting { CantOmit, Omitted }
import ./records { Record }

// What a reference asks for. Two stores may each have their own definition with the same key.
type Name { code: Code, store: Size?, key: List<u8> }

// Numbers every name that's defined or referred to. The lists are indexed by those numbers.
type Catalog {
  names: Set<Name> = Set(),
  defined_on: List<List<Int>> = [],  // Line numbers. A name that's needed has to have just one.
  needs: List<List<Size>> = [],
  needed_directly: Set<Size> = Set(),
  part_of: List<Size?> = [],  // For each record, the definition that it is, or is under.
}
  claim @defined_on.size == @names.size and @needs.size == @names.size
  claim every numbers in @needs {
    every number in numbers { number < @names.size }
  }
  claim every number in @needed_directly { number < @names.size }
  claim every owner in @part_of {
    if owner is some(number) { number < @names.size }
  }

fn Catalog.number_of(edit self, take name: Name) -> Size {
  claim @name_of(result) == old name
  claim (old @names).keys().is_prefix_of(@names.keys()) and @part_of == old @part_of
  claim every other: Name { @times_defined(other) == (old self).times_defined(other) }
  claim every user: Name? {
    every other: Name { @has_need(user, other) == (old self).has_need(user, other) }
  }

  if @names.position(name) is some(number) { return number }
  @names.put(name)
  @defined_on.push([])
  @needs.push([])
  @names.size - 1
}

fn Catalog.add_definition(edit self, take name: Name, line_number: Int) -> Size {
  claim @name_of(result) == old name
  claim (old @names).keys().is_prefix_of(@names.keys()) and @part_of == old @part_of
  claim every other: Name {
    @times_defined(other) == (old self).times_defined(other) + Int(other == old name)
  }

  claim every user: Name? {
    every other: Name { @has_need(user, other) == (old self).has_need(user, other) }
  }

  number = @number_of(name)
  @defined_on[number].push(line_number)
  number
}

fn Catalog.add_need(edit self, owner: Size?, take name: Name) {
  proved require if owner is some(number) { number < @names.size }
  claim (old @names).keys().is_prefix_of(@names.keys()) and @part_of == old @part_of
  claim every other: Name { @times_defined(other) == (old self).times_defined(other) }
  claim every user: Name? {
    every other: Name {
      @has_need(user, other)
        == ((old self).has_need(user, other)
          or user == (old self).name_of(owner) and other == old name)
    }
  }

  number = @number_of(name)
  if owner is some(user) { @needs[user].push(number) } else { @needed_directly.add(number) }
}

fn Catalog.add_record(edit self, layout: Layout, record: Record, owner: Size?) {
  proved require if owner is some(number) { number < @names.size }
  claim (old @names).keys().is_prefix_of(@names.keys()) and @part_of == old @part_of + [owner]
  claim every other: Name { @times_defined(other) == (old self).times_defined(other) }
  claim every user: Name? {
    every other: Name {
      @has_need(user, other)
        == ((old self).has_need(user, other)
          or user == (old self).name_of(owner) and refers_to(layout, record, other))
    }
  }

  references = layout.kinds[record.code].references
  for at, reference in references {
    invariant (old @names).keys().is_prefix_of(@names.keys()) and @part_of == old @part_of
    invariant every user: Name? {
      every other: Name {
        @has_need(user, other)
          == ((old self).has_need(user, other)
            or user == (old self).name_of(owner)
              and any done in references[..at] { referred_name(layout, record, done) == other })
      }
    }

    @add_need(owner, name_in(layout, record, reference) else continue)
  }

  @part_of.push(owner)
}

fn Catalog.of(layout: Layout, records: [Record]) -> Catalog {
  claim result.describes(layout, records, records.size)

  var catalog = Catalog {}, latest: Size? = none
  for at, record in records {
    invariant catalog.describes(layout, records, at)
    invariant if latest is some(number) { number < catalog.names.size }
    invariant catalog.name_of(latest) == latest_name(layout, records, at - 1)

    kind = layout.kinds[record.code]
    if kind.key_field is some(index) {
      name = Name { code: record.code, store: record.store, key: record.field(index) }
      latest = catalog.add_definition(name, record.line_number)
    }

    // Definitions don't nest, so a record that's under one is under the latest.
    catalog.add_record(layout, record, if layout.is_in_definition(kind) { latest } else { none })
  }

  catalog
}

pub fn keep_needed(layout: Layout, omitted: Omitted, take records: List<Record>) -> List<Record> {
  // It keeps the ordinary records and just the needed definitions, whole, unchanged and in order.
  spec given = old records
  claim if succeeds {
    any names: List<Name> {
      are_just_the_needed(layout, given, names)
        and result == kept_of(layout, given, given.size, names)
    }
  }

  claim if succeeds {
    plain_records(layout, result) == plain_records(layout, given)
  }

  claim if succeeds {
    every record in result { given.has(record) }
  }

  // Whatever the result refers to, it defines exactly once.
  claim every name: Name {
    if succeeds and any record in result { refers_to(layout, record, name) } {
      times_defined(layout, result, name) == 1
    }
  }

  // It only fails for a name that's needed, and isn't defined exactly once.
  claim if fails {
    any names: List<Name> {
      are_just_the_needed(layout, given, names)
        and any name in names { times_defined(layout, given, name) != 1 }
    }
  }

  catalog = Catalog.of(layout, records)
  needed = all_needed(catalog.needed_directly.keys(), catalog.needs)
  spec names = needed.keys().map(number => catalog.names.keys()[number])
  proof numbers_stand_for_names(layout, given, catalog, needed.keys(), names)
  var kept = List<Record>()
  for at, record in take records {
    invariant kept == kept_of(layout, given, at, names)
    invariant plain_records(layout, kept) == plain_records(layout, given[..at])
    invariant every name: Name {
      if any user in kept { refers_to(layout, user, name) } {
        names.has(name) and catalog.times_defined(name) == 1
      }
    }

    if catalog.part_of[at] is some(number) and not needed.has(number) { continue }
    prove every name: Name {
      if refers_to(layout, record, name) { is_used(layout, given, names, name) }
    }

    catalog.check_references(layout, omitted, record)
    kept.push(record)
  }

  prove every name in names {
    times_defined(layout, kept, name) == times_defined(layout, given, name)
  } by {
    kept_names_stay_defined(layout, given, given.size, names, name)
  }

  kept
}

// Returns the definitions in `direct`, along with all that they need in turn.
fn all_needed(direct: [Size], needs: [List<Size>]) -> Set<Size> {
  require every number in direct { number < needs.size }
  require every numbers in needs {
    every number in numbers { number < needs.size }
  }

  claim every number in result { number < needs.size }

  // Nothing that's needed is left out.
  claim every number in direct { result.has(number) }
  claim every user in result {
    every number in needs[user] { result.has(number) }
  }

  // Each one is needed directly or by an earlier one, so none is kept just by an unused cycle.
  claim every at, number in result.keys() {
    direct.has(number) or any user in result.keys()[..at] { needs[user].has(number) }
  }

  graph.reachable(direct, user => needs[user])
}

// An empty field refers to nothing.
fn name_in(layout: Layout, record: Record, reference: Reference) -> Name? {
  claim result == referred_name(layout, record, reference)

  key = record.field(reference.field)
  if key.is_empty() { return none }
  store = if layout.is_per_store(layout.kinds[reference.target]) { record.store } else { none }
  Name { code: reference.target, store, key }
}

fn Catalog.check_references(self, layout: Layout, omitted: Omitted, record: Record) {
  claim succeeds == every name: Name {
    not refers_to(layout, record, name) or @times_defined(name) == 1
  }

  for reference in layout.kinds[record.code].references {
    name = name_in(layout, record, reference) else continue
    number = @names.position(name) else panic("every reference has been numbered")
    problem = match @defined_on[number][..] {
      [_] => continue
      [] if omitted.codes.get(name.code) is some(named) => fail CantOmit {
        name: named.value,
        reason: "the {record.code} on line {record.line_number} needs the {name.code}"
          + " {lines.quoted(name.key)}",
      }
      [] => if name.store is none { "isn't defined" } else { "isn't defined for this store" }
      [first, second, ..] => "is defined on both line {first} and line {second}"
    }

    fail record.error(
      "{record.code} needs the {name.code} {lines.quoted(name.key)}, which {problem}"
    )
  }
}
