// Lemmas for definitions.stet, and what a Catalog's numbers stand for.
part of definitions

spec fn Catalog.name_of(self, number: Size?) -> Name? { @names.keys().get(try number) }

spec fn Catalog.times_defined(self, name: Name) -> Int {
  number = @names.position(name) else return 0
  if @defined_on.get(number) is some(found) { found.size } else { 0 }
}

// Whether that definition needs the name, or with no user, whether an ordinary record does.
spec fn Catalog.has_need(self, user: Name?, name: Name) -> Bool {
  number = @names.position(name) else return false
  definition = user else return @needed_directly.has(number)
  @names.position(definition) is some(at)
    and @needs.get(at) is some(numbers)
    and numbers.has(number)
}

// Whether the catalog has just the definitions and references of the first `size` records.
spec fn Catalog.describes(self, layout: Layout, records: [Record], size: Int) -> Bool {
  0 <= size <= records.size
    and @part_of.size == size
    and (every at, number in @part_of { @name_of(number) == definition_of(layout, records, at) })
    and (every name: Name {
      @times_defined(name) == times_defined(layout, records[..size], name)
    })
    and every user: Name? {
      every name: Name {
        @has_need(user, name) == any at in 0..size {
          definition_of(layout, records, at) == user and refers_to(layout, records[at], name)
        }
      }
    }
}

// What `all_needed` claims of numbers also holds of the names that they stand for.
proof fn numbers_stand_for_names(
  layout: Layout,
  records: [Record],
  catalog: Catalog,
  needed: [Size],
  names: [Name],
) {
  require catalog.describes(layout, records, records.size)
  require names.size == needed.size,
    every at, number in needed { catalog.name_of(number) == names[at] }
  require every number in catalog.needed_directly { needed.has(number) }
  require every user in needed {
    every number in catalog.needs[user] { needed.has(number) }
  }

  require every at, number in needed {
    catalog.needed_directly.has(number)
      or any user in needed[..at] { catalog.needs[user].has(number) }
  }

  claim are_just_the_needed(layout, records, names)
  claim every at, owner in catalog.part_of {
    is_kept(layout, records, at, names)
      == if owner is some(number) { needed.has(number) } else { true }
  }

  prove every name: Name {
    if is_used(layout, records, names, name) { names.has(name) }
  } by {
    catalog_shows_use(layout, records, catalog, names, name)
    prove every at, user in names { catalog.names.position(user) == needed[at] }
    if catalog.names.position(name) is some(number) {
      prove every at, user in names {
        if catalog.has_need(user, name) { catalog.needs[needed[at]].has(number) }
      }

      prove needed.has(number)
    }
  }

  prove every at, name in names { is_used(layout, records, names[..at], name) } by {
    catalog_shows_use(layout, records, catalog, names[..at], name)
    prove catalog.names.position(name) == needed[at]
    prove every earlier in 0..at {
      if catalog.needs[needed[earlier]].has(needed[at]) {
        catalog.has_need(names[..at][earlier], name)
      }
    }
  }
}

proof fn catalog_shows_use(
  layout: Layout,
  records: [Record],
  catalog: Catalog,
  names: [Name],
  name: Name,
) {
  require catalog.describes(layout, records, records.size)
  claim is_used(layout, records, names, name)
    == (catalog.has_need(none, name) or any user in names { catalog.has_need(user, name) })
}

// Dropping records loses no definition of a name that's kept.
proof fn kept_names_stay_defined(
  layout: Layout,
  records: [Record],
  size: Int,
  names: [Name],
  name: Name,
) {
  require 0 <= size <= records.size, names.has(name)
  claim times_defined(layout, kept_of(layout, records, size, names), name)
    == times_defined(layout, records[..size], name)

  if size > 0 {
    kept_names_stay_defined(layout, records, size - 1, names, name)
  }
}
