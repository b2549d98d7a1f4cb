// Which store a record belongs to, and which names have to be refused. Only claims use this.
part of selection

// One of the register's records, whichever store it belongs to.
pub spec data Entry { kind: Kind, text: List<u8> }

pub spec fn Entry.depth(self) -> Int { @kind.ancestors.size }

// The store of the latest entry at this depth: the one that it names, or else its parent's.
pub spec fn store_at(entries: [Entry], depth: Int) -> List<u8>? {
  last = entries.last() else return none
  earlier = entries[..entries.size - 1]
  if last.depth() != depth { return store_at(earlier, depth) }
  if last.kind.store_field is some(index) { return lines.field_of(last.text, index) }
  if depth == 0 { none } else { store_at(earlier, depth - 1) }
}

// Each entry is at most one level below the one before it.
spec fn is_nested(entries: [Entry]) -> Bool {
  every at in 1..entries.size { entries[at].depth() <= entries[at - 1].depth() + 1 }
}

// However deep a record is under a store's, it never passes for another store's or the chain's.
pub proof fn store_reaches_every_level(entries: [Entry], outer: Size, index: Size) {
  require is_nested(entries), outer < entries.size, entries[outer].kind.store_field == index
  require every inner in entries[outer + 1..] {
    inner.depth() > entries[outer].depth() and inner.kind.store_field is none
  }

  claim every depth in entries[outer].depth()..=entries[entries.size - 1].depth() {
    store_at(entries, depth) == lines.field_of(entries[outer].text, index)
  }

  if outer < entries.size - 1 {
    store_reaches_every_level(entries[..entries.size - 1], outer, index)
  }
}

spec fn stands_for(owner: Owner, chosen: Set<List<u8>>, store: List<u8>?) -> Bool {
  match owner {
    :chain => store is none
    :chosen_store(position) => position < chosen.size and store == chosen.keys()[position]
    :other_store => store is some(name) and not chosen.has(name)
  }
}

spec fn is_blank(name: [u8]) -> Bool {
  every byte in name { byte is ' ' | '\t' }
}

// Whether this store wasn't chosen, though a person would take its name for a chosen one's.
spec fn is_near_miss(chosen: Set<List<u8>>, name: [u8]) -> Bool {
  not chosen.has(name)
    and any other in chosen.keys() { other.trim_chars(padding) == name.trim_chars(padding) }
}

spec fn names_other_store(entry: Entry, chosen: Set<List<u8>>) -> Bool {
  entry.kind.store_field is some(index) and not chosen.has(lines.field_of(entry.text, index))
}

// The stores that were asked for, or none if they all were.
pub spec fn Selection.wanted(self) -> Set<List<u8>>? {
  if @chooses_all { none } else { @chosen }
}
