// Decides which records belong to the chosen stores.
import ./checker { BadRegister }
import ./layout { Kind }
import ./lines

// A chosen store is known by its position among the chosen ones.
pub type Owner = chain | chosen_store(Size) | other_store

pub data UnknownStore { name: List<u8> }

pub type Selection {
  chosen: Set<List<u8>>,
  found: Set<Size> = Set(),
  open_owners: List<Owner> = [],  // From the block's opener down to the latest record.
}

pub fn Selection.new(chosen: [List<u8>]) -> Selection { Selection { chosen: Set.of(chosen) } }

// Give it each record in order, once its nesting has been checked.
pub fn Selection.owner_of(edit self, kind: Kind, line: [u8], line_number: Int) -> Owner {
  @open_owners.truncate(kind.depth())
  var owner = @open_owners.last() else :chain
  if kind.store_field is some(index) {
    name = lines.field(line, index)
    if name.is_empty() {
      fail BadRegister { line_number, message: "{kind.code} has no store in {kind.fields[index]}" }
    }

    owner = :other_store
    if @chosen.position(name) is some(store) {
      owner = :chosen_store(store)
      @found.add(store)
    }
  }

  @open_owners.push(owner)
  owner
}

// A misspelled store mustn't pass for one that sold nothing.
pub fn Selection.finish(self) {
  for store in 0..@chosen.size {
    if not @found.has(store) { fail UnknownStore { name: @chosen.key_at(store) } }
  }
}
