// Decides which records belong to the chosen stores.
part selection_rules

import ./checker { BadRegister }
import ./layout { Kind }
import ./lines { padding }

// A chosen store is known by its position among the chosen ones.
pub type Owner = chain | chosen_store(Size) | other_store

pub data UnknownStore { name: List<u8> }

pub type Selection {
  pub readonly chosen: Set<List<u8>>,
  pub readonly chooses_all: Bool,  // Each store is then chosen as it first appears.
  unpadded: Set<List<u8>>,         // The chosen names, without their padding.
  found: Set<Size> = Set(),
  pub readonly has_every_store: Bool = true,  // Of those that the register has named so far.
  open_owners: List<Owner> = [],              // From the block's opener down to the latest record.
  pub readonly seen: ProofOnly<List<Entry>> = proof_only([]),
}
  claim every name: List<u8> {
    @unpadded.has(name) == any other in @chosen.keys() { other.trim_chars(padding) == name }
  }
  claim every depth, owner in @open_owners { stands_for(owner, @chosen, store_at(@seen, depth)) }
  claim every owner in @open_owners { not @has_every_store or owner is not :other_store }
  claim is_nested(@seen)
  claim if @seen.last() is some(last) { @open_owners.size == last.depth() + 1 }
  claim @has_every_store == not any entry in @seen { names_other_store(entry, @chosen) }
  claim @has_every_store or not @chooses_all
  // No record is left out just because its store's name is blank, or is padded differently.
  claim every entry in @seen {
    if entry.kind.store_field is some(index) {
      name = lines.field_of(entry.text, index)
      not is_blank(name) and not is_near_miss(@chosen, name)
    }
  }

// With no list of stores, it chooses them all.
pub fn Selection.new(stores: [List<u8>]?) -> Selection {
  chosen = stores else []
  unpadded = chosen.map(name => copy name.trim_chars(padding))
  Selection { chosen: Set.of(chosen), chooses_all: stores is none, unpadded: Set.of(unpadded) }
}

// Give it each record in order, once its nesting has been checked.
pub fn Selection.owner_of(edit self, kind: Kind, line: [u8], line_number: Int) -> Owner {
  require kind.depth() <= @open_owners.size
  claim identical(@wanted(), (old self).wanted())
  claim (old @chosen).keys().is_prefix_of(@chosen.keys())
  claim if fails { identical(@chosen, old @chosen) }
  claim fails
    == if kind.store_field is some(index) {
      name = lines.field_of(line, index)
      is_blank(name) or not @chooses_all and is_near_miss(@chosen, name)
    } else {
      false
    }

  claim @seen == if succeeds { old @seen + [Entry { kind, text: line }] } else { old @seen }
  claim if succeeds {
    stands_for(result, @chosen, store_at(@seen, kind.ancestors.size))
      and not (@chooses_all and result is :other_store)
  }

  var owner = @open_owners[..kind.depth()].last() else :chain
  if kind.store_field is some(index) {
    name = lines.field(line, index)
    if name.trim_chars(padding).is_empty() {
      fail BadRegister { line_number, message: "{kind.code} has no store in {kind.fields[index]}" }
    }

    if @chooses_all and @chosen.add(name) { @unpadded.add(name.trim_chars(padding)) }
    owner = :other_store
    if @chosen.position(name) is some(store) {
      owner = :chosen_store(store)
      @found.add(store)
    } else if @unpadded.has(name.trim_chars(padding)) {
      fail BadRegister { line_number, message: @near_miss_message(name) }
    } else {
      @has_every_store = false
    }
  }

  @open_owners.truncate(kind.depth())
  @open_owners.push(owner)
  @seen = proof_only(@seen + [Entry { kind, text: line }])
  owner
}

fn Selection.near_miss_message(self, name: [u8]) -> Text {
  meant = @chosen.keys().first_where(other => other.trim_chars(padding) == name.trim_chars(padding))
    else panic("each unpadded name comes from a chosen one")
  "store {lines.quoted(name)} wasn't chosen, but differs from {lines.quoted(meant)}"
    + " only by spaces or tabs at the ends"
}

// A misspelled store mustn't pass for one that sold nothing.
pub fn Selection.finish(self) {
  for store in 0..@chosen.size {
    if not @found.has(store) { fail UnknownStore { name: @chosen.key_at(store) } }
  }
}
