// What a layout says about each kind of record. layout_file.stet reads and checks one.
part layout_rules

import ./lines { Code }

pub data Kind {
  code: Code,
  fields: List<Text>,
  // The kinds that this one is under, from its block's opener down to its parent.
  ancestors: List<Code> = [],
  store_field: Size? = none,
  key_field: Size? = none,  // Only a definition has a key.
  references: List<Reference> = [],
  summary: Summary? = none,
  cancellation: Cancellation? = none,
}

// A field that holds the key of a definition.
pub data Reference { field: Size, target: Code }

// A record is canceled if this field matches one of these values. Each of the layout's statuses is
// here in every encoding that a register may have.
pub data Cancellation { field: Size, values: List<List<u8>> }

// How to rebuild a kind's records from those of `source`. There's a column for each field.
pub data Summary { source: Code, columns: List<Column> }

pub type Column =
  | group_by_text(FieldAt)
  | group_by_number(FieldAt)
  | sum(Size)  // One of the source's own fields.
  | constant(FixedText)

// A register doesn't say what its encoding is, and only ASCII is the same in each.
pub type FixedText = Text where it.is_ascii()

// A field of the source, or of the record that it's under at this depth.
pub data FieldAt { depth: Size, field: Size }

pub data Layout {
  // These are in the order of the layout's file. They include every block's opener.
  kinds: Map<Code, Kind>,
}

pub fn Kind.depth(self) -> Size { @ancestors.size }

// Returns the codes from the block's opener down to this kind itself.
pub fn Kind.path(self) -> List<Code> { @ancestors + [@code] }

// The header and the openers have none, so it mustn't be one of those.
pub fn Layout.parent_of(self, kind: Kind) -> read Kind {
  @kinds[kind.ancestors.last() else panic("each other record is under one, if only an opener")]
}

pub fn Layout.is_per_store(self, kind: Kind) -> Bool {
  claim result == @is_per_store_by_rule(kind)

  kind.store_field is not none or kind.ancestors.any(code => @kinds[code].store_field is not none)
}

pub fn Layout.is_in_definition(self, kind: Kind) -> Bool {
  claim result == @is_in_definition_by_rule(kind)

  kind.key_field is not none or kind.ancestors.any(code => @kinds[code].key_field is not none)
}

// Whether a record of `kind` ends the place where records of `earlier` may go under their parent.
pub fn Layout.comes_after(self, kind: Kind, earlier: Kind) -> Bool {
  if kind.depth() != earlier.depth() { return kind.depth() < earlier.depth() }
  @position(kind) > @position(earlier)
}

fn Layout.position(self, kind: Kind) -> Size {
  @kinds.position(kind.code) else panic("the kind is one of this layout's")
}
