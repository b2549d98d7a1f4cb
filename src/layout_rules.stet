// What a layout makes of each kind of record. Only claims use this.
part of layout

// Whether records of this kind name a store, or are at any depth under one that does.
pub spec fn Layout.is_per_store_by_rule(self, kind: Kind) -> Bool {
  kind.store_field is not none or any code in kind.ancestors {
    @kinds.get(code) is some(outer) and outer.store_field is not none
  }
}

// Whether records of this kind are definitions, or are at any depth under one.
pub spec fn Layout.is_in_definition_by_rule(self, kind: Kind) -> Bool {
  kind.key_field is not none or any code in kind.ancestors {
    @kinds.get(code) is some(outer) and outer.key_field is not none
  }
}

// Whether records with this code are discarded and rebuilt.
pub spec fn Layout.rebuilds(self, code: Code) -> Bool {
  any _, kind in @kinds { kind.code == code and kind.summary is not none }
}

// Whether records with this code are neither summaries nor part of a definition.
pub spec fn Layout.is_plain(self, code: Code) -> Bool {
  not @rebuilds(code) and @kinds.get(code) is some(kind) and not @is_in_definition_by_rule(kind)
}
