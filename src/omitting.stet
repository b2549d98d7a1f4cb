// Decides which codes a run's --omit leaves out.
import ./layout { Layout }
import ./lines { Code }

pub data CantOmit { name: List<u8>, reason: Text }

pub type Omitted {
  // Each code that's left out, with the one that was named: its own, or one that it's under.
  pub readonly codes: Map<Code, Code> = Map(),
}

pub fn Omitted.new() -> Omitted { Omitted {} }

// Leaves out the records with this code, and all that's under them.
pub fn Omitted.add(edit self, layout: Layout, name: [u8]) {
  claim every code: Code {
    if succeeds {
      @codes.has(code)
        == ((old @codes).has(code)
          or layout.kinds.get(code) is some(kind)
            and (code.value[..] == name or any outer in kind.ancestors { outer.value[..] == name }))
    }
  }

  // Just the chain's own records can be omitted, and not the header or an opener.
  claim succeeds
    == (Code.read(name) is some(code)
      and layout.kinds.get(code) is some(kind)
      and not code.is_header_or_opener_by_rule()
      and not layout.is_per_store_by_rule(kind))

  named = Code.read(name) else fail CantOmit { name, reason: "it isn't a record code" }
  kind = layout.kinds.get(named)
    else fail CantOmit { name, reason: "the layout doesn't declare it" }
  if named.is_header_or_opener() {
    fail CantOmit { name, reason: "it's part of the register's frame" }
  }

  if layout.is_per_store(kind) { fail CantOmit { name, reason: "it belongs to a store" } }
  for code, inner in layout.kinds {
    if code == named or inner.ancestors.has(named) { @codes[code] = named }
  }
}
