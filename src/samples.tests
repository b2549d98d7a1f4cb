// Generated layouts, and records that fit them all.
import ./layout_file

pub table Sample | code: Str | declaration: Str {
  outer_0        | "0100"    | "record 0100 has A B"
  inner_0        | "0110"    | "record 0110 under 0100 has A B"
  outer_c        | "C100"    | "record C100 has A B"
  inner_c        | "C110"    | "record C110 under C100 has A B"
  deep_c         | "C111"    | "record C111 under C110 has A B"
  later_c        | "C120"    | "record C120 under C100 has A B"
  outer_e        | "E100"    | "record E100 has A B"
  inner_e        | "E110"    | "record E110 under E100 has A B"
}

// Returns this kind and those that it's under.
pub fn Sample.path(self) -> List<Sample> {
  parent = Sample.all.first_where(other => @declaration.contains("under {other.code}"))
  if parent is some(outer) { outer.path() + [self] } else { [self] }
}

pub type Rule = store | defines | canceled | refers(Sample) | summarizes(Sample, group: Sample)

pub fn layout_with(rules: [(Sample, Rule)]) -> Text {
  var text = ""
  for sample in Sample.all {
    text.add("{sample.declaration}\n")
    for (_, rule) in rules.filter(((owner, _)) => owner == sample) {
      text.add(match rule {
        :store => "store A\n"
        :defines => "defines A\n"
        :canceled => "canceled when B is 2\n"
        :refers(target) => "refers B to {target.code}\n"
        :summarizes(source, group) => "summarizes {source.code} as {group.code}.A sum(B)\n"
      })
    }
  }

  text
}

fn is_accepted(layout: Str) -> Bool {
  _ = layout_file.parse("record 0000 has\n{layout}") catch _ { return false }
  true
}

pub fn accepted_rules(proposed: [(Sample, Rule)]) -> List<(Sample, Rule)> {
  var rules: List<(Sample, Rule)> = [(:outer_c, :store)]
  for rule in proposed {
    if is_accepted(layout_with(rules + [rule])) { rules.push(rule) }
  }

  rules
}

pub const sample_records = """
  0100|1|1 0110|1|2 0110|2|1 0100|2|2 0110|1|1
  C100|1|1 C110|1|1 C111|1|1 C111|2|2 C110|2|2 C120|1|1 C100|2|2 C110|1|1 C111|1|2 C120|2|1
  E100|1|1 E110|1|1 E110|2|2
  """
