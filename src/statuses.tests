import ./layout_file

// No two of these mean the same. The large ones are 2 more than 2^64, and one more than that.
table Stem | text: Str              | is_number: Bool {
  zero     | "0"                    | true
  two      | "2"                    | true
  twenty   | "20"                   | true
  large    | "18446744073709551618" | true
  larger   | "18446744073709551619" | true
  word     | "S"                    | false
  mixed    | "2A"                   | false
}

test "a status cancels just if it's the layout's, but for padding and a number's leading zeros" {
  (listed, filed) = (each(Stem.all), each(Stem.all))
  zeros: List<Text> = ["", "0", "0".repeat(40)]
  for listed_zeros in zeros {
    rule = "canceled when A is X {listed_zeros}{listed.text}"
    kind = layout_file.parse("record 0000 has\nrecord C100 has A\n{rule}").kinds.values().last()
      else panic("it has a C100")
    for (start, end) in [("", ""), (" ", ""), ("", "\t"), ("\t ", "  ")] {
      expect not is_canceled(kind, "|C100|{start}{end}|")
      for filed_zeros in zeros {
        expect is_canceled(kind, "|C100|{start}{filed_zeros}{filed.text}{end}|")
          == (filed == listed and (listed.is_number or filed_zeros == listed_zeros))
      }
    }

    for other in ["0 ", "+", "-", "\u{a0}", "\r", "\u{c}"] {
      expect not is_canceled(kind, "|C100|{other}{listed_zeros}{listed.text}|")
    }
  }
}
