// The records that are on their way to the extract. A list of them is in the register's order. It
// has the header and the blocks' openers, but no closers and no census.
import ./checker { BadRegister }
import ./lines { Code }

pub type Record {
  pub readonly code: Code,
  pub readonly text: List<u8>,
  // Where it is in the register, or where a summary's first source is.
  pub readonly line_number: Int,
  // Its position among the chosen stores, or none if it's the whole chain's.
  pub readonly store: Size?,
}
  claim lines.has_code(@text, @code)

pub fn Record.new(code: Code, take text: List<u8>, line_number: Int, store: Size?) -> Record {
  proved require lines.has_code(text, code)

  Record { code, text, line_number, store }
}

pub fn Record.into_text(take self) -> List<u8> { take @text }

pub fn Record.field(self, index: Size) -> [u8] { lines.field(@text, index) }

pub fn Record.error(self, message: Str) -> BadRegister {
  BadRegister { line_number: @line_number, message }
}
