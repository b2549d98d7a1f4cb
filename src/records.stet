// The records that are on their way to the extract. A list of them is in the register's order. It
// has the header and the blocks' openers, but no closers and no census.
import ./checker { BadRegister }
import ./lines { Code }

pub data Record {
  code: Code,
  text: List<u8>,
  line_number: Int,  // Where it is in the register, or where a summary's first source is.
  store: Size?,      // Its position among the chosen stores, or none if it's the whole chain's.
}

pub fn Record.field(self, index: Size) -> [u8] { lines.field(@text, index) }

pub fn Record.error(self, message: Str) -> BadRegister {
  BadRegister { line_number: @line_number, message }
}
