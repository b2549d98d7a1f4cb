// Writes records as a complete register, with fresh openers, closers and census.
part proofs/writer

import ./census
import ./lines { Code }
import ./records { Record }

spec fn lines_with(file: [List<u8>], code: Code) -> Int {
  file.count(line => lines.has_code(line, code))
}

// Whether this is a 9900 line about that code.
spec fn lists(line: [u8], code: Code) -> Bool {
  lines.has_code(line, census.count_code) and lines.has_code(line[5..], code)
}

// The census lists each code that a line has, once and with its exact count, and no other code.
spec fn has_exact_counts(file: [List<u8>]) -> Bool {
  every code: Code {
    file.count(line => lists(line, code)) == Int(lines_with(file, code) > 0)
      and every line in file {
        if lists(line, code) { lines.is_numbered(line[5..], code, lines_with(file, code)) }
      }
  }
}

spec fn is_in_census(line: [u8]) -> Bool { line.get(1) == '9' }

// The last two lines count block 9 and the whole file.
spec fn has_exact_totals(file: [List<u8>]) -> Bool {
  file.size >= 2
    and lines.is_numbered(file[file.size - 2], census.block_total_code, file.count(is_in_census))
    and lines.is_numbered(file[file.size - 1], census.file_total_code, file.size)
}

// Returns the register's lines, without their line endings.
pub fn write(take records: List<Record>) -> List<List<u8>> {
  claim has_exact_counts(result) and has_exact_totals(result)

  with_census(in_blocks(records))
}

fn in_blocks(take records: List<Record>) -> List<List<u8>> {
  blocks = records.map(record => record.code.block())
  var body = List<List<u8>>(), block_start = 0
  for at, record in take records {
    block = blocks[at]
    ends_block = blocks.get(at + 1) != block
    if record.code == lines.opener_of(block) {
      body.push(lines.with_number(record.code, Int(ends_block)))
    } else {
      body.push(record.into_text())
    }

    // The closer counts itself, and block 0's counts the header too.
    if ends_block {
      body.push(lines.with_number(lines.closer_of(block), body.size + 1 - block_start))
      block_start = body.size
    }
  }

  body
}

// The codes are read back from the lines, so that the census counts just what's written.
fn with_census(take body: List<List<u8>>) -> List<List<u8>> {
  claim has_exact_counts(result)
  claim has_exact_totals(result)

  codes = body.map(line => lines.code_of(line) else panic("every line has a code"))
  closing = census.census_of(codes)
  texts = closing.map(line => line.text())
  prove every code: Code {
    lines_with(body + texts, code) == census.occurrences(codes, closing, code)
      and (body + texts).count(line => lists(line, code))
        == closing.count(line => line is :count(listed, _) and listed == code)
  } by {
    text_has_same_counts(body, codes, texts, closing, code)
  }

  proof just_the_tail_counts(body, texts, is_in_census)
  body + texts
}
