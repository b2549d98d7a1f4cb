// Writes records as a complete register, with fresh openers, closers and census.
part proofs/writer

import ./census
import ./lines { Block, Code }
import ./proofs/lists
import ./records { Record }

spec fn block_of(line: [u8]) -> Block { line.get(1) else 0 }

spec fn is_opener(line: [u8]) -> Bool { line is ['|', _, '0', '0', '1', '|', ..] }

spec fn is_closer(line: [u8]) -> Bool { line is ['|', _, '9', '9', '0', '|', ..] }

spec fn is_in_census(line: [u8]) -> Bool { block_of(line) == '9' }

// Whether a line is neither an opener, a closer nor part of the census.
pub spec fn is_content(line: [u8]) -> Bool {
  not (is_opener(line) or is_closer(line) or is_in_census(line))
}

// How many lines at the end are in this block.
spec fn last_run(file: [List<u8>], block: Block) -> Int {
  last = file.last() else return 0
  if block_of(last) == block { last_run(file[..file.size - 1], block) + 1 } else { 0 }
}

// A closer counts its block's lines, including itself.
spec fn has_block_total(earlier: [List<u8>], line: [u8]) -> Bool {
  block = block_of(line)
  not is_closer(line)
    or lines.is_numbered(line, Code([block, '9', '9', '0']), last_run(earlier, block) + 1)
}

// A block ends just where there's a closer, and its opener says 1 if that comes straight away.
spec fn may_precede(line: [u8], next_block: Block, next_is_closer: Bool) -> Bool {
  block = block_of(line)
  is_closer(line) == (next_block != block)
    and (not is_opener(line)
      or lines.is_numbered(line, Code([block, '0', '0', '1']), Int(next_is_closer)))
}

spec fn is_framed_at(file: [List<u8>], at: Int) -> Bool {
  0 <= at < file.size - 1
    and has_block_total(file[..at], file[at])
    and may_precede(file[at], block_of(file[at + 1]), is_closer(file[at + 1]))
}

spec fn lines_with(file: [List<u8>], code: Code) -> Int {
  file.count(line => lines.has_code(line, code))
}

// Whether this is a 9900 line about that code.
spec fn is_count_of(line: [u8], code: Code) -> Bool {
  lines.has_code(line, census.count_code) and lines.has_code(line[5..], code)
}

// The census lists each code that a line has, once and with its exact count, and no other code.
spec fn has_exact_counts(file: [List<u8>]) -> Bool {
  every code: Code {
    file.count(line => is_count_of(line, code)) == Int(lines_with(file, code) > 0)
      and every line in file {
        if is_count_of(line, code) { lines.is_numbered(line[5..], code, lines_with(file, code)) }
      }
  }
}

// The last two lines count block 9 and the whole file.
spec fn has_exact_totals(file: [List<u8>]) -> Bool {
  file.size >= 2
    and lines.is_numbered(file[file.size - 2], census.block_total_code, file.count(is_in_census))
    and lines.is_numbered(file[file.size - 1], census.file_total_code, file.size)
}

// Returns the register's lines, without their line endings.
pub fn write(take records: List<Record>) -> List<List<u8>> {
  require every record in records { is_writable(record.code) }
  claim result.filter(is_content) == (old records).map(record => record.text).filter(is_content)
  claim every at, line in result { is_in_census(line) or is_framed_at(result, at) }
  claim has_exact_counts(result) and has_exact_totals(result)

  with_census(in_blocks(records))
}

fn is_writable(code: Code) -> Bool {
  code.block() != '9' and code != lines.closer_of(code.block())
}

fn in_blocks(take records: List<Record>) -> List<List<u8>> {
  proved require every record in records { is_writable(record.code) }
  claim result.filter(is_content) == (old records).map(record => record.text).filter(is_content)
  claim every at, line in result { has_block_total(result[..at], line) }
  claim every at in 1..result.size {
    may_precede(result[at - 1], block_of(result[at]), is_closer(result[at]))
  }

  claim if result.last() is some(last) { is_closer(last) }

  blocks = records.map(record => record.code.block())
  var body = List<List<u8>>(), block_start = 0
  for at, record in take records {
    invariant body.filter(is_content)
      == (old records)[..at].map(each => each.text).filter(is_content)
    invariant every done, line in body { has_block_total(body[..done], line) }
    invariant every done in 1..body.size {
      may_precede(body[done - 1], block_of(body[done]), is_closer(body[done]))
    }

    invariant if body.last() is some(last) {
      if at < blocks.size { may_precede(last, blocks[at], false) } else { is_closer(last) }
    }

    invariant if at < blocks.size { last_run(body, blocks[at]) == body.size - block_start }

    block = blocks[at]
    ends_block = blocks.get(at + 1) != block
    if record.code == lines.opener_of(block) {
      body.push(lines.with_number(record.code, Int(ends_block)))
    } else {
      body.push(record.into_text())
    }

    // The closer counts itself, and block 0's counts the header too.
    if ends_block {
      body.push(lines.with_number(lines.closer_of(block), body.size + 1 - block_start))
      block_start = body.size
    }
  }

  body
}

// The codes are read back from the lines, so that the census counts just what's written.
fn with_census(take body: List<List<u8>>) -> List<List<u8>> {
  claim old body == result[..(old body).size] and result.size > (old body).size
  claim every at, line in result { is_in_census(line) == (at >= (old body).size) }
  claim has_exact_counts(result)
  claim has_exact_totals(result)

  codes = body.map(line => lines.code_of(line) else panic("every line has a code"))
  closing = census.census_of(codes)
  texts = closing.map(line => line.text())
  prove every code: Code {
    lines_with(body + texts, code) == census.occurrences(codes, closing, code)
      and (body + texts).count(line => is_count_of(line, code))
        == closing.count(line => line is :count(listed, _) and listed == code)
  } by {
    text_has_same_counts(body, codes, texts, closing, code)
  }

  proof lists.just_the_tail_counts(body, texts, is_in_census)
  body + texts
}
